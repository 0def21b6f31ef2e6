import retirement { Drive }
import runs
import system { FakeLog, FakeStdout }

test "the demo completes, retries and drops a move" {
  var stdout = FakeStdout.new()
  code = with Console = edit stdout, Log = FakeLog.new() { main() }
  cause = "61 corrected bits, over the threshold of 40"
  expect code == 0
  expect stdout.out.utf8_lossy().lines() == [
    "Pending after the patrol",
    "  block 1 pending: 52 corrected bits, over the threshold of 40",
    "  block 2 pending: {cause}",
    "  block 3 pending: 47 corrected bits, over the threshold of 40",
    "Retried",
    "  block 2 backing off 10ms: {cause}; failed 1 time (last: program error)",
    "Retried",
    "  block 2 backing off 20ms: {cause}; failed 2 times (last: program error)",
    "Retried",
    "  block 2 completed: {cause}; failed 2 times (last: program error)",
    "Dropped",
    "  block 3 dropped: erased since it was queued (generation 1 to 2)",
  ]
}

fn worn_drive() -> SimulatedDrive {
  SimulatedDrive { blocks: List.filled(4, FlashBlock { corrected_bits: 52 }) }
}

test "the demo's loop rests while the drive is busy" with Drive, Flash = worn_drive() {
  for _ in 0..10 { Drive.is_idle.answer_next(false) }
  started = Clock.monotonic()
  runs.keeping(() => keep_house(4))
  expect Flash.copy_to_spare.calls.size == 3 and Clock.monotonic() - started >= 10ms
}

test "the demo's loop rests between runs, whenever the drive is busy" (answers: List<Bool>)
    with Drive, Flash = worn_drive() {
  for is_idle in answers { Drive.is_idle.answer_next(is_idle) }
  started = Clock.monotonic()
  runs.keeping(() => keep_house(4))
  busy_count = Drive.is_idle.calls.count(call => call.result == false)
  expect Flash.copy_to_spare.calls.size == 3 and Clock.monotonic() - started >= busy_count * 1ms
}
