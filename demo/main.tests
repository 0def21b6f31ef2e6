import retirement { Drive }
import runs
import system { FakeLog, FakeStdout }

test "the demo completes, retries and drops a move, and moves urgent ones on a busy drive" {
  var stdout = FakeStdout.new()
  code = with Console = edit stdout, Log = FakeLog.new() { main() }
  cause = "61 corrected bits, over the threshold of 40"
  urgency = "urgent (critical level 64)"
  expect code == 0
  expect stdout.out.utf8_lossy().lines() == [
    "Pending after the patrol",
    "  block 1 pending: 52 corrected bits, over the threshold of 40",
    "  block 2 pending: {cause}",
    "  block 3 pending: 47 corrected bits, over the threshold of 40",
    "Retried",
    "  block 2 backing off 10ms: {cause}; failed 1 time (last: program error)",
    "Retried",
    "  block 2 backing off 20ms: {cause}; failed 2 times (last: program error)",
    "Retried",
    "  block 2 completed: {cause}; failed 2 times (last: program error)",
    "Dropped",
    "  block 3 dropped: erased since it was queued (generation 1 to 2)",
    "Block 1 has become urgent",
    "Pending on a busy drive",
    "  block 1 pending: 45 corrected bits, over the threshold of 40, risen to 71; {urgency}",
    "  block 2 pending: 65 corrected bits, over the threshold of 40; {urgency}",
    "  block 0 pending: 41 corrected bits, over the threshold of 40",
    "Moved on a busy drive",
    "  block 1 completed: 45 corrected bits, over the threshold of 40, risen to 71; {urgency}",
    "Moved on a busy drive",
    "  block 2 completed: 65 corrected bits, over the threshold of 40; {urgency}",
    "Left for idle time",
    "  block 0 pending: 41 corrected bits, over the threshold of 40",
  ]
}

fn worn_drive() -> SimulatedDrive {
  SimulatedDrive { blocks: List.filled(4, FlashBlock { corrected_bits: 52 }) }
}

test "the demo's loop rests while the drive is busy" with Drive, Flash = worn_drive() {
  for _ in 0..10 { Drive.is_idle.answer_next(false) }
  started = Clock.monotonic()
  runs.keeping(() => keep_house(4))
  expect Flash.copy_to_spare.calls.size == 3 and Clock.monotonic() - started >= 10ms
}

test "the demo's loop rests between runs, whenever the drive is busy" (answers: List<Bool>)
    with Drive, Flash = worn_drive() {
  for is_idle in answers { Drive.is_idle.answer_next(is_idle) }
  started = Clock.monotonic()
  runs.keeping(() => keep_house(4))
  busy_count = Drive.is_idle.calls.count(call => call.result == false)
  expect Flash.copy_to_spare.calls.size == 3 and Clock.monotonic() - started >= busy_count * 1ms
}

test "the demo's busy loop sleeps through each gap, and doesn't poll"
    with Drive, Flash = worn_drive() {
  Drive.is_busy = true
  Flash.wear(2, 65)
  started = Clock.monotonic()
  runs.keeping(() => keep_busy_house(4))
  expect Flash.copy_to_spare.calls.map(call => call.args.block) == [1, 2]
  expect Drive.is_idle.calls.size == 4 and Clock.monotonic() - started == 100ms
}
