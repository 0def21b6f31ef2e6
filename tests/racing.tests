// The housekeeping loop shares the drive with a host that erases blocks at any moment.

import retirement { Block, Drive, Queue, Reading }
import runs
import sim
import tasks
import ./fake_drive { FakeDrive, Flash, blocks, new_queue, read_block, report }

with Drive, Flash = FakeDrive {}

const block_count = 3

fn relocate_slowly(reading: Reading) {
  if Drive.erase_generation(reading.block) != reading.generation { panic("started on new data") }
  if not Drive.is_idle() { panic("started on a busy drive") }
  _ = tasks.sleep(1s)
  Flash.set_failing(sim.should_fail("copy"))
  Flash.copy_out(reading.block)
}

// Returns the readings that were queued.
fn patrol(edit queue: Queue) -> List<Reading> {
  var queued = List<Reading>()
  for block in 0..block_count {
    reading = read_block(block)
    _ = tasks.sleep(0s)
    if queue.report(reading, () => relocate_slowly(reading)) == :queued { queued.push(reading) }
  }

  queued
}

fn keep_house() {
  runs.keeping(() => {
    var queue = new_queue(), queued = List<Reading>()
    for _ in 0..4 {
      queued += patrol(edit queue)
      queue.run_while_idle()
      expect Set.of(blocks(queue.pending())).size == queue.pending().size
      _ = tasks.sleep(1s)
    }

    // Whatever was queued is on exactly one list, and only the completed moves copied anything.
    listed = (queue.pending() + queue.completed() + queue.dropped()).map(move => move.reading)
    expect listed.size == queued.size and Set.of(listed) == Set.of(queued)
    expect Set.of(queued).size == queued.size
    expect Flash.copied == blocks(queue.completed())
  })
}

fn write_from_host() {
  for block in reverse 0..block_count {
    _ = tasks.sleep(Sim.below(3) * 1s)
    Flash.erase(block)
    Flash.set_idle(false)
    _ = tasks.sleep(Sim.below(2) * 1s)
    Flash.set_idle(true)
  }
}

test "no move starts on erased data or a busy drive, or is lost, while the host writes" {
  simulate(() => { _ = tasks.all(() => keep_house(), () => write_from_host()) })
}

// Runs five moves whose handlers never wait, and returns the blocks that are still pending.
fn run_without_waits() -> List<Block> {
  runs.keeping(() => {
    var queue = new_queue()
    for block in 0..5 { _ = report(edit queue, read_block(block)) }
    queue.run_while_idle()
    blocks(queue.pending())
  })
}

fn wait_for_first_copy() {
  while Flash.copied.is_empty() { _ = tasks.sleep(0s) }
}

test "a run stops when another task makes the drive busy, even if no handler waits" {
  (left, _) = tasks.all(
    () => run_without_waits(),
    () => {
      wait_for_first_copy()
      Flash.set_idle(false)
    },
  )

  expect Flash.copied == [0] and left == [1, 2, 3, 4]
}

test "a run stops when another task cancels it, even if no handler waits" {
  left = tasks.cancel_when(() => run_without_waits(), () => wait_for_first_copy())
  expect Flash.copied == [0] and left == [1, 2, 3, 4]
}
