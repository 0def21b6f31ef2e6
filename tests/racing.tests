// The housekeeping loop shares the drive with a host that erases blocks at any moment.

import retirement { Block, BusyGap, Drive, Queue, Reading, RetryPolicy }
import runs
import sim
import tasks
import ./fake_drive {
  FakeDrive, Flash, blocks, copy_unreliably, expect_each_listed_once, new_queue, read_block,
  read_with_level, report,
}

with Drive, Flash = FakeDrive {}, Attempts = AttemptLog {}

const block_count = 3

fn relocate_slowly(reading: Reading) {
  if Drive.erase_generation(reading.block) != reading.generation { panic("started on new data") }
  if not Drive.is_idle() { panic("started on a busy drive") }
  _ = tasks.sleep(1s)
  copy_unreliably(reading.block)
}

// Returns the readings that were queued.
fn patrol(edit queue: Queue) -> List<Reading> {
  var queued = List<Reading>()
  for block in 0..block_count {
    reading = read_block(block)
    _ = tasks.sleep(0s)
    if queue.report(reading, () => relocate_slowly(reading)) == :queued { queued.push(reading) }
  }

  queued
}

fn keep_house() {
  runs.keeping(() => {
    var queue = new_queue(), queued = List<Reading>()
    for _ in 0..4 {
      queued += patrol(edit queue)
      queue.run_while_idle()
      expect Set.of(blocks(queue.pending())).size == queue.pending().size
      _ = tasks.sleep(1s)
    }

    expect_each_listed_once(queue, queued)
    expect Flash.copied == blocks(queue.completed())
  })
}

fn write_from_host() {
  for block in reverse 0..block_count {
    _ = tasks.sleep(Sim.below(3) * 1s)
    Flash.erase(block)
    Flash.set_idle(false)
    _ = tasks.sleep(Sim.below(2) * 1s)
    Flash.set_idle(true)
  }
}

test "no move starts on erased data or a busy drive, or is lost, while the host writes" {
  simulate(() => { _ = tasks.all(() => keep_house(), () => write_from_host()) })
}

const gap = 1500ms

data BusyAttempt { block: Block, began: MonotonicTime, ended: MonotonicTime }

port Attempts {
  note(attempt: BusyAttempt)
}

shared type AttemptLog { while_busy: List<BusyAttempt> = [] }

AttemptLog is Attempts {
  fn note(edit self, attempt: BusyAttempt) { @while_busy.push(attempt) }
}

fn relocate_and_note(reading: Reading) {
  if Drive.erase_generation(reading.block) != reading.generation { panic("started on new data") }
  was_idle = Drive.is_idle()
  began = Clock.monotonic()
  _ = tasks.sleep(1s)
  if not was_idle {
    Attempts.note(BusyAttempt { block: reading.block, began, ended: Clock.monotonic() })
  }

  copy_unreliably(reading.block)
}

// Every block but 0 is critical.
fn keep_house_with_gap() {
  runs.keeping(() => {
    var queue = Queue(RetryPolicy(1s, 5s), BusyGap(gap))
    for _ in 0..6 {
      for block in 0..=block_count {
        reading = read_with_level(block, 60 + block)
        _ = queue.report(reading, () => relocate_and_note(reading))
      }

      queue.run_while_idle()
      _ = tasks.sleep(1s)
    }

    expect Flash.copied == blocks(queue.completed())
  })
}

fn write_heavily_from_host() {
  for block in 0..block_count {
    _ = tasks.sleep((2 + Sim.below(3)) * 1s)
    Flash.erase(block)
    Flash.set_idle(true)
    _ = tasks.sleep(Sim.below(2) * 1s)
    Flash.set_idle(false)
  }
}

test "only urgent moves start while the host keeps the drive busy, and they keep to the gap" {
  Flash.set_idle(false)
  simulate(() => {
    _ = tasks.all(() => keep_house_with_gap(), () => write_heavily_from_host())
  })

  attempts = Attempts.while_busy
  expect attempts.size > 0 and attempts.all(attempt => attempt.block != 0)
  for i in 1..attempts.size { expect attempts[i].began - attempts[i - 1].ended >= gap }
}

// Runs five moves whose handlers never wait, and returns the blocks that are still pending.
fn run_without_waits() -> List<Block> {
  runs.keeping(() => {
    var queue = new_queue()
    for block in 0..5 { _ = report(edit queue, read_block(block)) }
    queue.run_while_idle()
    blocks(queue.pending())
  })
}

fn wait_for_first_copy() {
  while Flash.copied.is_empty() { _ = tasks.sleep(0s) }
}

test "a run stops when another task makes the drive busy, even if no handler waits" {
  (left, _) = tasks.all(
    () => run_without_waits(),
    () => {
      wait_for_first_copy()
      Flash.set_idle(false)
    },
  )

  expect Flash.copied == [0] and left == [1, 2, 3, 4]
}

test "a run stops when another task cancels it, even if no handler waits" {
  left = tasks.cancel_when(() => run_without_waits(), () => wait_for_first_copy())
  expect Flash.copied == [0] and left == [1, 2, 3, 4]
}
