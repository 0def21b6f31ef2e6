// A run with a limit hands the queue back between two attempts.

import retirement { Block, Drive, MoveFailed, Notice, Queue, Reading }
import runs
import tasks
import ./fake_drive {
  FakeDrive, Flash, blocks, copy_slowly, quick_queue, read_with_level, report, started_blocks,
}

with Drive, Flash = FakeDrive {}, Inbox = Mailbox {}

fn report_slow_move(edit queue: Queue, block: Block, bits: Size) {
  _ = queue.report(read_with_level(block, bits), () => copy_slowly(block, 10ms))
}

test "a block that turns critical between two limited runs goes next" {
  runs.keeping(() => {
    var queue = quick_queue()
    zero = Clock.monotonic()
    for (block, bits) in [(1, 41), (2, 41), (3, 41), (4, 45)] {
      report_slow_move(edit queue, block, bits)
    }

    queue.run_while_idle(limit: 2)
    expect started_blocks() == [1, 2] and Clock.monotonic() == zero + 20ms

    report_slow_move(edit queue, 4, 71)
    queue.run_while_idle(limit: 1)
    expect started_blocks() == [1, 2, 4]

    queue.run_while_idle(limit: 0)
    expect started_blocks() == [1, 2, 4]
    expect blocks(queue.pending()) == [3] and queue.retried().is_empty()
  })
}

test "a failure counts toward the limit, and a drop doesn't" {
  runs.keeping(() => {
    var queue = quick_queue()
    for block in 1..=3 { _ = report(edit queue, read_with_level(block, 45)) }
    Flash.erase(1)
    Flash.set_failing(true)
    queue.run_while_idle(limit: 1)
    expect blocks(queue.dropped()) == [1] and started_blocks() == [2]
    expect blocks(queue.pending()) == [3, 2]
  })
}

test "an urgent retry that falls due among limited runs doesn't wait for the ordinary moves" {
  runs.keeping(() => {
    var queue = quick_queue()
    zero = Clock.monotonic()
    report_slow_move(edit queue, 0, 71)
    for block in 1..=500 { report_slow_move(edit queue, block, 41) }
    for runs_before, expected in [0, 1, 0, 2] {
      expect Clock.monotonic() == zero + runs_before * 10ms
      Flash.set_failing(runs_before == 0)
      queue.run_while_idle(limit: 1)
      expect started_blocks()[runs_before..] == [expected]
    }
  })
}

test "short runs cut no handler short, so no good move is listed as retried" {
  runs.keeping(() => {
    var queue = quick_queue()
    for block in 0..100 { report_slow_move(edit queue, block, 70) }
    for run_count in 1..=50 {
      queue.run_while_idle(limit: 2)
      expect queue.completed().size == 2 * run_count and queue.retried().is_empty()
    }
  })
}

test "a run that has reached its limit doesn't go on to ask the drive, or to drop a move" {
  runs.keeping(() => {
    var queue = quick_queue()
    for block in [1, 2] { _ = report(edit queue, read_with_level(block, 45)) }
    Flash.erase(2)
    queue.run_while_idle(limit: 1)
    queue.run_while_idle(limit: each(0, -1, Int.min_value()))
    expect blocks(queue.pending()) == [2] and Drive.is_idle.calls.size == 1

    queue.run_while_idle(limit: each(1, Int.max_value()))
    expect blocks(queue.dropped()) == [2]
  })
}

test "an attempt on a busy drive counts toward the limit" {
  runs.keeping(() => {
    var queue = quick_queue(gap: 100ms)
    for block in 1..=3 { _ = report(edit queue, read_with_level(block, 70)) }
    Drive.is_idle.answer_next(false)
    queue.run_while_idle(limit: 2)
    expect started_blocks() == [1, 2]
  })
}

test "a limit counts a failure on a busy drive together with the attempts on an idle one" {
  runs.keeping(() => {
    var queue = quick_queue(gap: 100ms)
    Flash.set_idle(false)
    _ = queue.report(read_with_level(1, 70), () => {
      Flash.set_idle(true)
      Flash.copy_out(1)
      fail MoveFailed { reason: "ECC" }
    })

    for block in [2, 3] { _ = report(edit queue, read_with_level(block, 70)) }
    queue.run_while_idle(limit: 2)
    expect started_blocks() == [1, 2] and blocks(queue.pending()) == [3, 1]
  })
}

port Inbox {
  post(reading: Reading, notice: Notice)
  take_readings() -> List<Reading>
  take_notices() -> List<Notice>
}

shared type Mailbox { readings: List<Reading> = [], notices: List<Notice> = [] }

Mailbox is Inbox {
  fn post(edit self, reading: Reading, notice: Notice) {
    @readings.push(reading)
    @notices.push(notice)
  }

  fn take_readings(edit self) -> List<Reading> { replace(edit @readings, []) }
  fn take_notices(edit self) -> List<Notice> { replace(edit @notices, []) }
}

// Runs 500 ordinary moves, in a loop like the README's.
fn keep_house() {
  runs.keeping(() => {
    var queue = quick_queue()
    for block in 0..500 { report_slow_move(edit queue, block, 41) }
    while queue.next_due() is not none {
      for notice in Inbox.take_notices() { _ = queue.report_moved(notice) }
      for reading in Inbox.take_readings() {
        _ = queue.report(reading, () => copy_slowly(reading.block, 10ms))
      }

      queue.run_while_idle(limit: 1)
    }

    expect queue.retried().is_empty() and blocks(queue.dropped()) == [1]
  })
}

fn post_during_first_move() {
  _ = tasks.sleep(2ms)
  Inbox.post(read_with_level(499, 71), Notice { block: 1, generation: 0, note: "wear leveling" })
}

test "a reading and a notice from another task only wait for the handler that's running" {
  _ = tasks.all(() => keep_house(), () => post_during_first_move())
  expect Flash.copied[..3] == [0, 499, 2] and Flash.copied.size == 499
}
