// Urgent retries take turns with all the other moves.

import retirement { Block, Drive, MoveFailed, Notice, Queue }
import runs
import tasks
import ./fake_drive {
  FakeDrive, Flash, blocks, new_queue, quick_queue, read_with_level, report, run_at, started_blocks,
}

with Drive, Flash = FakeDrive {}

const gap = 100ms

fn run_failing(edit queue: Queue) {
  Flash.set_failing(true)
  queue.run_while_idle()
  Flash.set_failing(false)
}

// The host gets back to work as soon as this starts, so an idle spell only has room for one move.
fn copy_as_host_resumes(block: Block, is_bad: Bool) {
  Flash.set_idle(false)
  Flash.copy_out(block)
  if is_bad { fail MoveFailed { reason: "ECC" } }
}

// A bad block's handler always fails.
fn report_for_one_spell(edit queue: Queue, block: Block, bits: Size, is_bad: Bool = false) {
  _ = queue.report(read_with_level(block, bits), () => copy_as_host_resumes(block, is_bad))
}

fn run_after(edit queue: Queue, rest: Duration, is_idle: Bool) {
  _ = tasks.sleep(rest)
  Flash.set_idle(is_idle)
  queue.run_while_idle()
}

test "a critical block that has failed once is retried, though new ones keep coming" {
  runs.keeping(() => {
    var queue = quick_queue(gap)
    Flash.set_idle(false)
    _ = report(edit queue, read_with_level(0, 99))
    run_failing(edit queue)
    for block in 1..=3 {
      _ = tasks.sleep(gap)
      _ = report(edit queue, read_with_level(block, 61))
      queue.run_while_idle()
    }

    expect started_blocks() == [0, 0, 1, 2]
  })
}

test "a critical block that always fails leaves every second turn to the ordinary moves" {
  runs.keeping(() => {
    var queue = quick_queue()
    report_for_one_spell(edit queue, 0, 70, is_bad: true)
    for block in 1..=3 { report_for_one_spell(edit queue, block, 59) }
    for _ in 0..8 { run_after(edit queue, 1s, is_idle: true) }
    expect started_blocks() == [0, 0, 1, 0, 2, 0, 3, 0]
  })
}

test "a block that keeps failing doesn't take every turn on a busy drive" {
  runs.keeping(() => {
    var queue = quick_queue(gap)
    zero = Clock.monotonic()
    Flash.set_idle(false)
    report_for_one_spell(edit queue, 3, 70, is_bad: true)
    _ = report(edit queue, read_with_level(2, 65))
    for runs_before, expected in [3, 3, 2, 3] {
      run_at(edit queue, zero + runs_before * gap)
      expect started_blocks()[runs_before..] == [expected]
    }
  })
}

test "an urgent move that has failed is listed after those that haven't, but has the next turn" {
  runs.keeping(() => {
    var queue = new_queue()
    _ = report(edit queue, read_with_level(1, 99))
    Flash.set_failing(true)
    queue.run_while_idle()
    for (block, bits) in [(2, 41), (3, 61)] { _ = report(edit queue, read_with_level(block, bits)) }

    // It's listed ahead of the ordinary move, though that one is due and it isn't.
    expect blocks(queue.pending()) == [3, 1, 2] and queue.next_due() == Clock.monotonic()

    _ = tasks.sleep(1s)
    Flash.set_failing(false)
    queue.run_while_idle()
    expect Flash.copied == [1, 3, 2]
  })
}

test "urgent retries are listed after new urgent moves, and take turns by when they fell due" {
  runs.keeping(() => {
    var queue = quick_queue()
    _ = report(edit queue, read_with_level(1, 65))
    run_failing(edit queue)
    _ = tasks.sleep(5ms)
    _ = report(edit queue, read_with_level(2, 90))
    run_failing(edit queue)

    _ = tasks.sleep(15ms)
    for (block, bits) in [(3, 70), (4, 45), (5, 45)] {
      _ = report(edit queue, read_with_level(block, bits))
    }

    expect blocks(queue.pending()) == [3, 1, 2, 4, 5]
    queue.run_while_idle()
    expect Flash.copied == [1, 3, 2, 4, 5]
  })
}

test "an ordinary move holds up no retry on a busy drive, and has the turn once it's idle" {
  runs.keeping(() => {
    var queue = quick_queue(gap)
    report_for_one_spell(edit queue, 0, 70, is_bad: true)
    _ = report(edit queue, read_with_level(1, 45))
    for rest in [0ms, gap, gap] { run_after(edit queue, rest, is_idle: false) }
    expect started_blocks() == [0, 0, 0]

    run_after(edit queue, gap, is_idle: true)
    expect started_blocks() == [0, 0, 0, 1, 0]
  })
}

test "a move that failed before it became urgent is an urgent retry, from its next attempt on" {
  runs.keeping(() => {
    var queue = quick_queue()
    _ = report(edit queue, read_with_level(1, 45))
    for _ in 0..2 {
      run_failing(edit queue)
      _ = tasks.sleep(1s)
    }

    // Its second attempt was a retry, but not an urgent one, so the turn is still its own.
    expect report(edit queue, read_with_level(1, 99)) == :escalated
    _ = report(edit queue, read_with_level(2, 61))
    expect blocks(queue.pending()) == [2, 1]
    queue.run_while_idle()
    expect Flash.copied == [1, 2]
  })
}

test "a drop on either side, a reading and a notice all leave the turn as it was" {
  runs.keeping(() => {
    var queue = quick_queue()
    for block in 1..=4 { _ = report(edit queue, read_with_level(block, 70)) }
    run_failing(edit queue)
    _ = tasks.sleep(1s)
    for block in 5..=8 { _ = report(edit queue, read_with_level(block, 45)) }
    _ = queue.report_moved(Notice { block: 1, generation: 0, note: "wear leveling" })
    (erased, order) = each((2, [3, 5, 4, 6, 7, 8]), (5, [2, 6, 3, 7, 4, 8]))
    Flash.erase(erased)

    queue.run_while_idle()
    expect Flash.copied == order and blocks(queue.dropped()) == [1, erased]
  })
}

test "there's one turn, so new critical blocks on a busy drive hand each idle spell to a bad one" {
  runs.keeping(() => {
    var queue = quick_queue(gap)
    zero = Clock.monotonic()
    report_for_one_spell(edit queue, 0, 70, is_bad: true)
    _ = report(edit queue, read_with_level(1, 45))
    for second in 0..=5 {
      _ = tasks.sleep(zero + second * 1s - Clock.monotonic())
      Flash.set_idle(true)
      queue.run_while_idle(limit: 1)
      if second < 3 {
        _ = tasks.sleep(500ms)
        Flash.set_idle(false)
        _ = report(edit queue, read_with_level(second + 2, 61))
        queue.run_while_idle(limit: 1)
      }
    }

    expect started_blocks() == [0, 0, 2, 0, 3, 0, 4, 0, 1]
  })
}

test "the turn outlasts a limited run, a notice and a reading that drops a move"
    with Drive, Flash = FakeDrive { first_generation: 1 } {
  runs.keeping(() => {
    var queue = quick_queue()
    for block in [1, 2] { _ = report(edit queue, read_with_level(block, 70)) }
    run_failing(edit queue)
    _ = tasks.sleep(10ms)
    for block in 3..=5 { _ = report(edit queue, read_with_level(block, 45)) }
    queue.run_while_idle(limit: 1)
    expect started_blocks() == [1, 2, 1]

    _ = queue.report_moved(Notice { block: 3, generation: 1, note: "wear leveling" })
    Drive.generations[4] = 2
    _ = report(edit queue, read_with_level(4, 0))
    expect blocks(queue.take_finished()) == [1, 3, 4]

    queue.run_while_idle()
    expect started_blocks()[3..] == [5, 2]
  })
}

// The next two tests don't say what the order is, only that nothing is left waiting without end.

type Ordinary = Int where 41 <= it <= 60
type Critical = Int where 61 <= it <= 99
type Worrying = Int where 41 <= it <= 99

// A block that turns up just before a run, which has room for at least one move.
data Newcomer { bits: Worrying, is_bad: Bool, is_drive_idle: Bool }

test "whatever comes after them, urgent moves that have failed are all retried in twice the runs" (
  counts: List<Critical>,
  newcomers: List<Newcomer>,
) {
  runs.keeping(() => {
    var queue = quick_queue(gap)
    for block, bits in counts { _ = report(edit queue, read_with_level(block, bits)) }
    run_failing(edit queue)

    for runs_before, newcomer in newcomers {
      report_for_one_spell(edit queue, counts.size + runs_before, newcomer.bits, newcomer.is_bad)
      run_after(edit queue, gap, newcomer.is_drive_idle)
      retried = Flash.copied.count(block => block < counts.size)
      expect retried >= min(counts.size, (runs_before + 1) / 2)
    }
  })
}

test "however many bad blocks there are, ordinary moves get every second idle spell" (
  bad_counts: List<Critical>,
  counts: List<Ordinary>,
  spells: List<Bool>,
  has_gap: Bool,
) {
  runs.keeping(() => {
    var queue = quick_queue(if has_gap { gap } else { none })
    for i, bits in bad_counts { report_for_one_spell(edit queue, -1 - i, bits, is_bad: true) }
    while queue.retried().size < bad_counts.size { run_after(edit queue, 0s, is_idle: true) }
    for block, bits in counts { report_for_one_spell(edit queue, block, bits) }

    var idle_spells = 0
    for is_idle in spells {
      run_after(edit queue, 1s, is_idle)
      if is_idle { idle_spells += 1 }
      expect queue.completed().size >= min(counts.size, idle_spells / 2)
    }
  })
}
