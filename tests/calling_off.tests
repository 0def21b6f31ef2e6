import retirement { Block, Drive, Generation, Notice }
import runs
import tasks
import ./fake_drive {
  FakeDrive, Flash, blocks, quick_queue, read_with_level, report, started_blocks,
}

with Drive, Flash = FakeDrive { first_generation: 1 }

fn notice(block: Block, generation: Generation = 1, note: Str = "garbage collection") -> Notice {
  Notice { block, generation, note }
}

test "a notice drops its block's move at once, and the others still run" {
  runs.keeping(() => {
    var queue = quick_queue(gap: 100ms)
    for block in [1, 2, 3] { _ = report(edit queue, read_with_level(block, 45)) }
    expect queue.report_moved(notice(2)) == :called_off
    expect blocks(queue.pending()) == [1, 3]
    expect queue.dropped().map(move => "{move}")
      == ["block 2 dropped: moved elsewhere (garbage collection)"]

    queue.run_while_idle()
    expect started_blocks() == [1, 3] and blocks(queue.completed()) == [1, 3]
    expect blocks(queue.dropped()) == [2]
  })
}

test "a move that's backing off is called off, and keeps its failures" {
  runs.keeping(() => {
    var queue = quick_queue(gap: 100ms)
    _ = report(edit queue, read_with_level(7, each(45, 70)))
    Flash.set_failing(true)
    Flash.set_reason("ECC")
    queue.run_while_idle()

    _ = tasks.sleep(5ms)
    expect queue.report_moved(notice(7, note: "wear leveling")) == :called_off
    expect queue.next_due() is none and queue.next_busy_start() is none
    expect queue.retried() == queue.dropped()
    expect queue.dropped().map(move => move.reason())
      == ["moved elsewhere (wear leveling); failed 1 time (last: ECC)"]

    _ = tasks.sleep(5ms)
    queue.run_while_idle()
    expect started_blocks() == [7]
  })
}

test "calling off an urgent move on a busy drive neither uses the gap nor resets it" {
  runs.keeping(() => {
    var queue = quick_queue(gap: 100ms)
    zero = Clock.monotonic()
    Flash.set_idle(false)
    for (block, bits) in [(1, 70), (2, 65), (3, 62)] {
      _ = report(edit queue, read_with_level(block, bits))
    }

    queue.run_while_idle()
    expect started_blocks() == [1]

    _ = tasks.sleep(50ms)
    expect queue.report_moved(notice(2)) == :called_off
    expect queue.dropped() is [move]
      and move.reading.block == 2
      and move.is_urgent()
      and move.worst_count() == 65
    expect queue.next_busy_start() == zero + 100ms
    queue.run_while_idle()
    expect started_blocks() == [1]

    _ = tasks.sleep(50ms)
    queue.run_while_idle()
    expect started_blocks() == [1, 3]
  })
}

test "a move that was called off keeps a count that rose, and its escalation" {
  runs.keeping(() => {
    var queue = quick_queue(gap: 100ms)
    for bits in [45, 71] { _ = report(edit queue, read_with_level(4, bits)) }
    _ = queue.report_moved(notice(4))
    expect queue.dropped() is [move] and move.is_urgent() and move.worst_count() == 71
  })
}

test "only a pending move is called off, and only once" {
  runs.keeping(() => {
    var queue = quick_queue(gap: 100ms)
    _ = report(edit queue, read_with_level(4, 45))
    expect queue.report_moved(notice(5)) == :not_pending
    expect queue.report_moved(notice(4)) == :called_off
    expect queue.report_moved(notice(4)) == :not_pending
    expect blocks(queue.take_finished()) == [4] and queue.dropped().is_empty()
  })
}

test "a notice for another generation leaves the block's move alone" {
  runs.keeping(() => {
    var queue = quick_queue(gap: 100ms)
    Drive.generations[4] = 2
    _ = report(edit queue, read_with_level(4, 45))
    before = queue.pending()
    generation = each(1, 3, Int.min_value(), Int.max_value())
    expect queue.report_moved(notice(4, generation)) == :not_pending
    expect queue.pending() == before and queue.dropped().is_empty()

    queue.run_while_idle()
    expect started_blocks() == [4]
  })
}

test "a move is called off even if its block has been erased, and the new data can be queued" {
  runs.keeping(() => {
    var queue = quick_queue(gap: 100ms)
    _ = report(edit queue, read_with_level(4, 45))
    Drive.generations[4] = 2
    expect queue.report_moved(notice(4)) == :called_off
    expect report(edit queue, read_with_level(4, 50)) == :queued
    expect queue.dropped().map(move => move.reason()) == ["moved elsewhere (garbage collection)"]
  })
}

test "the status tells a move that was called off from one that was dropped for an erase" {
  runs.keeping(() => {
    var queue = quick_queue(gap: 100ms)
    for block in [1, 2] { _ = report(edit queue, read_with_level(block, 45)) }
    Drive.generations[1] = 2
    _ = queue.report_moved(notice(2))
    queue.run_while_idle()

    // This one comes too late, since the move has already been dropped.
    expect queue.report_moved(notice(1)) == :not_pending
    expect queue.dropped().map(move => move.status)
      == [:called_off("garbage collection"), :dropped(2)]
  })
}

test "data that was moved elsewhere isn't queued, whether or not it had a move, until an erase" {
  runs.keeping(() => {
    var queue = quick_queue(gap: 100ms)
    if each(true, false) { _ = report(edit queue, read_with_level(4, 45)) }
    _ = queue.report_moved(notice(4))
    _ = queue.take_finished()
    expect report(edit queue, read_with_level(4, each(45, 99))) == :already_moved
    queue.run_while_idle()
    expect started_blocks().is_empty()

    Drive.generations[4] = 2
    expect report(edit queue, read_with_level(4, 45)) == :queued
  })
}

test "a late notice doesn't let newer data be moved twice" {
  runs.keeping(() => {
    var queue = quick_queue(gap: 100ms)
    Drive.generations[4] = 2
    _ = report(edit queue, read_with_level(4, 45))
    if each(true, false) { queue.run_while_idle() } else { _ = queue.report_moved(notice(4, 2)) }
    expect queue.report_moved(notice(4, 1)) == :not_pending
    expect report(edit queue, read_with_level(4, 45)) == :already_moved
  })
}

test "a notice for a block's new data can come before the one that calls off its old move" {
  runs.keeping(() => {
    var queue = quick_queue(gap: 100ms)
    _ = report(edit queue, read_with_level(4, 45))
    Drive.generations[4] = 2
    expect queue.report_moved(notice(4, 2)) == :not_pending and blocks(queue.pending()) == [4]
    expect queue.report_moved(notice(4, 1)) == :called_off
    expect report(edit queue, read_with_level(4, 45)) == :already_moved
  })
}

test "a notice for a generation that the block hasn't reached doesn't keep its data from moving" {
  runs.keeping(() => {
    var queue = quick_queue(gap: 100ms)
    expect queue.report_moved(notice(4, 2)) == :not_pending
    Drive.generations[4] = 2
    expect report(edit queue, read_with_level(4, 45)) == :queued
  })
}
