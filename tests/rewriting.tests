// A reading of a block's new data shows that the move for its old data has nothing left to copy.

import retirement { Drive, Move, Notice, Reading, Verdict }
import runs
import tasks
import ./fake_drive {
  FakeDrive, Flash, blocks, fail_slowly, new_queue, quick_queue, read_block, read_with_level,
  report,
}

with Drive, Flash = FakeDrive {}

test "a rewritten block's move is dropped by a healthy or an already moved reading, with no run"
    with Drive, Flash = FakeDrive { is_busy: true, first_generation: 1 } {
  runs.keeping(() => {
    var queue = new_queue()
    for block in [1, 2] {
      _ = report(edit queue, read_with_level(block, 70))
      Drive.generations[block] = 2
    }

    expect report(edit queue, Reading { ..read_with_level(1, 0), generation: 1 }) == :healthy
    expect blocks(queue.pending()) == [1, 2]
    expect report(edit queue, read_with_level(1, 0)) == :healthy
    expect blocks(queue.pending()) == [2]

    notice = Notice { block: 2, generation: 2, note: "garbage collection" }
    expect queue.report_moved(notice) == :not_pending
    expect report(edit queue, read_with_level(2, 50)) == :already_moved
    expect queue.pending().is_empty() and blocks(queue.dropped()) == [1, 2]
    for move in queue.dropped() {
      expect move.reason() == "erased since it was queued (generation 1 to 2)"
    }
  })
}

test "a reading from neither the move's generation nor the block's drops nothing"
    with Drive, Flash = FakeDrive { is_busy: true, first_generation: 1 } {
  runs.keeping(() => {
    var queue = new_queue()
    _ = report(edit queue, read_with_level(1, 70))
    before = queue.pending()
    Drive.generations[1] = each(1, 2)
    (bits, verdict) = each((0, Verdict.healthy), (99, Verdict.outdated))
    expect report(edit queue, Reading { ..read_with_level(1, bits), generation: 3 }) == verdict
    expect queue.pending() == before and queue.dropped().is_empty()
  })
}

test "a bad reading of a rewritten block replaces the old move and its delay" {
  runs.keeping(() => {
    var queue = new_queue()
    old_reading = read_block(1)
    _ = queue.report(old_reading, () => fail_slowly())
    queue.run_while_idle()

    Flash.erase(1)
    expect report(edit queue, read_block(1)) == :queued
    expect queue.dropped().map(move => (move.reading, move.status)) == [(old_reading, :dropped(1))]

    // Nor can the old reading, if it arrives again, push the new move out.
    expect report(edit queue, old_reading) == :outdated
    expect queue.pending() == [Move { reading: read_block(1), status: :pending(Clock.monotonic()) }]

    queue.run_while_idle()
    expect Flash.copied == [1]
  })
}

test "a rewritten block's new move inherits neither urgency nor a worst count" {
  runs.keeping(() => {
    var queue = new_queue()
    for bits in [45, 71] { _ = report(edit queue, read_with_level(7, bits)) }
    Flash.erase(7)
    reading = read_with_level(7, 42)
    expect report(edit queue, reading) == :queued
    expect queue.pending() == [Move { reading, status: :pending(Clock.monotonic()) }]
    expect queue.dropped().map(move => (move.worst_count(), move.is_urgent())) == [(71, true)]
  })
}

test "a healthy reading drops an urgent retry that's backing off, and leaves nothing due"
    with Drive, Flash = FakeDrive { first_generation: 1, is_failing: true, reason: "ECC" } {
  runs.keeping(() => {
    var queue = quick_queue(gap: 100ms)
    _ = report(edit queue, read_with_level(1, 70))
    queue.run_while_idle()

    _ = tasks.sleep(5ms)
    Drive.generations[1] = 2
    expect report(edit queue, read_with_level(1, 0)) == :healthy
    expect queue.next_due() is none and queue.next_busy_start() is none
    expect queue.retried() == queue.dropped()
    expect queue.dropped().map(move => move.reason())
      == ["erased since it was queued (generation 1 to 2); failed 1 time (last: ECC)"]
  })
}

test "a reading that drops one move and queues another asks the drive just once" {
  runs.keeping(() => {
    var queue = new_queue()
    _ = report(edit queue, read_block(1))
    Flash.erase(1)
    reading = read_block(1)
    asked_before = Drive.erase_generation.calls.size
    expect report(edit queue, reading) == :queued and blocks(queue.dropped()) == [1]
    expect Drive.erase_generation.calls.size == asked_before + 1
  })
}
