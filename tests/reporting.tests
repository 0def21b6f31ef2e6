import retirement { Drive, Move, Reading }
import runs
import tasks
import ./fake_drive {
  FakeDrive, Flash, blocks, new_queue, quick_queue, read_block, read_with_level, report, threshold,
}

with Drive, Flash = FakeDrive {}

test "only a count above the threshold is queued, and nothing moves yet" {
  runs.keeping(() => {
    var queue = new_queue()
    expect report(edit queue, read_block(1, 0)) == :healthy
    expect report(edit queue, read_block(2, threshold)) == :healthy
    expect report(edit queue, read_block(3, threshold + 1)) == :queued
    expect blocks(queue.pending()) == [3] and Flash.copied.is_empty()
  })
}

test "each block is judged by its own threshold" {
  runs.keeping(() => {
    var queue = new_queue()
    expect report(edit queue, Reading { ..read_block(1, 10), threshold: 9 }) == :queued
    expect report(edit queue, Reading { ..read_block(2, 90), threshold: 90 }) == :healthy
  })
}

test "later readings only raise the worst count of a block's pending move" {
  runs.keeping(() => {
    var queue = new_queue()
    _ = report(edit queue, read_block(7, 50))
    before = queue.pending()
    _ = tasks.sleep(1s)
    for bits in [45, 50] {
      expect report(edit queue, read_block(7, bits)) == :already_pending
    }

    expect queue.pending() == before and before[0].worst_count() == 50

    for bits in [60, 55] {
      expect report(edit queue, read_block(7, bits)) == :already_pending
    }

    expect report(edit queue, read_block(7, 0)) == :healthy
    expect report(edit queue, Reading { ..read_block(7, 90), threshold: 90 }) == :healthy
    expect report(edit queue, Reading { ..read_block(7, 90), generation: 1 }) == :outdated
    expect queue.pending() == [Move { ..before[0], risen_to: 60 }]
    expect queue.pending()[0].worst_count() == 60
  })
}

test "a reading from before an erase isn't queued" {
  runs.keeping(() => {
    var queue = new_queue()
    reading = read_block(7)
    Flash.erase(7)
    expect report(edit queue, reading) == :outdated and queue.pending().is_empty()
  })
}

test "a reading from any other generation isn't queued, and leaves a pending move alone" {
  runs.keeping(() => {
    var queue = new_queue()
    stray = Reading { ..read_block(7), generation: each(Int.min_value(), -1, 1, Int.max_value()) }
    expect report(edit queue, stray) == :outdated and queue.pending().is_empty()

    _ = report(edit queue, read_block(7))
    before = queue.pending()
    expect report(edit queue, stray) == :outdated
    expect queue.pending() == before and queue.dropped().is_empty()
  })
}

test "a healthy reading asks the drive nothing, with no move or with one for the same data"
    with Drive, Flash = FakeDrive { first_generation: 1 } {
  runs.keeping(() => {
    var queue = quick_queue()
    _ = report(edit queue, read_with_level(1, 45))
    readings = [1, 2].map(block => read_with_level(block, 40))
    asked_before = Drive.erase_generation.calls.size
    for reading in readings { expect report(edit queue, reading) == :healthy }
    expect Drive.erase_generation.calls.size == asked_before and Drive.is_idle never called
    expect blocks(queue.pending()) == [1]
  })
}
