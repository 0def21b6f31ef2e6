import retirement { Drive }
import runs
import tasks
import ./fake_drive {
  FakeDrive, Flash, blocks, new_queue, quick_queue, read_block, read_with_level, report,
  started_blocks,
}

with Drive, Flash = FakeDrive {}

test "urgent moves go first, by their counts and then their age" {
  runs.keeping(() => {
    var queue = new_queue()
    for (block, bits) in [(1, 41), (2, 60), (3, 61), (4, 71)] {
      _ = report(edit queue, read_with_level(block, bits))
    }

    _ = tasks.sleep(1ms)
    _ = report(edit queue, read_with_level(0, 71))
    expect blocks(queue.pending()) == [4, 0, 3, 1, 2]
    expect queue.pending().map(move => move.is_urgent()) == [true, true, true, false, false]

    queue.run_while_idle()
    expect Flash.copied == [4, 0, 3, 1, 2]
  })
}

test "a rising count moves an urgent move up, and leaves an ordinary one in its place" {
  runs.keeping(() => {
    var queue = new_queue()
    for (block, bits) in [(1, 41), (2, 41), (3, 70), (4, 70), (5, 70)] {
      _ = report(edit queue, read_with_level(block, bits))
    }

    _ = report(edit queue, read_with_level(2, 60))
    _ = report(edit queue, read_with_level(5, 71))
    queue.run_while_idle()
    expect Flash.copied == [5, 3, 4, 1, 2]
  })
}

test "an urgent move that falls due during a run waits for the next one" {
  runs.keeping(() => {
    var queue = new_queue()
    _ = report(edit queue, read_with_level(1, 71))
    Flash.set_failing(true)
    queue.run_while_idle()

    Flash.set_failing(false)
    _ = queue.report(read_with_level(2, 41), () => { _ = tasks.sleep(1m) })
    _ = report(edit queue, read_with_level(3, 41))
    queue.run_while_idle()
    expect blocks(queue.completed()) == [2, 3] and blocks(queue.pending()) == [1]
  })
}

test "moves are listed oldest first, and then by block" {
  runs.keeping(() => {
    var queue = new_queue()
    for block in [9, 5] { _ = report(edit queue, read_block(block)) }
    _ = tasks.sleep(1s)
    _ = report(edit queue, read_block(1))
    expect blocks(queue.pending()) == [5, 9, 1]
  })
}

test "urgent retries go by when they're due and then by block, whatever their counts" {
  runs.keeping(() => {
    var queue = quick_queue()
    for (block, bits) in [(1, 65), (2, 70)] { _ = report(edit queue, read_with_level(block, bits)) }
    Flash.set_failing(true)
    queue.run_while_idle()
    expect started_blocks() == [2, 1]

    expect report(edit queue, read_with_level(2, 99)) == :already_pending
    expect blocks(queue.pending()) == [1, 2]

    Flash.set_failing(false)
    _ = tasks.sleep(10ms)
    queue.run_while_idle()
    expect started_blocks() == [2, 1, 1, 2]
  })
}
