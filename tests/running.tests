import retirement { Block, Drive, Move }
import runs
import tasks
import ./fake_drive { FakeDrive, Flash, blocks, new_queue, read_block, report }

with Drive, Flash = FakeDrive {}

test "each move runs once, oldest first" {
  runs.keeping(() => {
    var queue = new_queue()
    expect queue.next_due() is none
    first_queued = Clock.monotonic()
    for block in [8, 2, 5] {
      _ = report(edit queue, read_block(block))
      _ = tasks.sleep(1ms)
    }

    expect queue.next_due() == first_queued
    for _ in 0..2 { queue.run_while_idle() }
    expect Flash.copied == [8, 2, 5] and blocks(queue.completed()) == [8, 2, 5]
    expect queue.pending().is_empty() and queue.dropped().is_empty() and queue.next_due() is none
  })
}

test "one run goes through a long queue" {
  runs.keeping(() => {
    var queue = new_queue()
    for block in reverse 0..2000 { _ = report(edit queue, read_block(block)) }
    queue.run_while_idle()
    expect Flash.copied == List.filled_by(2000, block => block)
    expect blocks(queue.completed()) == Flash.copied and queue.next_due() is none
  })
}

test "nothing runs while the drive is busy" {
  runs.keeping(() => {
    var queue = new_queue()
    _ = report(edit queue, read_block(1))
    Flash.set_idle(false)
    queue.run_while_idle()
    expect Flash.copied.is_empty() and blocks(queue.pending()) == [1]
  })
}

test "a run stops when the drive gets busy, and the next one carries on" {
  runs.keeping(() => {
    var queue = new_queue()
    _ = queue.report(read_block(1), () => Flash.set_idle(false))
    _ = report(edit queue, read_block(2))
    queue.run_while_idle()
    expect blocks(queue.completed()) == [1] and blocks(queue.pending()) == [2]

    Flash.set_idle(true)
    queue.run_while_idle()
    expect blocks(queue.completed()) == [1, 2]
  })
}

test "no move starts after the caller's deadline" {
  runs.keeping(() => {
    var queue = new_queue()
    for block in 0..5 {
      _ = queue.report(read_block(block), () => { _ = tasks.sleep(10ms) })
    }

    tasks.limit_waits(15ms, () => queue.run_while_idle())
    expect blocks(queue.pending()) == [2, 3, 4]
  })
}

test "a move whose block was erased is dropped without running" {
  runs.keeping(() => {
    var queue = new_queue()
    reading = read_block(1)
    _ = report(edit queue, reading)
    _ = report(edit queue, read_block(2))
    Flash.erase(1)
    queue.run_while_idle()
    expect Flash.copied == [2]
    expect queue.dropped() == [Move { reading, status: :dropped(1) }]
  })
}

test "no block's handler runs after an erase, whatever its number" (block: Block) {
  runs.keeping(() => {
    var queue = new_queue()
    _ = report(edit queue, read_block(block))
    Flash.erase(block)
    queue.run_while_idle()
    expect Flash.copy_out.calls.is_empty() and blocks(queue.dropped()) == [block]
  })
}

test "an erase drops a move even if the block's generation goes down" {
  runs.keeping(() => {
    var queue = new_queue()
    Flash.erase(1)
    reading = read_block(1)
    _ = report(edit queue, reading)
    Flash.erase(1)
    queue.run_while_idle()
    expect reading.generation == 1 and Flash.copied.is_empty()
    expect queue.dropped() == [Move { reading, status: :dropped(-1) }]
  })
}

test "an erase by one move drops a later move in the same run" {
  runs.keeping(() => {
    var queue = new_queue()
    _ = queue.report(read_block(1), () => Flash.erase(2))
    _ = report(edit queue, read_block(2))
    queue.run_while_idle()
    expect Flash.copied.is_empty() and blocks(queue.dropped()) == [2]
  })
}

test "a handler's outcome stands if its block is erased while it runs" {
  runs.keeping(() => {
    var queue = new_queue()
    is_failing = each(false, true)
    Flash.set_failing(is_failing)
    _ = queue.report(read_block(1), () => {
      Flash.erase(1)
      Flash.copy_out(1)
    })

    queue.run_while_idle()
    expect blocks(if is_failing { queue.pending() } else { queue.completed() }) == [1]
    expect queue.dropped().is_empty()

    // What has been written to the block since then hasn't been moved.
    expect report(edit queue, read_block(1)) == :queued
  })
}

test "a block that has been moved isn't queued again until it's erased" {
  runs.keeping(() => {
    var queue = new_queue()
    _ = report(edit queue, read_block(1))
    queue.run_while_idle()
    expect report(edit queue, read_block(1, 99)) == :already_moved
    expect queue.pending().is_empty()

    Flash.erase(1)
    expect report(edit queue, read_block(1)) == :queued
  })
}

test "taking the finished moves only clears them from the lists" {
  runs.keeping(() => {
    var queue = new_queue()
    for block in [1, 2] { _ = report(edit queue, read_block(block)) }
    Flash.erase(1)
    queue.run_while_idle()
    _ = report(edit queue, read_block(3))

    expect queue.take_finished().map(move => move.status) == [:dropped(1), :completed]
    expect queue.dropped().is_empty() and queue.completed().is_empty()
    expect blocks(queue.pending()) == [3]
    expect report(edit queue, read_block(2)) == :already_moved
  })
}
