import retirement { Drive, Move, Queue, Retry, RetryPolicy }
import runs
import tasks
import ./fake_drive {
  FakeDrive, Flash, blocks, copy_slowly, fail_slowly, new_queue, read_block, report,
}

with Drive, Flash = FakeDrive { is_failing: true }

test "a failing move waits out each delay, which doubles up to the ceiling" {
  runs.keeping(() => {
    var queue = new_queue()
    reading = read_block(1)
    _ = report(edit queue, reading)
    for earlier_failures, delay in [1s, 2s, 4s, 5s, 5s] {
      queue.run_while_idle()
      retry = Retry { failures: earlier_failures + 1, reason: "program error", delay }
      expected = Move { reading, retry, status: :pending(Clock.monotonic() + delay) }

      _ = tasks.sleep(delay - 1ms)
      queue.run_while_idle()
      expect queue.pending() == [expected] and queue.retried() == [expected]
      _ = tasks.sleep(1ms)
    }

    Flash.set_failing(false)
    queue.run_while_idle()
    expect Flash.copied == [1] and queue.pending().is_empty()
    expect queue.retried() == queue.completed() and queue.retried()[0].retry?.failures == 5
  })
}

test "a run tries a failing move once, under the shortest delay and the longest" {
  runs.keeping(() => {
    delay = each(1us, Duration.from_ms(Int.max_value()))
    var queue = Queue(RetryPolicy(delay, delay))
    _ = report(edit queue, read_block(1))
    queue.run_while_idle()
    expect Flash.copy_out.calls.size == 1 and queue.pending()[0].retry?.delay == delay
    expect queue.next_due() is some(due) and due > Clock.monotonic()
  })
}

test "a move that never succeeds is never completed or given up" {
  runs.keeping(() => {
    var queue = new_queue()
    _ = report(edit queue, read_block(1))
    for failures in 1..=300 {
      queue.run_while_idle()
      expect queue.pending().map(move => move.retry?.failures) == [failures]
      expect queue.take_finished().is_empty()
      _ = tasks.sleep(5s)
    }

    expect Flash.copy_out.calls.size == 300
  })
}

test "a handler's failure is retried, whatever its reason" (reason: Text) {
  runs.keeping(() => {
    var queue = new_queue()
    _ = report(edit queue, read_block(1))
    Flash.set_reason(reason)
    queue.run_while_idle()
    expect queue.pending().map(move => move.retry) == [Retry { failures: 1, reason, delay: 1s }]
    expect queue.completed().is_empty() and Flash.copy_out.calls.size == 1
  })
}

test "a move shows the reason for its latest failure, even once it has finished" {
  runs.keeping(() => {
    var queue = new_queue()
    _ = report(edit queue, read_block(1))
    for reason in ["no spare block", "", "timed out"] {
      Flash.set_reason(reason)
      queue.run_while_idle()
      expect queue.pending()[0].retry?.reason == reason
      _ = tasks.sleep(5s)
    }

    Flash.set_failing(false)
    if each(false, true) { Flash.erase(1) }
    queue.run_while_idle()
    expect queue.pending().is_empty()
    expect queue.retried()[0].reason().ends_with("; failed 3 times (last: timed out)")
  })
}

test "slow failures get their full delay, and are each tried once in a run" {
  runs.keeping(() => {
    var queue = new_queue()
    started = Clock.monotonic()
    for block in 0..2 { _ = queue.report(read_block(block), () => fail_slowly()) }
    queue.run_while_idle()
    expect queue.pending().map(move => move.status)
      == [:pending(started + 61s), :pending(started + 121s)]
  })
}

test "a handler that's cut short by a deadline is retried like any other" {
  runs.keeping(() => {
    var queue = new_queue()
    Flash.set_failing(false)
    _ = queue.report(read_block(1), () => copy_slowly(1, 1m))
    tasks.limit_waits(1s, () => queue.run_while_idle())
    expect queue.pending()[0].retry == Retry { failures: 1, reason: "cut short", delay: 1s }

    _ = tasks.sleep(1s)
    queue.run_while_idle()
    expect blocks(queue.completed()) == [1]
  })
}

test "a move that's waiting to retry doesn't hold up a newer one" {
  runs.keeping(() => {
    var queue = new_queue()
    _ = report(edit queue, read_block(1))
    queue.run_while_idle()
    Flash.set_failing(false)
    _ = report(edit queue, read_block(2))
    queue.run_while_idle()
    expect Flash.copied == [2] and blocks(queue.retried()) == [1]
  })
}

test "another bad reading doesn't cut a delay short" {
  runs.keeping(() => {
    var queue = new_queue()
    _ = report(edit queue, read_block(1))
    queue.run_while_idle()
    expect report(edit queue, read_block(1, 99)) == :already_pending
    queue.run_while_idle()
    expect Flash.copy_out.calls.size == 1
  })
}

test "a block that's erased during a delay isn't retried" {
  runs.keeping(() => {
    var queue = new_queue()
    _ = report(edit queue, read_block(1))
    queue.run_while_idle()
    Flash.erase(1)
    _ = tasks.sleep(1s)
    queue.run_while_idle()
    expect Flash.copy_out.calls.size == 1 and queue.pending().is_empty()
    expect blocks(queue.dropped()) == [1] and queue.retried() == queue.dropped()
  })
}
