import retirement { Drive, Move, Queue }
import runs
import tasks
import ./fake_drive {
  FakeDrive, Flash, blocks, copy_slowly, quick_queue, read_with_level, report, run_at,
  started_blocks,
}

with Drive, Flash = FakeDrive { is_busy: true }

fn report_slow_moves(edit queue: Queue) {
  for (block, bits) in [(1, 41), (2, 65), (3, 70)] {
    _ = queue.report(read_with_level(block, bits), () => copy_slowly(block, 5ms))
  }
}

test "a busy drive gets only urgent moves, with the gap from the end of one to the next" {
  runs.keeping(() => {
    var queue = quick_queue(gap: 100ms)
    zero = Clock.monotonic()
    report_slow_moves(edit queue)
    expect queue.next_busy_start() == zero

    queue.run_while_idle()
    expect started_blocks() == [3] and Clock.monotonic() == zero + 5ms
    expect queue.next_busy_start() == zero + 105ms and queue.next_due() == zero

    run_at(edit queue, zero + 104ms)
    expect started_blocks() == [3] and Clock.monotonic() == zero + 104ms

    run_at(edit queue, zero + 105ms)
    expect started_blocks() == [3, 2] and queue.next_busy_start() is none

    run_at(edit queue, zero + 1h)
    expect started_blocks() == [3, 2] and blocks(queue.pending()) == [1]
  })
}

test "without a gap, not even an urgent move starts on a busy drive" {
  runs.keeping(() => {
    var queue = quick_queue()
    report_slow_moves(edit queue)
    queue.run_while_idle()
    expect started_blocks().is_empty() and queue.next_busy_start() is none
  })
}

test "after a slow failure, the next busy start is the later of the gap's end and the retry" {
  runs.keeping(() => {
    (length, wait) = each((100ms, 100ms), (100_001us, 100_001us), (1ms, 10ms))
    var queue = quick_queue(gap: length)
    ended = Clock.monotonic() + 5ms
    Flash.set_failing(true)
    _ = queue.report(read_with_level(3, 70), () => copy_slowly(3, 5ms))
    queue.run_while_idle()
    expect queue.next_busy_start() == ended + wait

    // A test's sleeps are whole milliseconds, so the odd gap puts this run a microsecond early.
    run_at(edit queue, ended + (wait - 1us).ms() * 1ms)
    expect started_blocks() == [3]
    run_at(edit queue, ended + wait)
    expect started_blocks() == [3, 3]
  })
}

test "dropping an erased move doesn't use the gap" {
  runs.keeping(() => {
    var queue = quick_queue(gap: 100ms)
    for (block, bits) in [(3, 70), (2, 65)] { _ = report(edit queue, read_with_level(block, bits)) }
    Flash.erase(3)
    queue.run_while_idle()
    expect blocks(queue.dropped()) == [3] and started_blocks() == [2]

    reading = read_with_level(3, 45)
    expect report(edit queue, reading) == :queued
    expect queue.pending() == [Move { reading, status: :pending(Clock.monotonic()) }]
    expect queue.pending()[0].worst_count() == 45 and not queue.pending()[0].is_urgent()
  })
}

test "an erased move isn't dropped during the gap, and its drop doesn't start another" {
  runs.keeping(() => {
    var queue = quick_queue(gap: 100ms)
    zero = Clock.monotonic()
    for block in [1, 2] { _ = report(edit queue, read_with_level(block, 70)) }
    queue.run_while_idle()
    Flash.erase(2)
    run_at(edit queue, zero + 50ms)
    expect started_blocks() == [1] and blocks(queue.pending()) == [2]

    run_at(edit queue, zero + 100ms)
    expect started_blocks() == [1] and blocks(queue.dropped()) == [2]

    _ = report(edit queue, read_with_level(3, 70))
    run_at(edit queue, zero + 100ms)
    expect started_blocks() == [1, 3]
  })
}

test "an attempt on an idle drive neither uses the gap nor resets it" {
  runs.keeping(() => {
    var queue = quick_queue(gap: 100ms)
    zero = Clock.monotonic()
    for block in [1, 2, 3] { _ = report(edit queue, read_with_level(block, 70)) }
    queue.run_while_idle()
    expect started_blocks() == [1]

    Drive.is_idle.answer_next(true)
    run_at(edit queue, zero + 50ms)
    expect started_blocks() == [1, 2]

    run_at(edit queue, zero + 100ms)
    expect started_blocks() == [1, 2, 3]
  })
}

test "one run starts another move on a busy drive if the gap passes during an idle one" {
  runs.keeping(() => {
    var queue = quick_queue(gap: 5ms)
    for block in 1..=4 {
      _ = queue.report(read_with_level(block, 70), () => copy_slowly(block, 5ms))
    }

    for is_idle in [false, true] { Drive.is_idle.answer_next(is_idle) }
    queue.run_while_idle()
    expect started_blocks() == [1, 2, 3]
  })
}

test "the shortest gap and the longest both let just one move through" {
  runs.keeping(() => {
    var queue = quick_queue(gap: each(1us, Duration.from_ms(Int.max_value())))
    for block in [1, 2] { _ = report(edit queue, read_with_level(block, 70)) }
    for _ in 0..2 { queue.run_while_idle() }
    expect started_blocks() == [1]
    expect queue.next_busy_start() is some(start) and start > Clock.monotonic()
  })
}

test "no urgent move starts after the caller's deadline" {
  runs.keeping(() => {
    var queue = quick_queue(gap: 100ms)
    _ = report(edit queue, read_with_level(1, 70))
    tasks.limit_waits(1ms, () => {
      _ = tasks.sleep(2ms)
      queue.run_while_idle()
    })

    expect started_blocks().is_empty()
  })
}
