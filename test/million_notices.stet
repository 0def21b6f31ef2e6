// A notice costs about the same beside 100,000 pending moves as beside none. Then a million moves,
// half of them urgent and a third backing off, are all called off.

import retirement { Block, Drive, Notice, Queue, RetryPolicy }
import runs
import ./scaffold { Flash, IdleDrive, largest_size, measure, report, run_failing, time_rounds }

// The odd blocks are urgent.
fn count_of(block: Block) -> Size {
  if block % 2 == 0 { 45 } else { 70 }
}

fn call_off(edit queue: Queue, block: Block) {
  notice = Notice { block, generation: 0, note: "garbage collection" }
  if queue.report_moved(notice) != :called_off { panic("a move wasn't called off") }
  if queue.report_moved(notice) != :not_pending { panic("a move was called off twice") }
}

// Queues the blocks below `size`, and leaves the first third of them backing off.
fn queue_of(size: Size) -> Queue {
  var queue = Queue(RetryPolicy(1h, 1h))
  for block in 0..size / 3 { report(edit queue, block, count_of(block)) }
  run_failing(edit queue)
  for block in size / 3..size { report(edit queue, block, count_of(block)) }
  queue
}

// Each round queues a move and calls off the oldest, so the backlog stays the same size.
fn time_beside(size: Size) -> Duration {
  var queue = queue_of(size)
  time_rounds(round => {
    report(edit queue, size + round, count_of(size + round))
    call_off(edit queue, round)
  })
}

fn calls_off_a_million() -> Bool {
  var queue = queue_of(largest_size)
  order = List.filled_by(largest_size, i => i * 7919 % largest_size)
  for block in order { call_off(edit queue, block) }
  queue.next_due() is none
    and queue.retried().size == largest_size / 3
    and queue.take_finished().map(move => move.reading.block) == order
}

fn main() -> u8 {
  with Drive, Flash = IdleDrive {} {
    runs.keeping(() => measure(time_beside, calls_off_a_million))
  }
}
