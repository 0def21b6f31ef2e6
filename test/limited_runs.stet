// A run with a limit of 1 costs about the same beside 100,000 due moves as beside none. Then a
// million moves take their turns, one run each.

import retirement { Block, Drive, Queue, RetryPolicy }
import runs
import tasks
import ./scaffold { Flash, IdleDrive, largest_size, measure, report, run_failing, time_rounds }

// The negative blocks are urgent, and so are the even ones.
fn count_of(block: Block) -> Size {
  if block < 0 or block % 2 == 0 { 70 } else { 45 }
}

// Half of the moves are urgent retries, of the negative blocks, and all are due.
fn queue_of(size: Size) -> Queue {
  var queue = Queue(RetryPolicy(1ms, 1ms))
  for i in 1..=size / 2 { report(edit queue, -i, count_of(-i)) }
  run_failing(edit queue)
  for block in 0..size / 2 { report(edit queue, block, count_of(block)) }
  _ = tasks.sleep(2ms)
  queue
}

fn run_one(edit queue: Queue) -> Block {
  queue.run_while_idle(limit: 1)
  [move] = queue.take_finished() else panic("a run didn't finish just one move")
  move.reading.block
}

// Each round queues a move and runs one, so the backlog stays the same size.
fn time_beside(size: Size) -> Duration {
  var queue = queue_of(size)
  time_rounds(round => {
    report(edit queue, size + round, count_of(size + round))
    _ = run_one(edit queue)
  })
}

fn takes_a_million_turns() -> Bool {
  var queue = queue_of(largest_size)
  for runs_before in 0..largest_size {
    is_urgent_retry = run_one(edit queue) < 0
    if is_urgent_retry != (runs_before % 2 == 0) { return false }
  }

  queue.next_due() is none
}

fn main() -> u8 {
  with Drive, Flash = IdleDrive {} {
    runs.keeping(() => measure(time_beside, takes_a_million_turns))
  }
}
