// Queuing, escalating and running cost about the same with 100,000 urgent moves backing off as with
// none. Then a million urgent moves go through at once.

import retirement { BusyGap, Drive, Queue, RetryPolicy }
import runs
import ./scaffold { Flash, IdleDrive, largest_size, measure, report, run_failing, time_rounds }

fn new_queue() -> Queue { Queue(RetryPolicy(1h, 1h), BusyGap(100ms)) }

// Each round has an ordinary move, which is listed after all that are backing off, and an escalated
// one.
fn time_beside(backing_off: Size) -> Duration {
  var queue = new_queue()
  for i in 1..=backing_off { report(edit queue, -i, 100 + i) }
  run_failing(edit queue)

  elapsed = time_rounds(round => {
    report(edit queue, 2 * round, 41)
    report(edit queue, 2 * round + 1, 45)
    report(edit queue, 2 * round + 1, 71, expected: :escalated)
    if queue.next_due() is none or queue.next_busy_start() is none { panic("no move is due") }
    queue.run_while_idle()
    order = queue.take_finished().map(move => move.reading.block)
    if order != [2 * round + 1, 2 * round] { panic("a round's moves didn't run in order") }
  })

  if queue.retried().size != backing_off { panic("a move that was backing off is missing") }
  elapsed
}

fn runs_a_million_in_order() -> Bool {
  var queue = new_queue()
  for block in 0..largest_size { report(edit queue, block, 61 + block * 7919 % largest_size) }
  listed = queue.pending().map(move => -move.worst_count())
  queue.run_while_idle()
  finished = queue.take_finished().map(move => -move.worst_count())
  listed.size == largest_size and listed.is_sorted() and finished == listed
}

fn main() -> u8 {
  with Drive, Flash = IdleDrive {} {
    runs.keeping(() => measure(time_beside, runs_a_million_in_order))
  }
}
