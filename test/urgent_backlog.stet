// Queuing, escalating and running cost about the same with 100,000 urgent moves backing off as with
// none. Then a million urgent moves go through at once.

import retirement { Block, BusyGap, Drive, Generation, MoveFailed, Queue, Reading, RetryPolicy }
import runs

const backlog_size = 100_000
const round_count = 100_000
const largest_size = 1_000_000

// A search through the backlog would be thousands of times slower, so this leaves room for noise.
const allowed_slowdown = 20

type IdleDrive {}

IdleDrive is Drive {
  fn erase_generation(self, _block: Block) -> Generation { 0 }
  fn is_idle(self) -> Bool { true }
}

fn relocate(block: Block) {
  if block < 0 { fail MoveFailed { reason: "ECC" } }
}

fn report(edit queue: Queue, block: Block, corrected_bits: Size) {
  reading = Reading { block, generation: 0, corrected_bits, threshold: 40, critical_level: 60 }
  _ = queue.report(reading, () => relocate(block))
}

fn new_queue() -> Queue { Queue(RetryPolicy(1h, 1h), BusyGap(100ms)) }

// Each round has an ordinary move, which ranks after all that are backing off, and an escalated
// one.
fn time_rounds(backing_off: Size) -> Duration {
  var queue = new_queue()
  for i in 1..=backing_off { report(edit queue, -i, 100 + i) }
  queue.run_while_idle()

  started = Clock.monotonic()
  for round in 0..round_count {
    report(edit queue, 2 * round, 41)
    for bits in [45, 71] { report(edit queue, 2 * round + 1, bits) }
    if queue.next_due() is none or queue.next_busy_start() is none { panic("no move is due") }
    queue.run_while_idle()
    order = queue.take_finished().map(move => move.reading.block)
    if order != [2 * round + 1, 2 * round] { panic("a round's moves didn't run in order") }
  }

  elapsed = Clock.monotonic() - started
  if queue.retried().size != backing_off { panic("a move that was backing off is missing") }
  elapsed
}

fn runs_a_million_in_order() -> Bool {
  var queue = new_queue()
  for block in 0..largest_size { report(edit queue, block, 61 + block * 7919 % largest_size) }
  listed = queue.pending().map(move => -move.worst_count())
  queue.run_while_idle()
  finished = queue.take_finished().map(move => -move.worst_count())
  listed.size == largest_size and listed.is_sorted() and finished == listed
}

fn main() -> u8 {
  with Drive = IdleDrive {} {
    runs.keeping(() => {
      alone = time_rounds(0)
      crowded = time_rounds(backlog_size)
      Console.print("{round_count} rounds: {alone} alone, {crowded} beside the backlog")
      if crowded <= alone * allowed_slowdown and runs_a_million_in_order() { 0 } else { 1 }
    })
  }
}
