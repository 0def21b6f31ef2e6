// A notice costs about the same beside 100,000 pending moves as beside none. Then a million moves,
// half of them urgent and a third backing off, are all called off.

import retirement { Block, Drive, Generation, MoveFailed, Notice, Queue, Reading, RetryPolicy }
import runs

const backlog_size = 100_000
const round_count = 100_000
const largest_size = 1_000_000

// A search through the backlog would be thousands of times slower, so this leaves room for noise.
const allowed_slowdown = 20

type IdleDrive {}

IdleDrive is Drive {
  fn erase_generation(self, _block: Block) -> Generation { 0 }
  fn is_idle(self) -> Bool { true }
}

fn always_fail() { fail MoveFailed { reason: "ECC" } }

fn report(edit queue: Queue, block: Block) {
  corrected_bits: Size = if block % 2 == 0 { 45 } else { 70 }
  reading = Reading { block, generation: 0, corrected_bits, threshold: 40, critical_level: 60 }
  if queue.report(reading, () => always_fail()) != :queued { panic("a block wasn't queued") }
}

fn call_off(edit queue: Queue, block: Block) {
  notice = Notice { block, generation: 0, note: "garbage collection" }
  if queue.report_moved(notice) != :called_off { panic("a move wasn't called off") }
  if queue.report_moved(notice) != :not_pending { panic("a move was called off twice") }
}

// Queues the blocks below `size`, and leaves the first third of them backing off.
fn queue_of(size: Size) -> Queue {
  var queue = Queue(RetryPolicy(1h, 1h))
  for block in 0..size / 3 { report(edit queue, block) }
  queue.run_while_idle()
  for block in size / 3..size { report(edit queue, block) }
  queue
}

// Each round queues a move and calls off the oldest, so the backlog stays the same size.
fn time_rounds(size: Size) -> Duration {
  var queue = queue_of(size)
  started = Clock.monotonic()
  for round in 0..round_count {
    report(edit queue, size + round)
    call_off(edit queue, round)
  }

  Clock.monotonic() - started
}

fn calls_off_a_million() -> Bool {
  var queue = queue_of(largest_size)
  order = List.filled_by(largest_size, i => i * 7919 % largest_size)
  for block in order { call_off(edit queue, block) }
  queue.next_due() is none
    and queue.retried().size == largest_size / 3
    and queue.take_finished().map(move => move.reading.block) == order
}

fn main() -> u8 {
  with Drive = IdleDrive {} {
    runs.keeping(() => {
      alone = time_rounds(0)
      crowded = time_rounds(backlog_size)
      Console.print("{round_count} rounds: {alone} alone, {crowded} beside the backlog")
      if crowded <= alone * allowed_slowdown and calls_off_a_million() { 0 } else { 1 }
    })
  }
}
