// A run with a limit of 1 costs about the same beside 100,000 due moves as beside none. Then a
// million moves take their turns, one run each.

import retirement { Block, Drive, Generation, MoveFailed, Queue, Reading, RetryPolicy }
import runs
import tasks

const backlog_size = 100_000
const round_count = 100_000
const largest_size = 1_000_000

// A search through the backlog would be thousands of times slower, so this leaves room for noise.
const allowed_slowdown = 20

port Flash {
  set_failing(is_failing: Bool)
  is_failing() -> Bool
}

shared type IdleDrive { has_fault: Bool = false }

IdleDrive is Drive {
  fn erase_generation(self, _block: Block) -> Generation { 0 }
  fn is_idle(self) -> Bool { true }
}

IdleDrive is Flash {
  fn set_failing(edit self, is_failing: Bool) { @has_fault = is_failing }
  fn is_failing(self) -> Bool { @has_fault }
}

fn relocate() {
  if Flash.is_failing() { fail MoveFailed { reason: "ECC" } }
}

// The negative blocks are urgent, and so are the even ones.
fn report(edit queue: Queue, block: Block) {
  corrected_bits: Size = if block < 0 or block % 2 == 0 { 70 } else { 45 }
  reading = Reading { block, generation: 0, corrected_bits, threshold: 40, critical_level: 60 }
  if queue.report(reading, () => relocate()) != :queued { panic("a block wasn't queued") }
}

// Half of the moves are urgent retries, of the negative blocks, and all are due.
fn queue_of(size: Size) -> Queue {
  var queue = Queue(RetryPolicy(1ms, 1ms))
  for i in 1..=size / 2 { report(edit queue, -i) }
  Flash.set_failing(true)
  queue.run_while_idle()
  Flash.set_failing(false)
  for block in 0..size / 2 { report(edit queue, block) }
  _ = tasks.sleep(2ms)
  queue
}

fn run_one(edit queue: Queue) -> Block {
  queue.run_while_idle(limit: 1)
  [move] = queue.take_finished() else panic("a run didn't finish just one move")
  move.reading.block
}

// Each round queues a move and runs one, so the backlog stays the same size.
fn time_rounds(size: Size) -> Duration {
  var queue = queue_of(size)
  started = Clock.monotonic()
  for round in 0..round_count {
    report(edit queue, size + round)
    _ = run_one(edit queue)
  }

  Clock.monotonic() - started
}

fn takes_a_million_turns() -> Bool {
  var queue = queue_of(largest_size)
  for turn in 0..largest_size {
    is_retry = run_one(edit queue) < 0
    if is_retry != (turn % 2 == 0) { return false }
  }

  queue.next_due() is none
}

fn main() -> u8 {
  with Drive, Flash = IdleDrive {} {
    runs.keeping(() => {
      alone = time_rounds(0)
      crowded = time_rounds(backlog_size)
      Console.print("{round_count} rounds: {alone} alone, {crowded} beside the backlog")
      if crowded <= alone * allowed_slowdown and takes_a_million_turns() { 0 } else { 1 }
    })
  }
}
