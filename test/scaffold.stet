// What the scripts that time the queue share. It has no main, so it isn't a script itself.

import retirement { Block, Drive, Generation, MoveFailed, Queue, Reading, Verdict }

pub const largest_size = 1_000_000

const backlog_size = 100_000
const round_count = 100_000

// A search through the backlog would be thousands of times slower, so this leaves room for noise.
const allowed_slowdown = 20

pub port Flash {
  set_failing(is_failing: Bool)
  is_failing() -> Bool
}

pub shared type IdleDrive { pub has_fault: Bool = false }

pub IdleDrive is Drive {
  fn erase_generation(self, _block: Block) -> Generation { 0 }
  fn is_idle(self) -> Bool { true }
}

pub IdleDrive is Flash {
  fn set_failing(edit self, is_failing: Bool) { @has_fault = is_failing }
  fn is_failing(self) -> Bool { @has_fault }
}

fn relocate() {
  if Flash.is_failing() { fail MoveFailed { reason: "ECC" } }
}

// A count above 40 is worrying, and one above 60 is critical.
pub fn report(edit queue: Queue, block: Block, corrected_bits: Size, expected: Verdict = :queued) {
  reading = Reading { block, generation: 0, corrected_bits, threshold: 40, critical_level: 60 }
  if queue.report(reading, () => relocate()) != expected { panic("a reading got a wrong answer") }
}

// Fails every move that's due, and so leaves it backing off.
pub fn run_failing(edit queue: Queue) {
  Flash.set_failing(true)
  queue.run_while_idle()
  Flash.set_failing(false)
}

pub fn time_rounds(play_round: fn(Int)) -> Duration {
  started = Clock.monotonic()
  for round in 0..round_count { play_round(round) }
  Clock.monotonic() - started
}

// Returns a script's exit code. It passes if its rounds take about as long beside a backlog as
// beside none, and it then gets the right answer at the largest size.
pub fn measure<E>(
  time_beside: fn(Size) -> Duration fails E,
  is_right_at_largest: fn() -> Bool fails E,
) -> u8 fails E {
  alone = time_beside(0)
  crowded = time_beside(backlog_size)
  Console.print("{round_count} rounds: {alone} alone, {crowded} beside the backlog")
  if crowded <= alone * allowed_slowdown and is_right_at_largest() { 0 } else { 1 }
}
