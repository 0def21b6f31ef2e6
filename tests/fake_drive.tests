// A fake drive, and the helpers that the tests share.

import retirement {
  Block, BusyGap, Drive, Generation, Move, MoveFailed, Notice, Queue, Reading, RetryPolicy, Verdict,
}
import sim
import tasks

pub const threshold = 40

// The controller's side of a relocation.
pub port Flash {
  erase(block: Block)
  set_idle(is_idle: Bool)
  set_failing(is_failing: Bool)
  set_reason(reason: Str)
  copy_out(block: Block) fails MoveFailed
}

pub shared type FakeDrive {
  pub first_generation: Generation = 0,  // Of each block that isn't in `generations`.
  pub generations: Map<Block, Generation> = Map(),
  pub is_busy: Bool = false,
  pub is_failing: Bool = false,
  pub reason: Text = "program error",
  pub copied: List<Block> = [],
}

pub FakeDrive is Drive {
  fn erase_generation(self, block: Block) -> Generation {
    @generations.get(block) else @first_generation
  }

  fn is_idle(self) -> Bool { not @is_busy }
}

pub FakeDrive is Flash {
  // Generations go 0, 1, -1, 2, -2, since a drive only promises that they never repeat.
  fn erase(edit self, block: Block) {
    current = @generations.get(block) else @first_generation
    @generations[block] = if current > 0 { -current } else { 1 - current }
  }

  fn set_idle(edit self, is_idle: Bool) { @is_busy = not is_idle }
  fn set_failing(edit self, is_failing: Bool) { @is_failing = is_failing }
  fn set_reason(edit self, reason: Str) { @reason = reason }

  fn copy_out(edit self, block: Block) fails MoveFailed {
    if @is_failing { fail MoveFailed { reason: @reason } }
    @copied.push(block)
  }
}

pub fn new_queue() -> Queue { Queue(RetryPolicy(1s, 5s)) }

// Its first retry falls due well within a gap of 100 ms.
pub fn quick_queue(gap: Duration? = none) -> Queue {
  Queue(RetryPolicy(10ms, 1s), gap.map(length => BusyGap(length)))
}

pub fn read_block(block: Block, corrected_bits: Size = threshold + 1) -> Reading {
  Reading { block, generation: Drive.erase_generation(block), corrected_bits, threshold }
}

// Reads a block with a critical level of 60, so that a count above that makes its move urgent.
pub fn read_with_level(block: Block, corrected_bits: Size) -> Reading {
  Reading { ..read_block(block, corrected_bits), critical_level: 60 }
}

pub fn report(edit queue: Queue, reading: Reading) -> Verdict {
  queue.report(reading, () => Flash.copy_out(reading.block))
}

pub fn run_at(edit queue: Queue, time: MonotonicTime) {
  _ = tasks.sleep(time - Clock.monotonic())
  queue.run_while_idle()
}

// A handler that takes time, and fails if a deadline or a cancel cuts it short.
pub fn copy_slowly(block: Block, duration: Duration) {
  if tasks.sleep(duration) != :woke { fail MoveFailed { reason: "cut short" } }
  Flash.copy_out(block)
}

// A handler that takes a minute, and then fails.
pub fn fail_slowly() {
  _ = tasks.sleep(1m)
  fail MoveFailed { reason: "timed out" }
}

// A handler's last step in a simulation, which decides whether it fails.
pub fn copy_unreliably(block: Block) {
  Flash.set_failing(sim.should_fail("copy"))
  Flash.copy_out(block)
}

pub fn blocks(moves: [Move]) -> List<Block> { moves.map(move => move.reading.block) }

// Lists the block of each attempt so far, whether it succeeded or failed.
pub fn started_blocks() -> List<Block> { Flash.copy_out.calls.map(call => call.args.block) }

pub fn is_about(notice: Notice, reading: Reading) -> Bool {
  notice.block == reading.block and notice.generation == reading.generation
}

// No reading was queued twice, and each one's move is on exactly one list.
pub fn expect_each_listed_once(queue: Queue, queued: [Reading]) {
  listed = (queue.pending() + queue.completed() + queue.dropped()).map(move => move.reading)
  expect listed.size == queued.size and Set.of(listed) == Set.of(queued)
  expect Set.of(queued).size == queued.size
}
