// A million blocks all need moving. A third are erased first, and a third fail once.

import retirement { Block, Drive, Generation, MoveFailed, Queue, Reading, RetryPolicy }
import runs
import tasks

const block_count = 1_000_000

port Flash {
  erase_every_third()
  has_failed_before(block: Block) -> Bool
}

shared type LargeDrive { has_erased: Bool = false, failed: Set<Block> = Set() }

LargeDrive is Drive {
  fn erase_generation(self, block: Block) -> Generation {
    if @has_erased and block % 3 == 0 { 1 } else { 0 }
  }

  fn is_idle(self) -> Bool { true }
}

LargeDrive is Flash {
  fn erase_every_third(edit self) { @has_erased = true }
  fn has_failed_before(edit self, block: Block) -> Bool { not @failed.add(block) }
}

fn relocate(block: Block) {
  if block % 3 == 1 and not Flash.has_failed_before(block) { fail MoveFailed { reason: "busy" } }
}

fn move_every_block() -> Bool {
  var queue = Queue(RetryPolicy(1ms, 1s))
  for block in 0..block_count {
    reading = Reading { block, generation: 0, corrected_bits: 41, threshold: 40 }
    if queue.report(reading, () => relocate(block)) != :queued { return false }
  }

  if queue.pending().size != block_count { return false }
  Flash.erase_every_third()
  while queue.next_due() is some(due) {
    _ = tasks.sleep(due - Clock.monotonic())
    queue.run_while_idle()
  }

  counts = (queue.dropped().size, queue.retried().size, queue.completed().size)
  Console.print("dropped, retried and completed: {counts}")
  counts == (333_334, 333_333, 666_666)
}

fn main() -> u8 {
  with Drive, Flash = LargeDrive {} {
    if runs.keeping(() => move_every_block()) { 0 } else { 1 }
  }
}
