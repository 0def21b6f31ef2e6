// A housekeeping loop over a simulated drive. Block 1 moves at once, block 2 needs three attempts,
// and the host rewrites block 3 before its move can run.

import retirement { Block, Drive, Generation, Move, MoveFailed, Queue, Reading, RetryPolicy }
import runs
import tasks

// The controller's own access to its flash.
port Flash {
  patrol_read(block: Block) -> Reading
  rewrite(block: Block)
  copy_to_spare(block: Block) -> Bool
}

data FlashBlock { corrected_bits: Size, generation: Generation = 1, failures_left: Size = 0 }

// It's shared because the handlers use it as well as the loop.
shared type SimulatedDrive { blocks: List<FlashBlock> }

SimulatedDrive is Drive {
  fn erase_generation(self, block: Block) -> Generation { @blocks[block].generation }
  fn is_idle(self) -> Bool { true }
}

SimulatedDrive is Flash {
  fn patrol_read(self, block: Block) -> Reading {
    FlashBlock { corrected_bits, generation, .. } = @blocks[block]
    Reading { block, generation, corrected_bits, threshold: 40 }
  }

  fn rewrite(edit self, block: Block) {
    @blocks[block] = FlashBlock { corrected_bits: 0, generation: @blocks[block].generation + 1 }
  }

  fn copy_to_spare(edit self, block: Block) -> Bool {
    if @blocks[block].failures_left == 0 { return true }
    @blocks[block].failures_left -= 1
    false
  }
}

fn relocate(block: Block) {
  if not Flash.copy_to_spare(block) { fail MoveFailed { reason: "program error" } }
}

fn print_moves(title: Str, moves: [Move]) {
  if moves.is_empty() { return }
  Console.print(title)
  for move in moves { Console.print("  {move}") }
}

fn keep_house(block_count: Size) {
  var queue = Queue(RetryPolicy(first_delay: 10ms, ceiling: 1s))
  for block in 0..block_count {
    _ = queue.report(Flash.patrol_read(block), () => relocate(block))
  }

  print_moves("Pending after the patrol", queue.pending())

  Flash.rewrite(3)
  while queue.next_due() is some(due) {
    // A move stays due while the drive is busy, so the loop would spin without a shortest rest.
    if tasks.sleep(max(due - Clock.monotonic(), 1ms)) != :woke { return }
    queue.run_while_idle()
    print_moves("Retried", queue.retried())
  }

  print_moves("Dropped", queue.dropped())
}

fn main() {
  blocks: List<FlashBlock> = [
    FlashBlock { corrected_bits: 40 },
    FlashBlock { corrected_bits: 52 },
    FlashBlock { corrected_bits: 61, failures_left: 2 },
    FlashBlock { corrected_bits: 47 },
  ]

  block_count = blocks.size
  with Drive, Flash = SimulatedDrive { blocks } { runs.keeping(() => keep_house(block_count)) }
}
