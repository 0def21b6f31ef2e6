// A housekeeping loop over a simulated drive. Block 1 moves at once, block 2 needs three attempts,
// and the host rewrites block 3 before its move can run. Then the host keeps a second drive busy,
// and only its critical blocks are moved.

import retirement {
  Block, BusyGap, Drive, Generation, Move, MoveFailed, Queue, Reading, RetryPolicy,
}
import runs
import tasks

// The controller's own access to its flash.
port Flash {
  patrol_read(block: Block) -> Reading
  rewrite(block: Block)
  wear(block: Block, corrected_bits: Size)
  copy_to_spare(block: Block) -> Bool
}

data FlashBlock { corrected_bits: Size, generation: Generation = 1, failures_left: Size = 0 }

// It's shared because the handlers use it as well as the loop.
shared type SimulatedDrive { blocks: List<FlashBlock>, is_busy: Bool = false }

SimulatedDrive is Drive {
  fn erase_generation(self, block: Block) -> Generation { @blocks[block].generation }
  fn is_idle(self) -> Bool { not @is_busy }
}

SimulatedDrive is Flash {
  fn patrol_read(self, block: Block) -> Reading {
    FlashBlock { corrected_bits, generation, .. } = @blocks[block]
    Reading { block, generation, corrected_bits, threshold: 40, critical_level: 64 }
  }

  fn rewrite(edit self, block: Block) {
    @blocks[block] = FlashBlock { corrected_bits: 0, generation: @blocks[block].generation + 1 }
  }

  fn wear(edit self, block: Block, corrected_bits: Size) {
    @blocks[block].corrected_bits = corrected_bits
  }

  fn copy_to_spare(edit self, block: Block) -> Bool {
    if @blocks[block].failures_left == 0 { return true }
    @blocks[block].failures_left -= 1
    false
  }
}

fn relocate(block: Block) {
  if not Flash.copy_to_spare(block) { fail MoveFailed { reason: "program error" } }
}

fn print_moves(title: Str, moves: [Move]) {
  if moves.is_empty() { return }
  Console.print(title)
  for move in moves { Console.print("  {move}") }
}

fn new_queue() -> Queue {
  Queue(RetryPolicy(first_delay: 10ms, ceiling: 1s), busy_gap: BusyGap(100ms))
}

fn patrol(edit queue: Queue, block_count: Size) {
  for block in 0..block_count {
    verdict = queue.report(Flash.patrol_read(block), () => relocate(block))
    if verdict == :escalated { Console.print("Block {block} has become urgent") }
  }
}

fn keep_house(block_count: Size) {
  var queue = new_queue()
  patrol(edit queue, block_count)
  print_moves("Pending after the patrol", queue.pending())

  Flash.rewrite(3)
  while queue.next_due() is some(due) {
    // A move stays due while the drive is busy, so the loop would spin without a shortest rest.
    if tasks.sleep(max(due - Clock.monotonic(), 1ms)) != :woke { return }
    queue.run_while_idle()
    print_moves("Retried", queue.retried())
  }

  print_moves("Dropped", queue.dropped())
}

fn keep_busy_house(block_count: Size) {
  var queue = new_queue()
  patrol(edit queue, block_count)
  Flash.wear(1, 71)
  patrol(edit queue, block_count)
  print_moves("Pending on a busy drive", queue.pending())

  // This only sees to the urgent moves. The others need a loop like the one in `keep_house`.
  while queue.next_busy_start() is some(start) {
    if tasks.sleep(start - Clock.monotonic()) != :woke { return }
    queue.run_while_idle()
    print_moves("Moved on a busy drive", queue.take_finished())
  }

  print_moves("Left for idle time", queue.pending())
}

fn main() {
  blocks: List<FlashBlock> = [
    FlashBlock { corrected_bits: 40 },
    FlashBlock { corrected_bits: 52 },
    FlashBlock { corrected_bits: 61, failures_left: 2 },
    FlashBlock { corrected_bits: 47 },
  ]

  block_count = blocks.size
  with Drive, Flash = SimulatedDrive { blocks } { runs.keeping(() => keep_house(block_count)) }

  counts: List<Size> = [41, 45, 65]
  busy_drive = SimulatedDrive {
    blocks: counts.map(corrected_bits => FlashBlock { corrected_bits }),
    is_busy: true,
  }

  with Drive, Flash = take busy_drive { runs.keeping(() => keep_busy_house(counts.size)) }
}
