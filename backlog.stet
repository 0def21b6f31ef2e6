// The queue's state, and the only code that can change it. It doesn't touch the drive or the clock.

import sorted
import ./moves { Block, Move, Reading, Status }

// Copies one block's data to a healthy block.
pub type Handler = later fn()

pub data Relocation { reading: Reading, due: MonotonicTime, handler: Handler }

fn Relocation.as_move(self, take status: Status) -> Move { Move { reading: @reading, status } }

pub type Backlog {
  pub readonly waiting: Map<Block, Relocation> = Map(),
  by_due: sorted.SortedMap<(MonotonicTime, Block), ()> = sorted.SortedMap.new(),
}
  // A relocation is filed under its own block, so no block has two.
  claim every block, relocation in @waiting { relocation.reading.block == block }

  // A healthy block is never queued.
  claim every _, relocation in @waiting {
    relocation.reading.corrected_bits > relocation.reading.threshold
  }

  // Each relocation has exactly one turn, at the time when it's due.
  claim @by_due.is_valid()
  claim every block, relocation in @waiting { @by_due.has((relocation.due, block)) }
  claim every turn in @by_due.entries() { @waiting.get(turn.key.1)?.due == turn.key.0 }

pub fn Backlog.new() -> Backlog { Backlog {} }

pub fn Backlog.enqueue(edit self, take relocation: Relocation) {
  proved require relocation.reading.corrected_bits > relocation.reading.threshold
  proved require not @waiting.has(relocation.reading.block)

  block = relocation.reading.block
  _ = @by_due.put((relocation.due, block), ())
  @waiting[block] = relocation
}

// Lists the pending moves in the order in which they'll run.
pub fn Backlog.pending(self) -> List<Move> {
  @by_due.keys().map(((due, block)) => @waiting[block].as_move(:pending(due)))
}
