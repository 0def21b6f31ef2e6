// Moves data off flash blocks whose corrected-bit counts have climbed, while the drive is idle.

pub module

import ./backlog { Backlog, Relocation }
import ./moves
import ./retry

pub type Block = moves.Block
pub type Generation = moves.Generation
pub type Reading = moves.Reading
pub type Move = moves.Move
pub type Status = moves.Status
pub type Handler = backlog.Handler
pub type RetryPolicy = retry.RetryPolicy
pub type InvalidPolicy = retry.InvalidPolicy

// What the queue needs to know about the drive. The controller provides it.
pub port Drive {
  erase_generation(block: Block) -> Generation
}

// What a reading led to. Only `queued` keeps the handler that came with it.
pub type Verdict =
  | queued
  | healthy   // The count is at or below the threshold.
  | outdated  // The block has been erased since it was read.
  | already_pending

// It's unique because a copy would run each relocation a second time.
pub unique type Queue { backlog: Backlog }

pub fn Queue.new() -> Queue { Queue { backlog: Backlog() } }

// Takes the result of a patrol read. If the block needs moving, `relocate` is kept until idle time.
pub fn Queue.report(edit self, reading: Reading, take relocate: Handler) -> Verdict
    uses Clock, Drive {
  claim (result == :healthy) == (reading.corrected_bits <= reading.threshold)
  claim if result == :queued {
    @backlog.waiting.get(reading.block)?.reading == reading
  } else {
    identical(self, old self)
  }

  if not reading.is_worrying() { return :healthy }
  if Drive.erase_generation(reading.block) != reading.generation { return :outdated }
  if @backlog.waiting.has(reading.block) { return :already_pending }
  @backlog.enqueue(Relocation { reading, due: Clock.monotonic(), handler: relocate })
  :queued
}

// Lists the moves that have yet to finish, in the order in which they'll run.
pub fn Queue.pending(self) -> List<Move> { @backlog.pending() }
