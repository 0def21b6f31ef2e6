// The queue's state, and the only code that can change it. It doesn't touch the drive or the clock.

import ./moves { Block, Generation, Move, Reading, Retry }
import ./order { Order, Side, side_of }
import ./relocation { Relocation }
import ./retry { RetryPolicy }

// A relocation that has left the queue. The only way to be rid of it is to hand it back to the
// backlog with its outcome, so no code path can lose one.
pub unique type Ticket { pub readonly relocation: Relocation } must finish

pub type Backlog {
  pub readonly policy: RetryPolicy,
  pub readonly waiting: Map<Block, Relocation> = Map(),
  pub readonly order: Order = Order(),
  pub readonly finished: List<Move> = [],
  pub readonly moved_in: Map<Block, Generation> = Map(),  // Of each block's last data to be moved.
}
  // A relocation is filed under its own block, so no block has two.
  claim every block, relocation in @waiting { relocation.reading.block == block }

  // A healthy block is never queued.
  claim every _, relocation in @waiting {
    relocation.reading.corrected_bits > relocation.reading.threshold
  }

  // Data that has been moved isn't waiting to be moved again.
  claim every block, relocation in @waiting {
    @moved_in.get(block) != relocation.reading.generation
  }

  // A finished move was either completed or dropped, so one of those two lists has it.
  claim every move in @finished { move.status is not :pending(_) }

  // Every delay is within the policy's limits.
  claim every _, relocation in @waiting {
    if relocation.retry is some(retry) { @policy.first_delay <= retry.delay <= @policy.ceiling }
  }

  claim @order.is_index_of(@waiting)

  claim every pub method { @policy == old @policy }
  claim every pub method except [complete, mark_moved] { identical(@moved_in, old @moved_in) }

pub fn Backlog.new(policy: RetryPolicy) -> Backlog { Backlog { policy } }

pub fn Backlog.enqueue(edit self, take relocation: Relocation) {
  proved require relocation.reading.corrected_bits > relocation.reading.threshold
  proved require not @waiting.has(relocation.reading.block)
  proved require @moved_in.get(relocation.reading.block) != relocation.reading.generation
  proved require if relocation.retry is some(retry) {
    @policy.first_delay <= retry.delay <= @policy.ceiling
  }

  block = relocation.reading.block
  @order.add(relocation)
  @waiting[block] = relocation
}

// Whether the move for this reading is still pending, or else is listed as finished.
pub spec fn Backlog.accounts_for(self, reading: Reading) -> Bool {
  @waiting.get(reading.block)?.reading == reading
    or any move in @finished { move.reading == reading }
}

// Whether every move that `earlier` knew of is still pending, or else is listed as finished.
pub spec fn Backlog.has_lost_none_of(self, earlier: Backlog) -> Bool {
  (every _, relocation in earlier.waiting { @accounts_for(relocation.reading) })
    and (every move in earlier.finished { @finished.has(move) })
}

// Whether each reading has just as many moves, pending or finished, as it had in `earlier`.
pub spec fn Backlog.has_as_many_as(self, earlier: Backlog) -> Bool {
  every reading: Reading { @count_moves(reading) == earlier.count_moves(reading) }
}

spec fn Backlog.count_moves(self, reading: Reading) -> Int {
  pending_count = if @waiting.get(reading.block)?.reading == reading { 1 } else { 0 }
  pending_count + @finished.count(move => move.reading == reading)
}

// Whether each block's last move is the one that `earlier` knew of, or else the one it had pending.
pub spec fn Backlog.remembers_moves_of(self, earlier: Backlog) -> Bool {
  every block: Block {
    @moved_in.get(block) == earlier.moved_in.get(block)
      or (earlier.waiting.get(block) is some(moved)
        and @moved_in.get(block) == moved.reading.generation)
  }
}

// Whether every other block's relocation is just as it was, with its delay and its handler.
pub spec fn Backlog.only_changed(self, block: Block, earlier: Backlog) -> Bool {
  every other: Block {
    other == block or identical(@waiting.get(other), earlier.waiting.get(other))
  }
}

// Whether every move, pending, finished or remembered, is just as it was in `earlier`.
pub spec fn Backlog.has_same_moves_as(self, earlier: Backlog) -> Bool {
  identical(@waiting, earlier.waiting)
    and identical(@finished, earlier.finished)
    and identical(@moved_in, earlier.moved_in)
}

// Sets the time by which a relocation has to be due to be ready.
pub fn Backlog.begin_run(edit self, run_began: MonotonicTime) {
  claim @order.run_began == run_began and @order.turn == (old @order).turn
  claim @has_same_moves_as(old self)

  @order.begin_run(run_began)
}

// Whether any relocation is left of those that were due when the run began.
pub fn Backlog.has_ready(self) -> Bool {
  claim result == any _, relocation in @waiting { relocation.due <= @order.run_began }

  @next(is_busy: false) is not none
}

// Returns the side and the block that go next, or none if none may start.
pub fn Backlog.next(self, is_busy: Bool) -> (Side, Block)? {
  claim if result is some((side, block)) {
    @order.is_next(@waiting, block, is_busy) and side == side_of(@waiting[block])
  } else {
    every _, relocation in @waiting { not @order.may_start(relocation, is_busy) }
  }

  @order.next(is_busy)
}

pub fn Backlog.pass_turn(edit self, from: Side) { @order.pass_turn(from) }

pub fn Backlog.dequeue(edit self, block: Block) -> Ticket {
  proved require @waiting.has(block)

  relocation = @waiting.swap_remove(block) else panic("only a waiting block is dequeued")
  @order.remove(relocation)
  Ticket { relocation }
}

// Brings a block's relocation up to date with a later reading of the same data, and returns whether
// that made it urgent.
pub fn Backlog.update(edit self, reading: Reading) -> Bool {
  spec earlier = (old @waiting)[reading.block]

  proved require @waiting.has(reading.block)
  claim @waiting.get(reading.block) is some(next) and next.is_update_of(earlier, reading)
  claim result == (not earlier.is_urgent() and reading.urgent_level() is not none)

  pending = @waiting.get(reading.block) else panic("only a waiting block is updated")
  worst_count = max(pending.worst_count, reading.corrected_bits)
  urgent_level = pending.urgent_level else reading.urgent_level()
  is_escalated = urgent_level != pending.urgent_level
  if is_escalated or worst_count != pending.worst_count {
    Ticket { relocation } = @dequeue(reading.block)
    @enqueue(Relocation { ..relocation, worst_count, urgent_level })
  }

  is_escalated
}

pub fn Backlog.complete(edit self, take ticket: Ticket) {
  spec reading = old ticket.relocation.reading

  proved require not @waiting.has(reading.block)
  claim @moved_in.get(reading.block) == reading.generation
  claim every other: Block {
    other == reading.block or @moved_in.get(other) == (old @moved_in).get(other)
  }

  Ticket { relocation } = take ticket
  @moved_in[relocation.reading.block] = relocation.reading.generation
  @finished.push(relocation.as_move(:completed))
}

// Puts a relocation that has just failed back in the queue, to run after its next delay.
pub fn Backlog.requeue(edit self, take ticket: Ticket, take reason: Text, now: MonotonicTime) {
  spec failed = old ticket.relocation

  proved require failed.reading.corrected_bits > failed.reading.threshold
  proved require not @waiting.has(failed.reading.block)
  proved require @moved_in.get(failed.reading.block) != failed.reading.generation
  claim @waiting.get(failed.reading.block) is some(next)
    and next.is_retry_of(failed, old reason, now, @policy)

  Ticket { relocation } = take ticket
  previous = relocation.retry
  delay = @policy.next_delay(previous?.delay)
  failures = Size.of((previous?.failures else 0) + 1) else panic("no move fails 2^56 times")
  retry = Retry { failures, reason, delay }
  @enqueue(Relocation { ..relocation, retry, due: now + delay })
}

// Drops a relocation whose block was found in another generation.
pub fn Backlog.drop(edit self, take ticket: Ticket, found: Generation) {
  proved require found != ticket.relocation.reading.generation
  claim @finished == old @finished + [(old ticket).relocation.as_move(:dropped(found))]

  Ticket { relocation } = take ticket
  @finished.push(relocation.as_move(:dropped(found)))
}

// Drops a relocation whose data the controller has moved elsewhere.
pub fn Backlog.call_off(edit self, take ticket: Ticket, take note: Text) {
  claim @finished == old @finished + [(old ticket).relocation.as_move(:called_off(old note))]

  Ticket { relocation } = take ticket
  @finished.push(relocation.as_move(:called_off(note)))
}

// Records that the controller has moved a block's data, in place of what was known of that block.
pub fn Backlog.mark_moved(edit self, block: Block, generation: Generation) {
  proved require @waiting.get(block)?.reading.generation != generation

  @moved_in[block] = generation
}

pub fn Backlog.take_finished(edit self) -> List<Move> {
  claim result == old @finished and identical(@waiting, old @waiting)

  replace(edit @finished, [])
}

pub fn Backlog.pending(self) -> List<Move> {
  @order.slots(proof_only(@waiting)).map(((due, block)) => @waiting[block].as_move(:pending(due)))
}
