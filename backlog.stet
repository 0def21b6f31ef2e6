// The queue's state, and the only code that can change it. It doesn't touch the drive or the clock.

import sorted
import ./moves { Block, Generation, Move, Reading, Retry }
import ./relocation { Relocation }
import ./retry { RetryPolicy }
import ./urgent { Rank, UrgentTurns }

// A relocation that has left the queue. The only way to be rid of it is to hand it back to the
// backlog with its outcome, so no code path can lose one.
pub unique type Ticket { pub readonly relocation: Relocation } must finish

pub type Backlog {
  pub readonly policy: RetryPolicy,
  pub readonly waiting: Map<Block, Relocation> = Map(),
  ordinary: sorted.SortedMap<(MonotonicTime, Block), ()> = sorted.SortedMap.new(),
  pub readonly urgent: UrgentTurns = UrgentTurns(),
  pub readonly finished: List<Move> = [],
  pub readonly moved_in: Map<Block, Generation> = Map(),  // Of each block's last data to be moved.
}
  // A relocation is filed under its own block, so no block has two.
  claim every block, relocation in @waiting { relocation.reading.block == block }

  // A healthy block is never queued.
  claim every _, relocation in @waiting {
    relocation.reading.corrected_bits > relocation.reading.threshold
  }

  // Data that has been moved isn't waiting to be moved again.
  claim every block, relocation in @waiting {
    @moved_in.get(block) != relocation.reading.generation
  }

  // A finished move was either completed or dropped, so one of those two lists has it.
  claim every move in @finished { move.status is not :pending(_) }

  // Every delay is within the policy's limits.
  claim every _, relocation in @waiting {
    if relocation.retry is some(retry) { @policy.first_delay <= retry.delay <= @policy.ceiling }
  }

  // Each relocation has exactly one turn, among those of its own kind.
  claim @ordinary.is_valid()
  claim every block, relocation in @waiting {
    if relocation.is_urgent() {
      @urgent.has(relocation.rank())
    } else {
      @ordinary.has((relocation.due, block))
    }
  }

  claim every turn in @ordinary.entries() {
    @waiting.get(turn.key.1) is some(relocation)
      and not relocation.is_urgent()
      and relocation.due == turn.key.0
  }

  claim every rank: Rank {
    if @urgent.has(rank) {
      @waiting.get(rank.block) is some(relocation)
        and relocation.is_urgent()
        and relocation.rank() == rank
    }
  }

  claim every pub method { @policy == old @policy }
  claim every pub method except [complete, mark_moved] { identical(@moved_in, old @moved_in) }

pub fn Backlog.new(policy: RetryPolicy) -> Backlog { Backlog { policy } }

pub fn Backlog.enqueue(edit self, take relocation: Relocation) {
  proved require relocation.reading.corrected_bits > relocation.reading.threshold
  proved require not @waiting.has(relocation.reading.block)
  proved require @moved_in.get(relocation.reading.block) != relocation.reading.generation
  proved require if relocation.retry is some(retry) {
    @policy.first_delay <= retry.delay <= @policy.ceiling
  }

  block = relocation.reading.block
  if relocation.is_urgent() {
    @urgent.add(relocation.rank())
  } else {
    _ = @ordinary.put((relocation.due, block), ())
  }

  @waiting[block] = relocation
}

// Whether the move for this reading is still pending, or else is listed as finished.
pub spec fn Backlog.accounts_for(self, reading: Reading) -> Bool {
  @waiting.get(reading.block)?.reading == reading
    or any move in @finished { move.reading == reading }
}

// Whether every move that `earlier` knew of is still pending, or else is listed as finished.
pub spec fn Backlog.has_lost_none_of(self, earlier: Backlog) -> Bool {
  (every _, relocation in earlier.waiting { @accounts_for(relocation.reading) })
    and (every move in earlier.finished { @finished.has(move) })
}

// Whether each reading has just as many moves, pending or finished, as it had in `earlier`.
pub spec fn Backlog.has_as_many_as(self, earlier: Backlog) -> Bool {
  every reading: Reading { @count_moves(reading) == earlier.count_moves(reading) }
}

spec fn Backlog.count_moves(self, reading: Reading) -> Int {
  pending_count = if @waiting.get(reading.block)?.reading == reading { 1 } else { 0 }
  pending_count + @finished.count(move => move.reading == reading)
}

// Whether each block's last move is the one that `earlier` knew of, or else the one it had pending.
pub spec fn Backlog.remembers_moves_of(self, earlier: Backlog) -> Bool {
  every block: Block {
    @moved_in.get(block) == earlier.moved_in.get(block)
      or (earlier.waiting.get(block) is some(moved)
        and @moved_in.get(block) == moved.reading.generation)
  }
}

// Whether every other block's relocation is just as it was, with its delay and its handler.
pub spec fn Backlog.only_changed(self, block: Block, earlier: Backlog) -> Bool {
  every other: Block {
    other == block or identical(@waiting.get(other), earlier.waiting.get(other))
  }
}

// Whether `block` may start, is the first of its side that may, and doesn't take the other's turn.
pub spec fn Backlog.is_next(
  self,
  block: Block,
  began: MonotonicTime,
  is_busy: Bool,
  is_after_retry: Bool,
) -> Bool {
  @waiting.get(block) is some(next)
    and next.may_start(began, is_busy)
    and every other, relocation in @waiting {
      if other != block and relocation.may_start(began, is_busy) {
        if next.is_urgent_retry() == relocation.is_urgent_retry() {
          next.goes_before(relocation)
        } else {
          next.is_urgent_retry() != is_after_retry
        }
      }
    }
}

// Sets the time by which a relocation has to be due to get a turn.
pub fn Backlog.begin_run(edit self, now: MonotonicTime) {
  claim @urgent.now == now
  claim identical(@waiting, old @waiting) and identical(@finished, old @finished)

  @urgent.set_time(now)
}

// Whether any relocation is left of those that were due when the run began.
pub fn Backlog.has_due(self) -> Bool {
  claim result == any _, relocation in @waiting { relocation.due <= @urgent.now }

  @next_due() is some(due) and due <= @urgent.now
}

// Returns the block whose relocation runs next, of those that were due when the run began. Urgent
// retries take turns with all the others, and a side with nothing that may start gives up its turn.
pub fn Backlog.next_turn(self, is_busy: Bool, is_after_retry: Bool) -> Block? {
  claim if result is some(block) {
    @is_next(block, @urgent.now, is_busy, is_after_retry)
  } else {
    every _, relocation in @waiting { not relocation.may_start(@urgent.now, is_busy) }
  }

  retry = @urgent.first_ready(is_retry: true)?.block
  other = @first_other(is_busy)
  if is_after_retry { other else retry } else { retry else other }
}

// Returns the first block that may start, leaving out the urgent retries.
fn Backlog.first_other(self, is_busy: Bool) -> Block? {
  if @urgent.first_ready(is_retry: false) is some(rank) { return rank.block }
  if is_busy { return none }
  (due, block) = try @ordinary.first()?.key
  if due <= @urgent.now { block } else { none }
}

// Returns the earliest time at which a relocation of either kind is due.
pub fn Backlog.next_due(self) -> MonotonicTime? {
  urgent_due = @urgent.soonest()?.due
  (ordinary_due, _) = @ordinary.first()?.key else return urgent_due
  min(urgent_due else ordinary_due, ordinary_due)
}

pub fn Backlog.dequeue(edit self, block: Block) -> Ticket {
  proved require @waiting.has(block)

  relocation = @waiting.swap_remove(block) else panic("only a waiting block is dequeued")
  if relocation.is_urgent() {
    @urgent.remove(relocation.rank())
  } else {
    _ = @ordinary.remove((relocation.due, block))
  }

  Ticket { relocation }
}

// Brings a block's relocation up to date with a later reading of the same data, and returns whether
// that made it urgent.
pub fn Backlog.update(edit self, reading: Reading) -> Bool {
  spec earlier = (old @waiting)[reading.block]

  proved require @waiting.has(reading.block)
  claim @waiting.get(reading.block) is some(next) and next.is_update_of(earlier, reading)
  claim result == (not earlier.is_urgent() and reading.urgent_level() is not none)

  pending = @waiting.get(reading.block) else panic("only a waiting block is updated")
  worst_count = max(pending.worst_count, reading.corrected_bits)
  urgent_level = pending.urgent_level else reading.urgent_level()
  is_escalated = urgent_level != pending.urgent_level
  if is_escalated or worst_count != pending.worst_count {
    Ticket { relocation } = @dequeue(reading.block)
    @enqueue(Relocation { ..relocation, worst_count, urgent_level })
  }

  is_escalated
}

pub fn Backlog.complete(edit self, take ticket: Ticket) {
  spec reading = old ticket.relocation.reading

  proved require not @waiting.has(reading.block)
  claim @moved_in.get(reading.block) == reading.generation
  claim every other: Block {
    other == reading.block or @moved_in.get(other) == (old @moved_in).get(other)
  }

  Ticket { relocation } = take ticket
  @moved_in[relocation.reading.block] = relocation.reading.generation
  @finished.push(relocation.as_move(:completed))
}

// Puts a relocation that has just failed back in the queue, to run after its next delay.
pub fn Backlog.requeue(edit self, take ticket: Ticket, take reason: Text, now: MonotonicTime) {
  spec failed = old ticket.relocation

  proved require failed.reading.corrected_bits > failed.reading.threshold
  proved require not @waiting.has(failed.reading.block)
  proved require @moved_in.get(failed.reading.block) != failed.reading.generation
  claim @waiting.get(failed.reading.block) is some(next)
    and next.is_retry_of(failed, old reason, now, @policy)

  Ticket { relocation } = take ticket
  previous = relocation.retry
  delay = @policy.next_delay(previous?.delay)
  failures = Size.of((previous?.failures else 0) + 1) else panic("no move fails 2^56 times")
  retry = Retry { failures, reason, delay }
  @enqueue(Relocation { ..relocation, retry, due: now + delay })
}

// Drops a relocation whose block was found in another generation.
pub fn Backlog.drop(edit self, take ticket: Ticket, found: Generation) {
  proved require found != ticket.relocation.reading.generation
  claim @finished == old @finished + [(old ticket).relocation.as_move(:dropped(found))]

  Ticket { relocation } = take ticket
  @finished.push(relocation.as_move(:dropped(found)))
}

// Drops a relocation whose data the controller has moved elsewhere.
pub fn Backlog.call_off(edit self, take ticket: Ticket, take note: Text) {
  claim @finished == old @finished + [(old ticket).relocation.as_move(:called_off(old note))]

  Ticket { relocation } = take ticket
  @finished.push(relocation.as_move(:called_off(note)))
}

// Records that the controller has moved a block's data, in place of what was known of that block.
pub fn Backlog.mark_moved(edit self, block: Block, generation: Generation) {
  proved require @waiting.get(block)?.reading.generation != generation

  @moved_in[block] = generation
}

pub fn Backlog.take_finished(edit self) -> List<Move> {
  claim result == old @finished and identical(@waiting, old @waiting)

  replace(edit @finished, [])
}

// Lists the urgent moves that have never failed, the urgent retries, and then the ordinary moves.
pub fn Backlog.pending(self) -> List<Move> {
  @turns().map(((due, block)) => @waiting[block].as_move(:pending(due)))
}

fn Backlog.turns(self) -> List<(MonotonicTime, Block)> {
  claim every turn in result { @waiting.get(turn.1)?.due == turn.0 }
  claim every block, relocation in @waiting { result.has((relocation.due, block)) }
  claim every i in 0..result.size {
    every j in 0..i { @is_ahead(result[j].1, result[i].1) }
  }

  urgent_turns = @urgent.ranks().map(rank => (rank.due, rank.block))
  ordinary_turns = @ordinary.keys()
  prove every turn in ordinary_turns { @waiting.get(turn.1)?.is_urgent() == false }
  prove every i in 0..urgent_turns.size {
    every j in 0..i { @is_ahead(urgent_turns[j].1, urgent_turns[i].1) }
  }

  prove every i in 0..ordinary_turns.size {
    every j in 0..i { @is_ahead(ordinary_turns[j].1, ordinary_turns[i].1) }
  }

  urgent_turns + ordinary_turns
}

// Whether both blocks are waiting, and the relocation of `block` goes before that of `other`.
pub spec fn Backlog.is_ahead(self, block: Block, other: Block) -> Bool {
  @waiting.get(block) is some(sooner)
    and @waiting.get(other) is some(following)
    and sooner.goes_before(following)
}
