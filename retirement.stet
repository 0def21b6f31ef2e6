// Moves data off flash blocks whose corrected-bit counts have climbed, while the drive is idle.
// Urgent moves go first, and may also be let through on a busy drive, with a gap between them. Once
// they've failed, they take turns with the others. `Queue.run_while_idle` is in running.stet.

pub module

part running

must only panic explicitly

import tasks
import ./backlog { Backlog }
import ./gap { GapTimer }
import ./handlers { SealedHandler }
import ./moves
import ./order { is_ahead, side_of }
import ./relocation { Relocation }
import ./retry

pub type Block = moves.Block
pub type Generation = moves.Generation
pub type Reading = moves.Reading
pub type Notice = moves.Notice
pub type Move = moves.Move
pub type Status = moves.Status
pub type Retry = moves.Retry
pub type MoveFailed = handlers.MoveFailed
pub type Handler = handlers.Handler
pub type RetryPolicy = retry.RetryPolicy
pub type InvalidPolicy = retry.InvalidPolicy
pub type BusyGap = gap.BusyGap
pub type InvalidGap = gap.InvalidGap

// What the queue needs to know about the drive. The controller provides it.
pub port Drive {
  erase_generation(block: Block) -> Generation
  is_idle() -> Bool
}

// What a reading led to. Only `queued` keeps the handler that came with it.
pub type Verdict =
  | queued
  | healthy   // The count is at or below the threshold.
  | outdated  // The block has been erased since it was read.
  | already_pending
  | already_moved  // The data has been copied out, and the block hasn't been erased since.
  | escalated      // The data already had an ordinary move, which is now urgent.

// What a notice led to.
pub type NoticeVerdict = called_off | not_pending

// No move may be added, finished or forgotten, except by the functions that claim when it is.
claim never uses Backlog.new except [Queue.new]
claim never uses Backlog.enqueue except [Queue.report, attempt_or_drop]
claim never uses Backlog.dequeue except [Queue.report, Queue.report_moved, attempt_or_drop]
claim never uses Backlog.call_off except [Queue.report_moved]
claim never uses Backlog.mark_moved except [Queue.report_moved]
claim never uses Backlog.take_finished except [Queue.take_finished]

// It's unique because a copy would run each relocation a second time.
pub unique type Queue { backlog: Backlog, gap_timer: GapTimer }
  claim every pub method {
    @backlog.policy == (old @backlog).policy and @gap_timer.gap == (old @gap_timer).gap
  }

  // Only a run changes the start of the gap, or whose turn it is.
  claim every pub method except [run_while_idle] {
    @gap_timer == old @gap_timer and @backlog.order.turn == (old @backlog).order.turn
  }

  // Only a run or a notice changes the record of what has been moved.
  claim every pub method except [run_while_idle, report_moved] {
    identical(@backlog.moved_in, (old @backlog).moved_in)
  }

// Without a busy gap, nothing starts on a busy drive.
pub fn Queue.new(policy: RetryPolicy, busy_gap: BusyGap? = none) -> Queue {
  claim result.backlog.policy == policy and result.backlog.waiting.is_empty()
  claim result.backlog.finished.is_empty() and result.backlog.moved_in.is_empty()
  claim result.gap_timer.gap == busy_gap and result.gap_timer.since is none

  Queue { backlog: Backlog(policy), gap_timer: GapTimer(busy_gap) }
}

// Takes the result of a patrol read. If the block needs moving, `relocate` is kept for its move.
// A reading of a rewritten block also drops any move for its old data, whatever the answer is.
// Calling a handler needs `tasks`, so leaving that out of `uses` keeps one from starting here.
pub fn Queue.report(edit self, reading: Reading, take relocate: Handler) -> Verdict
    uses Clock, Drive {
  claim (result == :healthy) == (reading.corrected_bits <= reading.threshold)
  claim if result == :queued {
    @backlog.waiting.get(reading.block)?.reading == reading
      and @backlog.waiting.get(reading.block)?.retry is none
      and (old @backlog).waiting.get(reading.block)?.reading.generation != reading.generation
  } else if result is :already_pending | :escalated {
    (old @backlog).waiting.get(reading.block) is some(earlier)
      and @backlog.waiting.get(reading.block) is some(next)
      and next.is_update_of(earlier, reading)
      and (result == :escalated) == (next.is_urgent() and not earlier.is_urgent())
  }

  // The new move is due at once, and has the handler that came with the reading.
  claim if result == :queued {
    @backlog.waiting.get(reading.block) is some(added)
      and added.handler.holds(old relocate)
      and added.worst_count == reading.corrected_bits
      and added.urgent_level == reading.urgent_level()
      and last Clock.monotonic() returned now
      and added.due == now
  }

  // Only a reading of the data that's in the block now is queued, or changes a move.
  claim if result is :queued | :already_pending | :escalated {
    last Drive.erase_generation(block) returned found
      and block == reading.block
      and found == reading.generation
  }

  // No reading can cost a block its move, unless the drive says that the block was erased. Apart
  // from that drop, one that's turned away changes nothing.
  claim if (old @backlog).waiting.get(reading.block) is some(earlier)
      and earlier.reading.generation != reading.generation
      and last Drive.erase_generation(block) returned found
      and block == reading.block
      and found == reading.generation {
    @backlog.finished == (old @backlog).finished + [earlier.as_move(:dropped(found))]
      and (result == :queued or not @backlog.waiting.has(reading.block))
  } else if result is :healthy | :outdated | :already_moved {
    identical(self, old self)
  } else {
    @backlog.finished == (old @backlog).finished
  }

  // Whatever the answer, a move for other data only outlasts a reading that's itself out of date.
  claim if @backlog.waiting.get(reading.block) is some(kept) {
    kept.reading.generation == reading.generation
      or (last Drive.erase_generation(block) returned found
        and block == reading.block
        and found != reading.generation)
  }

  // A worrying reading is only turned away for a reason that's true.
  claim if result == :outdated {
    last Drive.erase_generation(block) returned found
      and block == reading.block
      and found != reading.generation
  }

  claim if result == :already_moved { @backlog.moved_in.get(reading.block) == reading.generation }
  claim if result is :already_pending | :escalated {
    @backlog.waiting.get(reading.block)?.reading.generation == reading.generation
  }

  claim @backlog.has_lost_none_of(old @backlog)
  claim @backlog.only_changed(reading.block, old @backlog)

  known = @drop_move_for_old_data(reading)

  // Then answer. Most readings are healthy, and end here without a call to the drive.
  if not reading.is_worrying() { return :healthy }
  generation = known.generation else Drive.erase_generation(reading.block)
  if generation != reading.generation { return :outdated }
  if @backlog.moved_in.get(reading.block) == generation { return :already_moved }
  if known.is_pending {
    return if @backlog.update(reading) { :escalated } else { :already_pending }
  }

  @backlog.enqueue(Relocation {
    reading,
    worst_count: reading.corrected_bits,
    urgent_level: reading.urgent_level(),
    due: Clock.monotonic(),
    handler: SealedHandler(relocate),
  })

  :queued
}

// What a reading's first step found out, so that its answer needn't search or ask again.
data Known {
  is_pending: Bool = false,        // Whether the data that was read has a move.
  generation: Generation? = none,  // The one that the block is in now, if the drive was asked.
}

// Drops the block's move if it's for other data, and the reading is of what the block holds now.
fn Queue.drop_move_for_old_data(edit self, reading: Reading) -> Known {
  claim result.is_pending
    == (@backlog.waiting.get(reading.block)?.reading.generation == reading.generation)
  claim @backlog.has_lost_none_of(old @backlog)
  claim @backlog.only_changed(reading.block, old @backlog)

  scheduled_in = @backlog.waiting.get(reading.block)?.reading.generation else return Known {}
  if scheduled_in == reading.generation { return Known { is_pending: true } }

  generation = Drive.erase_generation(reading.block)
  if generation == reading.generation {
    ticket = @backlog.dequeue(reading.block)
    @backlog.drop(ticket, generation)
  }

  Known { generation }
}

// Takes the controller's notice that it has moved a block's data, and drops any move for that data.
// Whether or not there was one, that data won't be queued again.
pub fn Queue.report_moved(edit self, notice: Notice) -> NoticeVerdict uses Drive {
  spec earlier = old @backlog

  claim (result == :called_off)
    == (earlier.waiting.get(notice.block)?.reading.generation == notice.generation)
  claim if result == :called_off {
    earlier.waiting.get(notice.block) is some(relocation)
      and @backlog.finished == earlier.finished + [relocation.as_move(:called_off(notice.note))]
      and not @backlog.waiting.has(notice.block)
  } else {
    identical(@backlog.waiting, earlier.waiting) and @backlog.finished == earlier.finished
  }

  // No notice can cost other data its move, even in the same block, or change that move.
  claim every block, relocation in earlier.waiting {
    (block == notice.block and relocation.reading.generation == notice.generation)
      or identical(@backlog.waiting.get(block), some(relocation))
  }

  // The notice is remembered if it's about the data that's in the block now, and only then.
  claim last Drive.erase_generation(block) returned found
    and block == notice.block
    and @backlog.moved_in.get(block)
      == if found == notice.generation { some(found) } else { earlier.moved_in.get(block) }

  claim every other: Block {
    other == notice.block or @backlog.moved_in.get(other) == earlier.moved_in.get(other)
  }

  claim @backlog.has_lost_none_of(earlier)
  claim @backlog.has_as_many_as(earlier)
  claim @backlog.only_changed(notice.block, earlier)

  is_pending = @backlog.waiting.get(notice.block)?.reading.generation == notice.generation
  if is_pending {
    ticket = @backlog.dequeue(notice.block)
    @backlog.call_off(ticket, notice.note)
  }

  // A block has one record, and a late notice mustn't replace the one for newer data. It needs
  // none itself, since any reading of erased data is outdated.
  if Drive.erase_generation(notice.block) == notice.generation {
    @backlog.mark_moved(notice.block, notice.generation)
  }

  if is_pending { :called_off } else { :not_pending }
}

// Returns when the next move may run, which may be in the past, or none if nothing is pending.
// It stays in the past while the drive is busy, so a loop that sleeps until then needs a minimum.
pub fn Queue.next_due(self) -> MonotonicTime? {
  // A caller that sleeps until then oversleeps no move, and doesn't wake for nothing.
  claim (result is none) == @backlog.waiting.is_empty()
  claim if result is some(due) {
    (every _, relocation in @backlog.waiting { due <= relocation.due })
      and any _, relocation in @backlog.waiting { due == relocation.due }
  }

  @backlog.order.next_due()
}

// Returns when the next move may start if the drive is busy, which may be in the past. It's none if
// the queue has no busy gap, or no urgent move.
pub fn Queue.next_busy_start(self) -> MonotonicTime? {
  claim (result is none)
    == (@gap_timer.gap is none
      or every _, relocation in @backlog.waiting { not relocation.is_urgent() })

  // It's the first time by which the gap has ended and an urgent move is due.
  claim every time: MonotonicTime {
    if result is some(start) and @gap_timer.gap is some(busy_gap) {
      (start <= time)
        == ((if @gap_timer.since is some(since) { since + busy_gap.length <= time })
          and any _, relocation in @backlog.waiting {
            relocation.is_urgent() and relocation.due <= time
          })
    }
  }

  gap_end = try @gap_timer.end()
  due = try @backlog.order.next_urgent_due()
  max(due, gap_end)
}

// Lists the moves that have yet to finish, due or not: the urgent ones that have never failed, then
// those that have, and then the ordinary ones.
pub fn Queue.pending(self) -> List<Move> {
  // Every pending move is listed, and no block is listed twice.
  claim every _, relocation in @backlog.waiting {
    any move in result { move.reading == relocation.reading }
  }

  claim every i in 0..result.size {
    every j in 0..i { result[i].reading.block != result[j].reading.block }
  }

  // Each is shown as it's stored, and they're in order.
  claim every move in result {
    @backlog.waiting.get(move.reading.block) is some(relocation)
      and move == relocation.as_move(:pending(relocation.due))
  }

  claim every i in 1..result.size {
    is_ahead(@backlog.waiting, result[i - 1].reading.block, result[i].reading.block)
  }

  @backlog.pending()
}

// Lists the moves that have failed at least once: the pending ones, and then those that finished.
pub fn Queue.retried(self) -> List<Move> {
  claim every move: Move {
    result.has(move)
      == (move.retry is not none and (@pending().has(move) or @backlog.finished.has(move)))
  }

  @pending().filter(has_failed) + @backlog.finished.filter(has_failed)
}

fn has_failed(move: Move) -> Bool { move.retry is not none }

// Lists the moves whose data was copied, in the order in which they finished.
pub fn Queue.completed(self) -> List<Move> {
  claim every move: Move {
    result.has(move) == (@backlog.finished.has(move) and move.status == :completed)
  }

  @backlog.finished.filter(move => move.status is :completed)
}

// Lists the moves that an erase or a notice dropped, in the order in which they were dropped.
pub fn Queue.dropped(self) -> List<Move> {
  // No finished move is missing from both this list and `completed`.
  claim every move: Move {
    result.has(move) == (@backlog.finished.has(move) and move.status != :completed)
  }

  // Nor is one listed more often than it was dropped.
  claim every move in result {
    result.count(other => other == move) == @backlog.finished.count(other => other == move)
  }

  @backlog.finished.filter(move => move.status is :dropped(_) | :called_off(_))
}

// Removes the completed and dropped moves from the lists, and returns them in the order in which
// they finished. The queue keeps them until this is called, so call it from time to time.
pub fn Queue.take_finished(edit self) -> List<Move> {
  claim result == (old @backlog).finished and @backlog.finished.is_empty()
  claim identical(@backlog.waiting, (old @backlog).waiting)

  @backlog.take_finished()
}
