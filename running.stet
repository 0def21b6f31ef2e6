// A run, from the outside in. Each function answers for one idea, and has the claims about it:
// - `run_while_idle` has the limit, and what holds of a whole run.
// - `step` lets other tasks in, and keeps to the drive's load and the busy gap.
// - `run_next` has the order and the turn.
// - `attempt_or_drop` has the check for an erase, and what becomes of a move.

part of retirement

// Each of those is only reached through the one above it, so no move can start without its claims.
claim never uses Queue.step except [Queue.run_while_idle]
claim never uses run_next except [Queue.step]
claim never uses attempt_or_drop except [run_next]
claim never uses run_handler except [attempt_or_drop]
claim never uses SealedHandler.run except [run_handler]

// What came of one step. An attempt is a start of a move's handler, so a drop isn't one.
type Outcome =
  | stopped  // No move may start, so the run is over.
  | dropped
  | completed
  | failed(MonotonicTime)  // The attempt ended at this time.

fn Outcome.is_attempt(self) -> Bool { self is :completed | :failed(_) }

// Runs the moves that are due. Urgent ones that have failed take turns with the others, of which
// urgent ones go first. Before each, it lets other tasks run, and then stops if the caller's task
// is canceled or past its deadline. It also stops if the drive is busy, unless an urgent move is
// due and the busy gap has passed. It never waits for the gap.
//
// With a limit, it returns as soon as that many handlers have ended. Use that to keep a run short,
// since a deadline also cuts short the waits of the handler that's running.
pub fn Queue.run_while_idle(edit self, limit: Int? = none) uses Clock, Drive, tasks {
  // It never starts more handlers than its limit, and doesn't linger once that many have ended.
  claim if limit is some(most) { run_handler.calls.size <= max(most, 0) }
  claim before let_others_run() {
    if limit is some(most) { run_handler.calls.size < most }
  }

  claim if limit is some(most) and most <= 0 { identical(self, old self) }

  // Its only waits are the handlers' own, and the one that begins each step.
  claim never uses tasks except [SealedHandler.run, let_others_run, tasks.is_canceled, Drive]

  // It begins once, at a reading of the clock. After that, nothing but a step changes the queue.
  claim Backlog.begin_run.calls.size <= 1
  claim before Backlog.begin_run(given, run_began) {
    identical(given, old @backlog) and last Clock.monotonic() returned now and now == run_began
  }

  claim before Queue.step(queue) { queue.is_as_last_left(old self) }
  claim (Backlog.begin_run never called and identical(self, old self)) or @is_as_last_left(old self)

  // A move only starts once it's due, and while it's pending, so one that was called off can't.
  claim before run_handler(relocation) {
    any Clock.monotonic() returned now { relocation.due <= now }
  }

  claim before run_handler(relocation) {
    (old @backlog).waiting.get(relocation.reading.block)?.reading == relocation.reading
  }

  // No data is copied twice, whether it was moved in this run or in an earlier one.
  claim before run_handler(relocation) {
    (old @backlog).moved_in.get(relocation.reading.block) != relocation.reading.generation
      and every run_handler(moved) returned _ { moved.reading.block != relocation.reading.block }
  }

  claim @backlog.remembers_moves_of(old @backlog) and has_recorded_each_success(@backlog)

  // No move is lost or listed twice.
  claim @backlog.has_lost_none_of(old @backlog)
  claim @backlog.has_as_many_as(old @backlog)

  // Unless it's canceled or at its limit, it only leaves a move that was due if the drive is busy.
  // Even then, it only leaves an urgent one if there's no gap, or the gap hasn't passed.
  claim (tasks.Tasks.canceled returned true)
    or (limit is some(most) and run_handler.calls.size >= most)
    or any Clock.monotonic() returned run_began { @is_held_up(run_began) }

  var attempts = 0
  if is_at_limit(limit, attempts) { return }

  // A retry falls due after this time, so a failing move can't keep the call from returning.
  run_began = Clock.monotonic()
  @backlog.begin_run(run_began)
  while not is_at_limit(limit, attempts) and @backlog.has_ready() {
    invariant attempts == run_handler.calls.size and if limit is some(most) { attempts <= most }
    invariant @backlog.order.run_began == run_began and @is_as_last_left(old self)
    invariant @backlog.has_lost_none_of(old @backlog)
    invariant @backlog.has_as_many_as(old @backlog)
    invariant @backlog.remembers_moves_of(old @backlog) and has_recorded_each_success(@backlog)
    invariant every block, relocation in @backlog.waiting {
      (old @backlog).waiting.get(block)?.reading == relocation.reading
        and @backlog.moved_in.get(block) == (old @backlog).moved_in.get(block)
    }

    outcome = @step()
    if outcome is :stopped { return }
    if outcome.is_attempt() { attempts += 1 }
  }
}

// A run with a limit of zero or less is at it from the start, and one with none never gets there.
fn is_at_limit(limit: Int?, attempts: Int) -> Bool { limit is some(most) and attempts >= most }

// Whether the queue is just as the last step left it, or else as the beginning of the run did.
spec fn Queue.is_as_last_left(self, earlier: Queue) -> Bool {
  (last Queue.step(queue) returned _ and identical(self, queue))
    or (Queue.step never called
      and last Backlog.begin_run(left, _) returned _
      and identical(@backlog, left)
      and @gap_timer == earlier.gap_timer)
}

// Whether the data of each handler that succeeded is remembered as moved, and has no move left.
spec fn has_recorded_each_success(backlog: Backlog) -> Bool {
  every run_handler(moved) returned _ {
    backlog.moved_in.get(moved.reading.block) == moved.reading.generation
      and not backlog.waiting.has(moved.reading.block)
  }
}

// Whether a busy drive holds up every move that's left of those that were due at `run_began`.
spec fn Queue.is_held_up(self, run_began: MonotonicTime) -> Bool {
  every _, relocation in @backlog.waiting {
    relocation.due > run_began
      or (last Drive.is_idle() returned false
        and last Clock.monotonic() returned now
        and not (relocation.is_urgent() and @gap_timer.is_past_gap(now)))
  }
}

// Lets other tasks run, and then sees to one move, if the drive is idle or the gap allows it.
fn Queue.step(edit self) -> Outcome {
  // It always gives up the core, so the host and a cancel can get in before any move. It only asks
  // about them after that wait, so no task on this core can make the answers stale.
  claim before run_next(_, _) { let_others_run called and tasks.Tasks.sleep called }
  claim before run_handler(_) {
    after let_others_run() returned _ {
      tasks.Tasks.canceled returned false and Drive.is_idle called and Drive.erase_generation called
    }
  }

  // Only an urgent move starts on a busy drive, and only once the gap has passed.
  claim before run_handler(relocation) {
    last Drive.is_idle() returned true
      or (relocation.is_urgent() and (old @gap_timer).gap is not none)
  }

  claim before run_next(_, is_busy) {
    last Drive.is_idle() returned is_idle
      and is_busy != is_idle
      and if is_busy {
        last Clock.monotonic() returned now and (old @gap_timer).is_past_gap(now)
      }
  }

  // The gap counts from the end of a handler that began on a busy drive, and nothing else moves it.
  claim run_next(is_busy: true) never called or after run_handler(_) returned _ { @is_gap_new() }
  claim run_next(is_busy: true) never called or after run_handler(_) failed _ { @is_gap_new() }
  claim (run_next(is_busy: true) called and run_handler called) or @gap_timer == old @gap_timer

  // It leaves the backlog to a single call of `run_next`.
  claim before run_next(given, _) { identical(given, old @backlog) and run_next never called }
  claim (run_next never called and identical(@backlog, old @backlog))
    or (last run_next(left, _) returned _ and identical(@backlog, left))
  claim @backlog.has_lost_none_of(old @backlog) and @backlog.has_as_many_as(old @backlog)

  let_others_run()
  if tasks.is_canceled() { return :stopped }
  if Drive.is_idle() { return run_next(edit @backlog, is_busy: false) }
  if not @gap_timer.has_passed(Clock.monotonic()) { return :stopped }

  outcome = run_next(edit @backlog, is_busy: true)
  match outcome {
    :completed => @gap_timer.restart(Clock.monotonic())
    :failed(ended) => @gap_timer.restart(ended)
    :stopped | :dropped => {}
  }

  outcome
}

spec fn Queue.is_gap_new(self) -> Bool {
  last Clock.monotonic() returned now and @gap_timer.since == now
}

// Tasks only switch at a wait, and a handler may have none. Without this, the host's task couldn't
// make the drive busy, and no cancel could arrive, until the queue was empty.
fn let_others_run() { _ = tasks.sleep(0s) }

// Sees to the move that's next, and then gives the other side the turn, unless it was dropped.
fn run_next(edit backlog: Backlog, is_busy: Bool) -> Outcome {
  spec earlier = old backlog

  // No move jumps the queue.
  claim before attempt_or_drop(given, block) {
    identical(given, earlier)
      and attempt_or_drop never called
      and earlier.order.is_next(earlier.waiting, block, is_busy)
  }

  // Whatever the order is, an urgent move that was due when the run began never waits behind an
  // ordinary one, unless it has failed and the turn is the other side's.
  claim before attempt_or_drop(_, block) {
    every _, other in earlier.waiting {
      if other.is_urgent() and other.due <= earlier.order.run_began {
        earlier.waiting[block].is_urgent()
          or (other.retry is not none and earlier.order.turn == :others)
      }
    }
  }

  // Nor does either side go twice in a row while the other has a move that may start.
  claim before attempt_or_drop(_, block) {
    every _, other in earlier.waiting {
      if earlier.order.may_start(other, is_busy) and side_of(other) == earlier.order.turn {
        side_of(earlier.waiting[block]) == earlier.order.turn
      }
    }
  }

  // An attempt counts as what its move was when it started, and a drop doesn't count.
  claim result.is_attempt() == (run_handler called)
  claim if result.is_attempt() {
    last attempt_or_drop(_, block) returned _
      and earlier.waiting.get(block) is some(tried)
      and (backlog.order.turn == :others) == (tried.is_urgent() and tried.retry is not none)
  } else {
    backlog.order.turn == earlier.order.turn
  }

  // Only its own attempt changes a move, so nothing else can reset a delay or swap a handler.
  claim (attempt_or_drop never called and identical(backlog, earlier))
    or (last attempt_or_drop(left, _) returned _ and backlog.has_same_moves_as(left))
  claim backlog.has_lost_none_of(earlier) and backlog.has_as_many_as(earlier)
  claim backlog.order.run_began == earlier.order.run_began

  (side, block) = backlog.next(is_busy) else return :stopped
  outcome = attempt_or_drop(edit backlog, block)
  if outcome.is_attempt() { backlog.pass_turn(side) }
  outcome
}

// Starts a block's move and records how it ended, or drops it if the block has been erased.
fn attempt_or_drop(edit backlog: Backlog, block: Block) -> Outcome {
  spec earlier = old backlog
  spec tried = earlier.waiting[block]

  proved require backlog.waiting.has(block)

  // A move only starts in its own generation.
  claim before run_handler(relocation) {
    last Drive.erase_generation(asked) returned found
      and asked == relocation.reading.block
      and found == relocation.reading.generation
  }

  // It only starts the relocation that was stored for this block, and at most once.
  claim before run_handler(relocation) { identical(relocation, tried) }
  claim run_handler.calls.size == if result.is_attempt() { 1 } else { 0 }

  // A move is only called completed if its handler succeeded, and is only dropped for an erase.
  claim before Backlog.complete(_, _) { run_handler returned _ }
  claim before Backlog.drop(_, _, found) { last Drive.erase_generation(block) returned found }

  // The outcome and the lists say just what happened.
  claim if run_handler returned _ {
    result is :completed
      and backlog.finished == earlier.finished + [tried.as_move(:completed)]
      and backlog.moved_in.get(block) == tried.reading.generation
      and not backlog.waiting.has(block)
  } else if run_handler failed _ {
    result is :failed(_)
      and backlog.finished == earlier.finished
      and identical(backlog.moved_in, earlier.moved_in)
  } else {
    result is :dropped
      and last Drive.erase_generation(block) returned found
      and found != tried.reading.generation
      and backlog.finished == earlier.finished + [tried.as_move(:dropped(found))]
      and identical(backlog.moved_in, earlier.moved_in)
      and not backlog.waiting.has(block)
  }

  claim every run_handler(moved) returned _ {
    moved.reading.block == block
      and backlog.moved_in.get(block) == moved.reading.generation
      and not backlog.waiting.has(block)
  }

  // A failed move waits for its next delay, and shows the reason that its handler just gave.
  claim after run_handler(_) failed failure {
    backlog.waiting.get(block) is some(next)
      and last Clock.monotonic() returned now
      and result == :failed(now)
      and next.is_retry_of(tried, failure.reason, now, backlog.policy)
  }

  // It changes nothing else.
  claim if backlog.waiting.get(block) is some(next) {
    next.reading == tried.reading and identical(backlog.moved_in, earlier.moved_in)
  }

  claim every other: Block {
    other == block or backlog.moved_in.get(other) == earlier.moved_in.get(other)
  }

  claim backlog.order.run_began == earlier.order.run_began
  claim backlog.order.turn == earlier.order.turn
  claim backlog.only_changed(block, earlier)
  claim backlog.has_lost_none_of(earlier)
  claim backlog.has_as_many_as(earlier)

  ticket = backlog.dequeue(block)

  // Nothing may wait between this check and the handler, or another task could erase the block.
  found = Drive.erase_generation(block)
  if found != ticket.relocation.reading.generation {
    backlog.drop(ticket, found)
    return :dropped
  }

  run_handler(ticket.relocation) catch failure {
    // The delay counts from now, so that a slow failure doesn't use it up.
    ended = Clock.monotonic()
    backlog.requeue(ticket, failure.reason, ended)
    return :failed(ended)
  }

  backlog.complete(ticket)
  :completed
}

fn run_handler(relocation: Relocation) {
  claim before SealedHandler.run(handler) { identical(handler, relocation.handler) }
  claim SealedHandler.run.calls.size == 1

  // Its outcome is the handler's own.
  claim if succeeds { SealedHandler.run returned _ }
  claim if fails MoveFailed { reason } {
    any SealedHandler.run(_) failed failure { failure.reason == reason }
  }

  relocation.handler.run()
}
