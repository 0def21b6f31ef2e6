// Compares the queue with a plain model, written from SPEC.md and NOTES.md, over generated steps.

import retirement {
  BusyGap, Drive, Move, Notice, NoticeVerdict, Queue, Reading, Retry, RetryPolicy, Status, Verdict,
}
import runs
import tasks
import ./fake_drive { FakeDrive, Flash, is_about, read_block, report, started_blocks, threshold }

with Drive, Flash = FakeDrive {}

// There are few blocks, so that steps often meet on the same one.
type FewBlocks = Int where 0 <= it <= 2
type NearThreshold = Int where threshold - 1 <= it <= threshold + 3
type FewGenerations = Int where -2 <= it <= 2
type Seconds = Int where 1 <= it <= 6
type Limit = Int where -1 <= it <= 3

type Load = idle | busy

type Step =
  | patrol(FewBlocks, NearThreshold)
  | patrol_with_level(FewBlocks, NearThreshold, NearThreshold)
  | patrol_then_erase(FewBlocks)
  | patrol_in(FewBlocks, NearThreshold, FewGenerations)
  | notice(FewBlocks, Text)
  | notice_in(FewBlocks, FewGenerations)
  | erase(FewBlocks)
  | wait(Seconds)
  | run_well(Load, Limit?)
  | run_failing(Load, Limit?, Text)
  | take_finished

// The delays of the test's policy. The last one repeats.
const delays = [1s, 2s, 4s, 5s]

data Waiting {
  reading: Reading,
  due: MonotonicTime,
  worst: Size,
  urgent_level: Size?,
  failures: Size = 0,
  reason: Text = "",
}

type Model {
  gap: Duration?,
  busy_ends: List<MonotonicTime> = [],
  waiting: List<Waiting> = [],
  attempts: List<Waiting> = [],  // Each move as it was when its handler started.
  finished: List<Move> = [],
  moved: List<Reading> = [],
  notices: List<Notice> = [],
}

fn Waiting.retry(self) -> Retry? {
  if @failures == 0 { return none }
  Retry { failures: @failures, reason: @reason, delay: delays[min(@failures, 4) - 1] }
}

fn Waiting.is_urgent_retry(self) -> Bool { @urgent_level is not none and @failures > 0 }

fn Waiting.shown_as(self, take status: Status) -> Move {
  risen_to = if @worst == @reading.corrected_bits { none } else { some(@worst) }
  Move { reading: @reading, retry: @retry(), status, risen_to, urgent_level: @urgent_level }
}

fn is_same_data(a: Reading, b: Reading) -> Bool {
  a.block == b.block and a.generation == b.generation
}

fn Model.report(edit self, reading: Reading) -> Verdict {
  is_current = reading.generation == Drive.erase_generation(reading.block)
  same_block = @waiting.find_where(other => other.reading.block == reading.block)
  if is_current and same_block is some(at) and not is_same_data(@waiting[at].reading, reading) {
    stale = @waiting.remove(at)
    @finished.push(stale.shown_as(:dropped(reading.generation)))
  }

  if reading.corrected_bits <= reading.threshold { return :healthy }
  if not is_current { return :outdated }
  if @moved.any(other => is_same_data(other, reading)) { return :already_moved }
  if @notices.any(notice => is_about(notice, reading)) { return :already_moved }

  is_critical = reading.critical_level is some(level) and reading.corrected_bits > level
  urgent_level = if is_critical { reading.critical_level } else { none }
  if edit @waiting.first_where(other => is_same_data(other.reading, reading)) is some(move) {
    move.worst = max(move.worst, reading.corrected_bits)
    if not is_critical or move.urgent_level is not none { return :already_pending }
    move.urgent_level = urgent_level
    return :escalated
  }

  @waiting.push(Waiting {
    reading,
    due: Clock.monotonic(),
    worst: reading.corrected_bits,
    urgent_level,
  })

  :queued
}

fn Model.report_moved(edit self, notice: Notice) -> NoticeVerdict {
  if notice.generation == Drive.erase_generation(notice.block) { @notices.push(notice) }
  at = @waiting.find_where(move => is_about(notice, move.reading)) else return :not_pending
  move = @waiting.remove(at)
  @finished.push(move.shown_as(:called_off(notice.note)))
  :called_off
}

fn Model.in_order(self) -> List<Waiting> {
  oldest_first = @waiting.sorted_by(move => (move.due, move.reading.block))
  never_failed = oldest_first.filter(move => move.urgent_level is not none and move.failures == 0)

  // The sort is stable, so ties stay oldest first.
  never_failed.sorted_by(move => -move.worst)
    + oldest_first.filter(move => move.is_urgent_retry())
    + oldest_first.filter(move => move.urgent_level is none)
}

fn Model.next_move(self, load: Load) -> Waiting? {
  now = Clock.monotonic()
  is_past_gap = @gap is some(gap) and @busy_ends.all(end => now - end >= gap)
  may_start = @in_order().filter(move => {
    move.due <= now and (load == :idle or (move.urgent_level is not none and is_past_gap))
  })

  retries = may_start.filter(move => move.is_urgent_retry())
  others = may_start.filter(move => not move.is_urgent_retry())
  is_after_retry = @attempts.last() is some(previous) and previous.is_urgent_retry()
  in_turn = if is_after_retry { others + retries } else { retries + others }
  in_turn.first()
}

// Every handler fails with `failure`, or succeeds if that's none. They take no time.
fn Model.run(edit self, load: Load, limit: Int?, failure: Str?) {
  now = Clock.monotonic()
  attempts_before = @attempts.size
  while @next_move(load) is some(move) {
    if limit is some(most) and @attempts.size - attempts_before >= most { return }
    reading = move.reading
    @waiting.retain(other => other != move)
    generation = Drive.erase_generation(reading.block)
    if generation != reading.generation {
      @finished.push(move.shown_as(:dropped(generation)))
      continue
    }

    @attempts.push(move)
    if load == :busy { @busy_ends.push(now) }
    if failure is some(reason) {
      due = now + delays[min(move.failures, 3)]
      @waiting.push(Waiting { ..move, due, failures: move.failures + 1, reason })
    } else {
      @moved.push(reading)
      @finished.push(move.shown_as(:completed))
    }
  }
}

fn Model.next_busy_start(self) -> MonotonicTime? {
  gap = try @gap
  due = try @waiting.filter(move => move.urgent_level is not none).map(move => move.due).min()
  (@busy_ends.map(end => end + gap) + [due]).max()
}

fn Model.pending(self) -> List<Move> { @in_order().map(move => move.shown_as(:pending(move.due))) }

test "the queue agrees with a plain model" (steps: List<Step>, gap_seconds: Seconds?) {
  runs.keeping(() => {
    gap = gap_seconds.map(seconds => seconds * 1s)
    var queue = Queue(RetryPolicy(1s, 5s), gap.map(length => BusyGap(length)))
    var model = Model { gap }
    for step in steps {
      match step {
        :patrol(block, bits) => {
          reading = read_block(block, bits)
          expect report(edit queue, reading) == model.report(reading)
        }
        :patrol_with_level(block, bits, level) => {
          reading = Reading { ..read_block(block, bits), critical_level: level }
          expect report(edit queue, reading) == model.report(reading)
        }
        :patrol_then_erase(block) => {
          reading = read_block(block)
          Flash.erase(block)
          expect report(edit queue, reading) == model.report(reading)
        }
        :patrol_in(block, bits, generation) => {
          reading = Reading { ..read_block(block, bits), generation }
          expect report(edit queue, reading) == model.report(reading)
        }
        :notice(block, note) => {
          notice = Notice { block, generation: Drive.erase_generation(block), note }
          expect queue.report_moved(notice) == model.report_moved(notice)
        }
        :notice_in(block, generation) => {
          notice = Notice { block, generation, note: "wear leveling" }
          expect queue.report_moved(notice) == model.report_moved(notice)
        }
        :erase(block) => Flash.erase(block)
        :wait(seconds) => _ = tasks.sleep(seconds * 1s)
        :run_well(load, limit) => {
          Flash.set_idle(load == :idle)
          Flash.set_failing(false)
          queue.run_while_idle(limit)
          model.run(load, limit, none)
        }
        :run_failing(load, limit, reason) => {
          Flash.set_idle(load == :idle)
          Flash.set_failing(true)
          Flash.set_reason(reason)
          queue.run_while_idle(limit)
          model.run(load, limit, reason)
        }
        :take_finished => expect queue.take_finished() == replace(edit model.finished, [])
      }

      pending = model.pending()
      expect queue.pending() == pending
      expect queue.next_due() == model.waiting.map(move => move.due).min()
      expect queue.next_busy_start() == model.next_busy_start()
      expect queue.retried() == (pending + model.finished).filter(move => move.retry is not none)
      expect queue.completed() == model.finished.filter(move => move.status == :completed)
      expect queue.dropped() == model.finished.filter(move => move.status != :completed)
      expect Flash.copied == model.moved.map(reading => reading.block)
      expect started_blocks() == model.attempts.map(move => move.reading.block)
    }
  })
}
