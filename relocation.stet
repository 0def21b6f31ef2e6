// A pending move as the queue keeps it, with its handler.

import ./handlers { SealedHandler }
import ./moves { Move, Reading, Retry, Status }
import ./retry { RetryPolicy }
import ./urgent { Rank }

pub data Relocation {
  reading: Reading,
  worst_count: Size,
  urgent_level: Size?,
  retry: Retry? = none,
  due: MonotonicTime,
  handler: SealedHandler,
}

pub fn Relocation.is_urgent(self) -> Bool { @urgent_level is not none }

// The failure may have come before it became urgent.
pub fn Relocation.is_urgent_retry(self) -> Bool { @is_urgent() and @retry is not none }

pub fn Relocation.rank(self) -> Rank {
  // Retries go by when they're due alone, so that none can keep getting ahead of another.
  is_retry = @is_urgent_retry()
  negated_count = if is_retry { 0 } else { -@worst_count }
  Rank { is_retry, negated_count, due: @due, block: @reading.block }
}

// Whether this is listed before `other`. That's also the order in which they run, if both are
// urgent retries or neither is. It's the rule that `rank` has to agree with.
pub spec fn Relocation.goes_before(self, other: Relocation) -> Bool {
  is_new = @retry is none
  if @is_urgent() != other.is_urgent() { return @is_urgent() }
  if @is_urgent() and is_new != (other.retry is none) { return is_new }
  if @is_urgent() and is_new and @worst_count != other.worst_count {
    return @worst_count > other.worst_count
  }

  (@due, @reading.block) < (other.due, other.reading.block)
}

// Whether it may start in a run that began at `began`, once any busy gap has passed.
pub spec fn Relocation.may_start(self, began: MonotonicTime, is_busy: Bool) -> Bool {
  @due <= began and (@is_urgent() or not is_busy)
}

pub fn Relocation.as_move(self, take status: Status) -> Move {
  claim result.reading == @reading and result.retry == @retry and result.status == old status
  claim result.urgent_level == @urgent_level and result.risen_to != @reading.corrected_bits
  claim result.is_urgent() == @is_urgent()
  claim result.worst_count() == max(@worst_count, @reading.corrected_bits)

  risen_to = if @worst_count > @reading.corrected_bits { some(@worst_count) } else { none }
  Move { reading: @reading, retry: @retry, status, risen_to, urgent_level: @urgent_level }
}

// Whether this is what `earlier` becomes when its data is read again, and is still worrying.
pub spec fn Relocation.is_update_of(self, earlier: Relocation, reading: Reading) -> Bool {
  @reading == earlier.reading
    and identical(@handler, earlier.handler)
    and @retry == earlier.retry
    and @due == earlier.due
    and @worst_count == max(earlier.worst_count, reading.corrected_bits)
    and @urgent_level == (earlier.urgent_level else reading.urgent_level())
}

// Whether this is what `failed` becomes when it fails for `reason` at the time `now`.
pub spec fn Relocation.is_retry_of(
  self,
  failed: Relocation,
  reason: Str,
  now: MonotonicTime,
  policy: RetryPolicy,
) -> Bool {
  @reading == failed.reading
    and @worst_count == failed.worst_count
    and @urgent_level == failed.urgent_level
    and identical(@handler, failed.handler)
    and @retry is some(retry)
    and retry.reason == reason
    and retry.failures == (failed.retry?.failures else 0) + 1
    and retry.delay == policy.next_delay(failed.retry?.delay)
    and @due == now + retry.delay
}
