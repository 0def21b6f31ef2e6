// A pending move as the queue keeps it, with its handler.

import ./handlers { SealedHandler }
import ./moves { Move, Reading, Retry, Status }
import ./retry { RetryPolicy }

pub data Relocation {
  reading: Reading,
  worst_count: Size,
  urgent_level: Size?,
  retry: Retry? = none,
  due: MonotonicTime,
  handler: SealedHandler,
}

pub fn Relocation.is_urgent(self) -> Bool { @urgent_level is not none }

pub fn Relocation.as_move(self, take status: Status) -> Move {
  claim result.reading == @reading and result.retry == @retry and result.status == old status
  claim result.urgent_level == @urgent_level and result.risen_to != @reading.corrected_bits
  claim result.is_urgent() == @is_urgent()
  claim result.worst_count() == max(@worst_count, @reading.corrected_bits)

  risen_to = if @worst_count > @reading.corrected_bits { some(@worst_count) } else { none }
  Move { reading: @reading, retry: @retry, status, risen_to, urgent_level: @urgent_level }
}

// Whether this is what `earlier` becomes when its data is read again, and is still worrying.
pub spec fn Relocation.is_update_of(self, earlier: Relocation, reading: Reading) -> Bool {
  @reading == earlier.reading
    and identical(@handler, earlier.handler)
    and @retry == earlier.retry
    and @due == earlier.due
    and @worst_count == max(earlier.worst_count, reading.corrected_bits)
    and @urgent_level == (earlier.urgent_level else reading.urgent_level())
}

// Whether this is what `failed` becomes when it fails for `reason` at the time `now`.
pub spec fn Relocation.is_retry_of(
  self,
  failed: Relocation,
  reason: Str,
  now: MonotonicTime,
  policy: RetryPolicy,
) -> Bool {
  @reading == failed.reading
    and @worst_count == failed.worst_count
    and @urgent_level == failed.urgent_level
    and identical(@handler, failed.handler)
    and @retry is some(retry)
    and retry.reason == reason
    and retry.failures == (failed.retry?.failures else 0) + 1
    and retry.delay == policy.next_delay(failed.retry?.delay)
    and @due == now + retry.delay
}
