// How long a busy drive is left to the host between two urgent moves, and whether that has passed.

pub type BusyGap { pub readonly length: Duration }
  claim @length > 0s

pub type InvalidGap = gap_not_positive

InvalidGap is Shown {
  fn text(self) -> Text { "the busy gap has to be more than zero" }
}

pub fn BusyGap.new(length: Duration) -> BusyGap fails InvalidGap {
  claim succeeds == (length > 0s)
  claim if succeeds { result.length == length }

  if length <= 0s { fail :gap_not_positive }
  BusyGap { length }
}

// Times a queue's gap. If the queue has none, the timer never lets a move start on a busy drive.
pub type GapTimer {
  pub readonly gap: BusyGap?,
  pub readonly since: MonotonicTime? = none,  // The end of the last attempt on a busy drive.
}

pub fn GapTimer.new(gap: BusyGap?) -> GapTimer { GapTimer { gap } }

// Starts the gap again, from the end of an attempt that began on a busy drive.
pub fn GapTimer.restart(edit self, ended: MonotonicTime) { @since = ended }

// Whether there's a gap, and all of it has passed. It's the rule that `has_passed` has to follow.
pub spec fn GapTimer.is_past_gap(self, now: MonotonicTime) -> Bool {
  @gap is some(gap) and if @since is some(since) { now - since >= gap.length }
}

pub fn GapTimer.has_passed(self, now: MonotonicTime) -> Bool {
  gap = @gap else return false
  since = @since else return true
  now - since >= gap.length
}

// Returns the time from which the gap holds up no move, or none if there's no gap.
pub fn GapTimer.end(self) -> MonotonicTime? {
  gap = try @gap
  since = @since else return MonotonicTime.distant_past()
  since + gap.length
}
