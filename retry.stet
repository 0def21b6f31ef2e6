// How long a failed move waits before it's tried again.

pub type RetryPolicy { pub readonly first_delay: Duration, pub readonly ceiling: Duration }
  claim 0s < @first_delay <= @ceiling

pub type InvalidPolicy = first_delay_not_positive | ceiling_below_first_delay

InvalidPolicy is Shown {
  fn text(self) -> Text {
    match self {
      :first_delay_not_positive => "the first retry delay has to be more than zero"
      :ceiling_below_first_delay => "the ceiling can't be below the first retry delay"
    }
  }
}

pub fn RetryPolicy.new(first_delay: Duration, ceiling: Duration) -> RetryPolicy
    fails InvalidPolicy {
  claim succeeds == (0s < first_delay <= ceiling)
  claim if succeeds {
    result.first_delay == first_delay and result.ceiling == ceiling
  }

  if first_delay <= 0s { fail :first_delay_not_positive }
  if ceiling < first_delay { fail :ceiling_below_first_delay }
  RetryPolicy { first_delay, ceiling }
}

// Returns the delay that follows `previous`, which is none after a move's first failure.
pub fn RetryPolicy.next_delay(self, previous: Duration?) -> Duration {
  claim if previous is none { result == @first_delay }
  claim if previous is some(delay) and delay >= @first_delay {
    result.micros() == min(2 * delay.micros(), @ceiling.micros())
  }

  // A failing block is neither hammered nor left waiting, and failing again never speeds it up.
  claim @first_delay <= result <= @ceiling
  claim if previous is some(delay) and delay <= @ceiling { result >= delay }

  last_delay = previous else return @first_delay
  (last_delay * 2).clamp(@first_delay, @ceiling)
}
