// How long a busy drive is left to the host between two urgent moves.

pub type BusyGap { pub readonly length: Duration }
  claim @length > 0s

pub type InvalidGap = gap_not_positive

InvalidGap is Shown {
  fn text(self) -> Text { "the busy gap has to be more than zero" }
}

pub fn BusyGap.new(length: Duration) -> BusyGap fails InvalidGap {
  claim succeeds == (length > 0s)
  claim if succeeds { result.length == length }

  if length <= 0s { fail :gap_not_positive }
  BusyGap { length }
}
