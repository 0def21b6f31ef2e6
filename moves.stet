// What a patrol read found, and what became of the move that it led to.

import printf

pub type Block = Int

// Changes each time its block is erased, and never returns to an earlier value.
pub type Generation = Int

// The result of one patrol read. Blocks wear differently, so each reading has its own threshold.
pub data Reading {
  block: Block,
  generation: Generation,
  corrected_bits: Size,
  threshold: Size,
  critical_level: Size? = none,  // A count above both this and the threshold makes a move urgent.
}

pub fn Reading.is_worrying(self) -> Bool { @corrected_bits > @threshold }

// Returns the critical level if the reading is critical, and otherwise none.
pub fn Reading.urgent_level(self) -> Size? {
  claim (result is not none)
    == (@critical_level is some(level) and @corrected_bits > max(level, @threshold))
  claim result is none or result == @critical_level

  level = try @critical_level
  if @is_worrying() and @corrected_bits > level { level } else { none }
}

// The controller's word that it has moved a block's data elsewhere by itself.
pub data Notice {
  block: Block,
  generation: Generation,  // The one that the data was in, even if the block was erased since.
  note: Text,              // What moved it, such as "garbage collection". Operators see this.
}

pub type Status =
  | pending(MonotonicTime)  // It may run from this time on.
  | completed
  | dropped(Generation)  // Its block had been erased, and was found in this generation.
  | called_off(Text)     // It was dropped for a notice with this note.

// How often a move has failed, why it last did, and how long it was then made to wait.
pub data Retry { failures: Size, reason: Text, delay: Duration }

// A relocation, as operators see it. Its reading is the one that it was queued for.
pub data Move {
  reading: Reading,
  retry: Retry? = none,
  status: Status,
  risen_to: Size? = none,      // The highest count of a later reading, if that's above the first's.
  urgent_level: Size? = none,  // The critical level that made it urgent.
}

pub fn Move.worst_count(self) -> Size { @risen_to else @reading.corrected_bits }

pub fn Move.is_urgent(self) -> Bool { @urgent_level is not none }

// Says why the move was queued, or why it was dropped, and then why it last failed, if it has.
pub fn Move.reason(self) -> Text {
  cause = match @status {
    :pending(_) | :completed => {
      rise = if @risen_to is some(count) { ", risen to {count}" } else { "" }
      urgency = if @urgent_level is some(level) { "; urgent (critical level {level})" } else { "" }
      "{@reading.corrected_bits} corrected bits, over the threshold of {@reading.threshold}"
        + "{rise}{urgency}"
    }
    :dropped(found) => "erased since it was queued (generation {@reading.generation} to {found})"
    :called_off(note) => "moved elsewhere ({note})"
  }

  retry = @retry else return cause
  "{cause}; failed {retry.failures.with_noun("time", "times")} (last: {retry.reason})"
}

Move is Shown {
  fn text(self) -> Text {
    state = match @status {
      :pending(_) => if @retry is some(retry) { "backing off {retry.delay}" } else { "pending" }
      :completed => "completed"
      :dropped(_) | :called_off(_) => "dropped"
    }

    // A handler's reason or a note may hold line breaks, which would split an operator's listing.
    "block {@reading.block} {state}: {printf.replace_control_chars(@reason())}"
  }
}
