const reading = Reading { block: 7, generation: 3, corrected_bits: 52, threshold: 40 }

fn shown(take status: Status, failures: Size = 0) -> Text {
  var move = Move { reading, status }
  if failures > 0 {
    move.retry = Retry { failures, reason: "no free block", delay: 2s }
  }

  "{move}"
}

test "a pending move gives the reading that queued it, and any failure" {
  pending = Status.pending(Clock.monotonic())
  expect shown(pending) == "block 7 pending: 52 corrected bits, over the threshold of 40"
  expect shown(pending, 1)
    == "block 7 backing off 2s: 52 corrected bits, over the threshold of 40"
      + "; failed 1 time (last: no free block)"
}

test "a dropped move gives both generations, and any failure" {
  dropped = "block 7 dropped: erased since it was queued (generation 3 to 4)"
  expect shown(:dropped(4)) == dropped
  expect shown(:dropped(4), 2) == "{dropped}; failed 2 times (last: no free block)"
}

expect shown(:completed) == "block 7 completed: 52 corrected bits, over the threshold of 40"

test "a count that rose follows the threshold, unless the move was dropped" {
  move = Move { reading, status: each(:pending(Clock.monotonic()), :completed), risen_to: 71 }
  expect move.reason() == "52 corrected bits, over the threshold of 40, risen to 71"
  expect Move { ..move, status: :dropped(4) }.reason()
    == "erased since it was queued (generation 3 to 4)"
}

test "urgency comes between the rise and the failures, unless the move was dropped" {
  cause = "52 corrected bits, over the threshold of 40"
  failure = "; failed 1 time (last: ECC)"
  move = Move { ..failed_for("ECC"), risen_to: 71, urgent_level: 50 }
  expect move.reason() == "{cause}, risen to 71; urgent (critical level 50){failure}"
  expect Move { ..move, risen_to: none }.reason() == "{cause}; urgent (critical level 50){failure}"
  expect Move { ..move, status: :dropped(4) }.reason()
    == "erased since it was queued (generation 3 to 4){failure}"
}

fn failed_for(reason: Str) -> Move {
  Move { reading, retry: Retry { failures: 1, reason, delay: 2s }, status: :completed }
}

test "a line break in a handler's reason can't pass for another move" {
  expect "{failed_for("ECC\nblock 8 completed")}"
    == "block 7 completed: 52 corrected bits, over the threshold of 40"
      + "; failed 1 time (last: ECC\u{fffd}block 8 completed)"
}

test "any move prints as one plain line, and its reason() keeps the handler's words" (
  reason: Text,
) {
  move = failed_for(reason)
  expect "{move}".char_list().all(char => not char.is_unsafe_to_print())
  expect move.reason().ends_with("(last: {reason})")
}

test "a move that was called off gives its note and any failure, but no rise or urgency" {
  status = Status.called_off("wear leveling")
  cause = "moved elsewhere (wear leveling)"
  expect shown(status) == "block 7 dropped: {cause}"
  expect shown(status, 2) == "block 7 dropped: {cause}; failed 2 times (last: no free block)"
  expect Move { reading, status, risen_to: 71, urgent_level: 50 }.reason() == cause
}

expect shown(:called_off("")) == "block 7 dropped: moved elsewhere ()"

expect shown(:called_off("a\r\nb\u{2028}c"))
  == "block 7 dropped: moved elsewhere (a\u{fffd}\u{fffd}b\u{fffd}c)"

test "any note prints as one plain line, and reason() keeps its words" (note: Text) {
  move = Move { reading, status: :called_off(note) }
  expect "{move}".char_list().all(char => not char.is_unsafe_to_print())
  expect move.reason() == "moved elsewhere ({note})"
}
