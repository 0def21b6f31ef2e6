const reading = Reading { block: 7, generation: 3, corrected_bits: 52, threshold: 40 }

fn shown(take status: Status, failures: Size = 0) -> Text {
  var move = Move { reading, status }
  if failures > 0 {
    move.retry = Retry { failures, reason: "no free block", delay: 2s }
  }

  "{move}"
}

test "a pending move gives the reading that queued it, and any failure" {
  pending = Status.pending(Clock.monotonic())
  expect shown(pending) == "block 7 pending: 52 corrected bits, over the threshold of 40"
  expect shown(pending, 1)
    == "block 7 backing off 2s: 52 corrected bits, over the threshold of 40"
      + "; failed 1 time (last: no free block)"
}

test "a dropped move gives both generations, and any failure" {
  dropped = "block 7 dropped: erased since it was queued (generation 3 to 4)"
  expect shown(:dropped(4)) == dropped
  expect shown(:dropped(4), 2) == "{dropped}; failed 2 times (last: no free block)"
}

expect shown(:completed) == "block 7 completed: 52 corrected bits, over the threshold of 40"
