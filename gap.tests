expect BusyGap(0s) fails :gap_not_positive
expect BusyGap(-1s) fails :gap_not_positive
expect BusyGap(1us).length == 1us
expect "{InvalidGap.gap_not_positive}" == "the busy gap has to be more than zero"

test "a timer holds up nothing until it's restarted, and then does for just the gap" {
  now = Clock.monotonic()
  var timer = GapTimer(BusyGap(100ms))
  expect timer.has_passed(now) and timer.end() is some(end) and end <= now

  timer.restart(now)
  expect timer.end() == now + 100ms
  expect not timer.has_passed(now + 99_999us) and timer.has_passed(now + 100ms)
}

test "a timer with no gap never lets a move through" {
  timer = GapTimer(none)
  expect not timer.has_passed(Clock.monotonic()) and timer.end() is none
}
