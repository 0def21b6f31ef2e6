fn first_delays(policy: RetryPolicy, count: Size) -> List<Duration> {
  var delays = List<Duration>()
  for _ in 0..count { delays.push(policy.next_delay(delays.last())) }
  delays
}

test "delays double until they reach the ceiling" {
  expect first_delays(RetryPolicy(10ms, 50ms), 5) == [10ms, 20ms, 40ms, 50ms, 50ms]
}

test "a ceiling that equals the first delay gives a steady delay" {
  expect first_delays(RetryPolicy(1s, 1s), 3) == [1s, 1s, 1s]
}

test "doubling doesn't overflow under the highest ceiling" {
  longest = Duration.from_ms(Int.max_value())
  delays = first_delays(RetryPolicy(1us, longest), 100)
  expect delays.is_sorted() and delays.last() == longest
}

expect RetryPolicy(0s, 1s) fails :first_delay_not_positive
expect RetryPolicy(-1s, 1s) fails :first_delay_not_positive
expect RetryPolicy(2s, 1s) fails :ceiling_below_first_delay

test "a refused policy says what's wrong with it" {
  expect "{InvalidPolicy.first_delay_not_positive}"
    == "the first retry delay has to be more than zero"
  expect "{InvalidPolicy.ceiling_below_first_delay}"
    == "the ceiling can't be below the first retry delay"
}
