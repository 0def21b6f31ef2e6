type Tick = Int where 0 <= it <= 4

fn at(tick: Tick) -> MonotonicTime { MonotonicTime.distant_past() + tick * 1us }

test "the first ready move is due, whichever way the time changes" (times: List<Tick>) {
  var turns = UrgentTurns()
  is_retry = each(false, true)
  for (tick, block) in [(1, Int.min_value()), (2, Int.max_value()), (3, 0)] {
    turns.add(Rank { is_retry, negated_count: -tick, due: at(tick), block })
  }

  for tick in times {
    turns.set_time(at(tick))
    expect turns.first_ready(is_retry)?.due == if tick == 0 { none } else { some(at(min(tick, 3))) }
    expect turns.first_ready(not is_retry) is none
  }
}
