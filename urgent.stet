// The turns of the urgent moves. Those that are due are also kept by rank, so that finding the next
// one never searches past those that are backing off.

import sorted
import ./moves { Block }

// Of the retries, and of the others, the move with the lowest rank goes first. The count is negated
// so that the highest one leads.
pub data Rank { is_retry: Bool, negated_count: Int, due: MonotonicTime, block: Block }

pub Rank is Ordered

pub type UrgentTurns {
  pub readonly now: MonotonicTime = MonotonicTime.distant_past(),
  by_due: sorted.SortedMap<(MonotonicTime, Block), Rank> = sorted.SortedMap.new(),
  ready: sorted.SortedMap<Rank, ()> = sorted.SortedMap.new(),
}
  claim @by_due.is_valid() and @ready.is_valid()
  claim every turn in @by_due.entries() { turn.key == (turn.value.due, turn.value.block) }

  // The ready ones are exactly those that are due by `now`.
  claim every rank: Rank { @ready.has(rank) == (@has(rank) and rank.due <= @now) }

pub fn UrgentTurns.new() -> UrgentTurns { UrgentTurns {} }

pub spec fn UrgentTurns.has(self, rank: Rank) -> Bool {
  @by_due.get((rank.due, rank.block)) == rank
}

pub fn UrgentTurns.add(edit self, rank: Rank) {
  proved require every other: Rank { not @has(other) or other.block != rank.block }
  claim every other: Rank { @has(other) == (other == rank or (old self).has(other)) }

  _ = @by_due.put((rank.due, rank.block), rank)
  if rank.due <= @now { _ = @ready.put(rank, ()) }
}

pub fn UrgentTurns.remove(edit self, rank: Rank) {
  proved require @has(rank)
  claim every other: Rank { @has(other) == (other != rank and (old self).has(other)) }

  _ = @by_due.remove((rank.due, rank.block))
  _ = @ready.remove(rank)
}

// Only visits the moves that fall due between the two times, so each is visited once per attempt.
pub fn UrgentTurns.set_time(edit self, now: MonotonicTime) {
  claim @now == now
  claim every rank: Rank { @has(rank) == (old self).has(rank) }

  last_block = Int.max_value()
  after_earlier = @by_due.iter().greater_than((min(@now, now), last_block))
  for turn in after_earlier.at_most((max(@now, now), last_block)) {
    invariant @ready.is_valid()
    invariant every left in _rest.entries() {
      @has(left.value) and min(@now, now) < left.value.due <= max(@now, now)
    }

    invariant every rank: Rank {
      @ready.has(rank) == (@has(rank) and rank.due <= now)
        or any left in _rest.entries() { left.value == rank }
    }

    _ = if turn.value.due <= now { @ready.put(turn.value, ()) } else { @ready.remove(turn.value) }
  }

  @now = now
}

// Returns the lowest rank that's due by `now`, either of the retries or of the others.
pub fn UrgentTurns.first_ready(self, is_retry: Bool) -> Rank? {
  claim if result is some(first) {
    @has(first) and first.due <= @now and first.is_retry == is_retry
  }

  claim every rank: Rank {
    if @has(rank) and rank.due <= @now and rank.is_retry == is_retry {
      result is some(first) and first <= rank
    }
  }

  // The retries rank after all the others, so only the first retry can take a search.
  first = try @ready.first()?.key
  if first.is_retry == is_retry { return first }
  if first.is_retry { return none }
  least = Int.min_value()
  lowest = Rank { is_retry, negated_count: least, due: MonotonicTime.distant_past(), block: least }
  @ready.iter().at_least(lowest).first()?.key
}

// Returns the rank of the move that's due soonest.
pub fn UrgentTurns.soonest(self) -> Rank? {
  claim if result is some(first) { @has(first) }
  claim every rank: Rank {
    if @has(rank) { result is some(first) and first.due <= rank.due }
  }

  @by_due.first()?.value
}

// Lists all the ranks, due or not, from the lowest.
pub fn UrgentTurns.ranks(self) -> List<Rank> {
  claim every rank: Rank { result.has(rank) == @has(rank) }
  claim every i in 0..result.size {
    every j in 0..i { result[j] < result[i] }
  }

  @by_due.values().sorted()
}
