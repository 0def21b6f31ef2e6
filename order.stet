// The order in which moves run. They're on two sides, which take turns:
// - The urgent retries, which are the urgent moves that have failed. They go by when they're due
//   alone, so that none can keep getting ahead of another.
// - The others. New urgent moves, which have never failed, go first, by their worst counts.
//   Ordinary moves follow, by when they're due.
//
// A move is ready if it was due when the run began, and a run only starts those. The spec functions
// at the end state this order as a rule, apart from the code that follows it.

import sorted
import ./moves { Block }
import ./relocation { Relocation }

pub type Side = urgent_retries | others

fn Side.opposite(self) -> Side {
  if self == :others { :urgent_retries } else { :others }
}

pub type Kind = urgent_retry | new_urgent | ordinary

// A failure counts even if it came before the move was urgent.
fn kind_of(relocation: Relocation) -> Kind {
  if not relocation.is_urgent() { return :ordinary }
  if relocation.retry is none { :new_urgent } else { :urgent_retry }
}

// Sorts moves by earliest due, and then by lowest block number.
pub type Slot = (MonotonicTime, Block)

fn slot_of(relocation: Relocation) -> Slot { (relocation.due, relocation.reading.block) }

// Sorts new urgent moves. The count is negated so that the highest one leads.
data Rank { negated_count: Int, due: MonotonicTime, block: Block }

Rank is Ordered

fn rank_of(relocation: Relocation) -> Rank {
  Rank {
    negated_count: -relocation.worst_count,
    due: relocation.due,
    block: relocation.reading.block,
  }
}

pub type Order {
  pub readonly turn: Side = :urgent_retries,  // The side that goes next, if it can.
  pub readonly run_began: MonotonicTime = MonotonicTime.distant_past(),

  // One side.
  urgent_retries: sorted.SortedMap<Slot, ()> = sorted.SortedMap.new(),

  // The other. Its ready new urgent moves are also kept by rank, so that finding the first takes no
  // search past any that aren't ready.
  new_urgent: sorted.SortedMap<Slot, Rank> = sorted.SortedMap.new(),
  ready_ranks: sorted.SortedMap<Rank, ()> = sorted.SortedMap.new(),
  ordinary: sorted.SortedMap<Slot, ()> = sorted.SortedMap.new(),
}
  claim @urgent_retries.is_valid() and @ordinary.is_valid()
  claim @new_urgent.is_valid() and @ready_ranks.is_valid()
  claim every entry in @new_urgent.entries() { entry.key == (entry.value.due, entry.value.block) }
  claim every rank: Rank {
    @ready_ranks.has(rank) == (@has_rank(rank) and rank.due <= @run_began)
  }

spec fn Order.has_rank(self, rank: Rank) -> Bool { @new_urgent.get((rank.due, rank.block)) == rank }

// Whether each waiting relocation has exactly one place here, among those of its own kind.
pub spec fn Order.is_index_of(self, waiting: Map<Block, Relocation>) -> Bool {
  opaque
  (every _, relocation in waiting {
    match kind_of(relocation) {
      :urgent_retry => @urgent_retries.has(slot_of(relocation))
      :new_urgent => @has_rank(rank_of(relocation))
      :ordinary => @ordinary.has(slot_of(relocation))
    }
  })
    and (every entry in @urgent_retries.entries() { is_at(waiting, entry.key, :urgent_retry) })
    and (every entry in @ordinary.entries() { is_at(waiting, entry.key, :ordinary) })
    and every entry in @new_urgent.entries() {
      is_at(waiting, entry.key, :new_urgent) and rank_of(waiting[entry.key.1]) == entry.value
    }
}

spec fn is_at(waiting: Map<Block, Relocation>, slot: Slot, kind: Kind) -> Bool {
  waiting.get(slot.1) is some(relocation)
    and relocation.due == slot.0
    and kind_of(relocation) == kind
}

pub fn Order.new() -> Order { Order {} }

pub fn Order.add(edit self, relocation: Relocation) {
  proved require not @new_urgent.has(slot_of(relocation))

  slot = slot_of(relocation)
  match kind_of(relocation) {
    :urgent_retry => _ = @urgent_retries.put(slot, ())
    :ordinary => _ = @ordinary.put(slot, ())
    :new_urgent => {
      rank = rank_of(relocation)
      _ = @new_urgent.put(slot, rank)
      if rank.due <= @run_began { _ = @ready_ranks.put(rank, ()) }
    }
  }
}

pub fn Order.remove(edit self, relocation: Relocation) {
  slot = slot_of(relocation)
  match kind_of(relocation) {
    :urgent_retry => _ = @urgent_retries.remove(slot)
    :ordinary => _ = @ordinary.remove(slot)
    :new_urgent => {
      if @new_urgent.remove(slot) is some(rank) { _ = @ready_ranks.remove(rank) }
    }
  }
}

// Only visits the new urgent moves that fall due between the last run's beginning and this one's.
pub fn Order.begin_run(edit self, run_began: MonotonicTime) {
  claim identical(self, Order { ..old self, run_began, ready_ranks: @ready_ranks })

  earlier = min(@run_began, run_began)
  later = max(@run_began, run_began)
  last_block = Int.max_value()
  for entry in @new_urgent.iter().greater_than((earlier, last_block)).at_most((later, last_block)) {
    invariant @ready_ranks.is_valid()
    invariant every left in _rest.entries() {
      @has_rank(left.value) and earlier < left.value.due <= later
    }

    invariant every rank: Rank {
      @ready_ranks.has(rank) == (@has_rank(rank) and rank.due <= run_began)
        or any left in _rest.entries() { left.value == rank }
    }

    rank = entry.value
    _ = if rank.due <= run_began { @ready_ranks.put(rank, ()) } else { @ready_ranks.remove(rank) }
  }

  @run_began = run_began
}

// Returns the side and the block that go next. If the side whose turn it is has nothing that may
// start, the other goes.
pub fn Order.next(self, is_busy: Bool) -> (Side, Block)? {
  if @first_on(@turn, is_busy) is some(block) { return (@turn, block) }
  side = @turn.opposite()
  (side, try @first_on(side, is_busy))
}

fn Order.first_on(self, side: Side, is_busy: Bool) -> Block? {
  match side {
    :urgent_retries => @first_ready(@urgent_retries)
    :others => {
      if @ready_ranks.first() is some(entry) { return entry.key.block }
      if is_busy { none } else { @first_ready(@ordinary) }
    }
  }
}

fn Order.first_ready(self, slots: sorted.SortedMap<Slot, ()>) -> Block? {
  (due, block) = try slots.first()?.key
  if due <= @run_began { block } else { none }
}

// Takes the turn from a side that has had an attempt, and gives it to the other.
pub fn Order.pass_turn(edit self, from: Side) { @turn = from.opposite() }

// Returns the earliest time at which any move is due.
pub fn Order.next_due(self) -> MonotonicTime? {
  earliest(@next_urgent_due(), @ordinary.first()?.key.0)
}

// Returns the earliest time at which an urgent move of either side is due.
pub fn Order.next_urgent_due(self) -> MonotonicTime? {
  earliest(@new_urgent.first()?.key.0, @urgent_retries.first()?.key.0)
}

fn earliest(a: MonotonicTime?, b: MonotonicTime?) -> MonotonicTime? {
  if a is some(first) and b is some(second) { min(first, second) } else { a else b }
}

// Lists the new urgent moves, the urgent retries and then the ordinary moves, ready or not.
pub fn Order.slots(self, waiting: ProofOnly<Map<Block, Relocation>>) -> List<Slot> {
  proved require @is_index_of(waiting)
  proved require every block, relocation in waiting { relocation.reading.block == block }
  claim every slot in result { waiting.get(slot.1)?.due == slot.0 }
  claim every block, relocation in waiting { result.has((relocation.due, block)) }
  claim is_in_order(waiting, result)

  new_urgent = @new_urgent.values().sorted().map(rank => (rank.due, rank.block))
  urgent_retries = @urgent_retries.keys()
  ordinary = @ordinary.keys()

  prove every slot in new_urgent { is_at(waiting, slot, :new_urgent) }
  prove every slot in urgent_retries { is_at(waiting, slot, :urgent_retry) }
  prove every slot in ordinary { is_at(waiting, slot, :ordinary) }
  prove is_in_order(waiting, new_urgent)
  prove is_in_order(waiting, urgent_retries)
  prove is_in_order(waiting, ordinary)

  urgent = new_urgent + urgent_retries
  prove is_in_order(waiting, urgent)
  prove every slot in urgent { waiting.get(slot.1)?.is_urgent() == true }

  urgent + ordinary
}

pub spec fn side_of(relocation: Relocation) -> Side {
  if relocation.is_urgent() and relocation.retry is not none { :urgent_retries } else { :others }
}

// Whether `a` is listed before `b`. That's also the order in which they run, if they're on one
// side.
pub spec fn goes_before(a: Relocation, b: Relocation) -> Bool {
  is_new = a.retry is none
  if a.is_urgent() != b.is_urgent() { return a.is_urgent() }
  if a.is_urgent() and is_new != (b.retry is none) { return is_new }
  if a.is_urgent() and is_new and a.worst_count != b.worst_count {
    return a.worst_count > b.worst_count
  }

  (a.due, a.reading.block) < (b.due, b.reading.block)
}

// Whether both blocks are waiting, and the relocation of `block` goes before that of `other`.
pub spec fn is_ahead(waiting: Map<Block, Relocation>, block: Block, other: Block) -> Bool {
  waiting.get(block) is some(sooner)
    and waiting.get(other) is some(following)
    and goes_before(sooner, following)
}

spec fn is_in_order(waiting: Map<Block, Relocation>, slots: [Slot]) -> Bool {
  every i in 0..slots.size {
    every j in 0..i { is_ahead(waiting, slots[j].1, slots[i].1) }
  }
}

// Whether a relocation may start in this run, once any busy gap has passed.
pub spec fn Order.may_start(self, relocation: Relocation, is_busy: Bool) -> Bool {
  relocation.due <= @run_began and (relocation.is_urgent() or not is_busy)
}

// Whether `block` may start, is the first of its side that may, and doesn't take the other's turn.
pub spec fn Order.is_next(
  self,
  waiting: Map<Block, Relocation>,
  block: Block,
  is_busy: Bool,
) -> Bool {
  waiting.get(block) is some(next)
    and @may_start(next, is_busy)
    and every other, relocation in waiting {
      if other != block and @may_start(relocation, is_busy) {
        if side_of(next) == side_of(relocation) {
          goes_before(next, relocation)
        } else {
          side_of(next) == @turn
        }
      }
    }
}
