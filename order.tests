import runs
import ./handlers { SealedHandler }
import ./moves { Reading, Retry }

type Tick = Int where 0 <= it <= 4

fn at(tick: Tick) -> MonotonicTime { MonotonicTime.distant_past() + tick * 1us }

// The later it's due, the worse its count.
fn urgent_move(block: Block, tick: Tick, side: Side) -> Relocation {
  retry = Retry { failures: 1, reason: "ECC", delay: 1us }
  Relocation {
    reading: Reading { block, generation: 0, corrected_bits: 61, threshold: 40 },
    worst_count: 61 + tick,
    urgent_level: 60,
    retry: if side == :urgent_retries { retry } else { none },
    due: at(tick),
    handler: SealedHandler(() => {}),
  }
}

test "the first ready move is due, whichever way the time changes" (times: List<Tick>) {
  runs.keeping(() => {
    var order = Order()
    side = each(Side.all)
    blocks = [Int.min_value(), Int.max_value(), 0]
    for i, block in blocks { order.add(urgent_move(block, i + 1, side)) }

    for tick in times {
      order.begin_run(at(tick))
      ready = blocks.first_items(tick)
      first = if side == :urgent_retries { ready.first() } else { ready.last() }
      expect order.first_on(side, is_busy: true) == first
      expect order.first_on(side.opposite(), is_busy: false) is none
    }
  })
}
