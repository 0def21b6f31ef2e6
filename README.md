# retirement
This package is for a flash controller's housekeeping loop. It moves data off blocks whose corrected-bit counts have climbed, before the errors become uncorrectable.

You report each patrol read, with a handler that relocates the block. If the count is above the reading's threshold, the queue keeps one move for that block, and runs it when the drive is idle. It retries a failed move after a growing delay, and drops a move if its block was erased in the meantime. A critical block's move goes first, and can be let through on a busy drive. If the controller empties a block itself, a notice calls its move off.

## Using it
Add the package with `stet add DIR flash/retirement`, and put `may use Clock, tasks` below its entry in your package.stet. Don't mark it `trusted`, or copy it into your own source: the compiler then holds your handlers to its claims, and refuses one that sleeps, reads the clock or asks `Drive`.

This whole program shows the loop that a controller needs, in `keep_house`. The rest stands in for your drive and your other tasks. Save it as your project's src/main.stet, and start it with `stet run`.

```stet
import flash/retirement {
  Block, BusyGap, Drive, Generation, MoveFailed, Notice, Queue, Reading, RetryPolicy,
}
import runs
import tasks

// Each run starts at most one handler, so a reading or a notice only ever waits for that one.
fn keep_house() {
  var queue = Queue(RetryPolicy(first_delay: 10ms, ceiling: 1s), busy_gap: BusyGap(100ms))
  while not tasks.is_canceled() {
    for notice in Inbox.take_notices() { _ = queue.report_moved(notice) }
    for reading in Inbox.take_readings() {
      _ = queue.report(reading, () => relocate(reading))
    }

    queue.run_while_idle(limit: 1)
    finished = queue.take_finished()
    for move in finished { Console.print("{move}") }

    // A run that can start nothing returns at once, so the loop would spin without a rest.
    if finished.is_empty() { _ = tasks.sleep(1ms) }
  }
}

// This handler waits, so it has to check again that its block hasn't been erased.
fn relocate(reading: Reading) {
  if tasks.sleep(20ms) != :woke { fail MoveFailed { reason: "canceled" } }
  if Drive.erase_generation(reading.block) != reading.generation {
    fail MoveFailed { reason: "erased during the move" }
  }

  if not Flash.copy_to_spare(reading.block) { fail MoveFailed { reason: "program error" } }
}

// Your other tasks leave their readings and notices here.
port Inbox {
  post_reading(reading: Reading)
  post_notice(notice: Notice)
  take_readings() -> List<Reading>
  take_notices() -> List<Notice>
}

port Flash {
  copy_to_spare(block: Block) -> Bool
}

shared type Controller {
  readings: List<Reading> = [],
  notices: List<Notice> = [],
  has_failed: Bool = false,
}

Controller is Drive {
  fn erase_generation(self, _block: Block) -> Generation { 3 }
  fn is_idle(self) -> Bool { true }
}

Controller is Inbox {
  fn post_reading(edit self, reading: Reading) { @readings.push(reading) }
  fn post_notice(edit self, notice: Notice) { @notices.push(notice) }
  fn take_readings(edit self) -> List<Reading> { replace(edit @readings, []) }
  fn take_notices(edit self) -> List<Notice> { replace(edit @notices, []) }
}

Controller is Flash {
  // Block 9 fails the first time.
  fn copy_to_spare(edit self, block: Block) -> Bool {
    if block != 9 or @has_failed { return true }
    @has_failed = true
    false
  }
}

// A patrol reads five blocks, and garbage collection then empties one of them.
fn patrol_and_collect() {
  for (block, corrected_bits) in [(5, 41), (6, 12), (7, 71), (8, 45), (9, 52)] {
    reading = Reading { block, generation: 3, corrected_bits, threshold: 40, critical_level: 60 }
    Inbox.post_reading(reading)
  }

  _ = tasks.sleep(10ms)
  Inbox.post_notice(Notice { block: 8, generation: 3, note: "garbage collection" })
  _ = tasks.sleep(1s)
}

fn main() {
  with Drive, Inbox, Flash = Controller {} {
    tasks.cancel_when(() => runs.keeping(() => keep_house()), () => patrol_and_collect())
  }
}
```
It prints this:
```
block 7 completed: 71 corrected bits, over the threshold of 40; urgent (critical level 60)
block 8 dropped: moved elsewhere (garbage collection)
block 5 completed: 41 corrected bits, over the threshold of 40
block 9 completed: 52 corrected bits, over the threshold of 40; failed 1 time (last: program error)
```
Block 6 is healthy, so it's never queued. Block 7 is critical, so it goes first. The notice calls off block 8's move, and block 9 moves at its second attempt. An *attempt* is one start of a move's handler.

demo/main.stet shows a block that's rewritten, a drive that stays busy, and loops that sleep until a move is due. Run it in this folder with `stet run demo/main.stet`.

These are the queue's calls:

| Call | What it does |
|-|-|
| `report(reading, handler)` | Queues a move, or says why not: `healthy`, `outdated`, `already_pending`, `escalated` or `already_moved`. Whatever the answer, a reading of a rewritten block drops any move for its old data, so report healthy readings too. |
| `report_moved(notice)` | Takes a notice that you've moved a block's data elsewhere. It answers `called_off` if that dropped a move, and otherwise `not_pending`. |
| `run_while_idle()` | Runs the moves that are due, in the order given under "Urgent moves", until your task is canceled or the drive is busy. With a busy gap, it may start an urgent move even then. It lets other tasks run before each move. |
| `run_while_idle(limit: n)` | Does the same, but returns as soon as n handlers have ended. |
| `next_due()` | Says when the next move may run. That stays in the past while the drive is busy, so rest between runs, as the demo does. |
| `next_busy_start()` | Says when an urgent move may next start on a busy drive. It's none without a busy gap or an urgent move. |
| `pending()`, `retried()`, `dropped()`, `completed()` | List the moves. Each has `reason()`, `worst_count()` and `is_urgent()`, and prints as one line. |
| `take_finished()` | Removes and returns the completed and dropped moves, which pile up until you call it. |

### Urgent moves
Give a reading a `critical_level`. If its count is above both that and its threshold, its move is urgent. If the data already had an ordinary move, that one becomes urgent and the answer is `escalated`. It keeps its first reading, its handler, its failures and its due time.

An urgent move that has failed, even before it became urgent, is an *urgent retry*. Urgent retries are one side, and all the other moves are the other. The two sides take turns, so new blocks can't strand an urgent retry, and a bad block can't take every turn:
- After an attempt at an urgent retry, another move goes next. After any other attempt, an urgent retry does. If that side has nothing that may start, the other side goes. The turn carries over between runs, idle or busy.
- Urgent retries go by earliest due, then lowest block number.
- Of the other moves, urgent ones go first: by highest worst count, then earliest due, then lowest block number. Ordinary ones follow by earliest due, then lowest block number.

A move that's backing off holds up no other. But one that's due can still be kept waiting in these ways:
- A run only starts the moves that were due when it began, so one that falls due later waits for the next run.
- While the drive is busy, an ordinary move waits, and so does an urgent one if the queue has no gap.
- A move that isn't an urgent retry can wait for as long as new critical blocks keep coming.
- There's one turn, idle or busy, so one bad block can take every idle spell. Say that each spell has room for one move, and that a new critical block moves on the busy drive between each two. That hands the turn back to the bad block every time, and no ordinary move starts.

### A busy drive
Give the queue a `BusyGap`, and urgent moves also start on a busy drive, with at least that long from the end of one such attempt to the start of the next. A gap of zero or less fails with `InvalidGap`. A run never waits for the gap, so your loop has to, either by resting as above or by sleeping until `next_busy_start()`.

### Calling off a move
When garbage collection or wear leveling has emptied a block, give the queue a `Notice` with the block, the generation that the data was in and a short note. A pending move from that generation is dropped at once, and its handler isn't called. That holds whether it's urgent or backing off, whether the drive is busy, and even if the block has since been erased. A notice neither uses the busy gap nor resets it.

Give a notice even if the block has no move. Until the block is erased, a worrying reading of it is then answered `already_moved`, so the old copy isn't queued.

A move that was called off is listed and taken like any other dropped move, and keeps its worst count, its urgency and its failures. Its `status` is `:called_off(note)`, where a move that was dropped for an erase has `:dropped(generation)`.

### Keeping runs short
A run has the queue to itself, so a critical reading, a notice or a retry that falls due has to wait for it to end. Give it a `limit`, and it returns as soon as that many handlers have ended, whether they succeeded or failed. Drops don't count. With a limit of zero or less, it does nothing.

**Don't use a deadline to keep runs short.** A deadline or a cancel also cuts short the waits of the handler that's running. A good move then fails, is listed as retried and loses its place. A limit cuts none short.

### Your side
Your own code has to keep to these rules:
- **Keep one queue for each drive.** A queue only knows its own moves, its own gap and what it has moved itself or been told of. Two queues for one drive can move the same block at once, and start urgent moves with no gap between them.
- **Keep the queue inside `runs.keeping`,** since it holds your handlers. Provide `Drive`, and any port that a handler uses, around that call. A provider that handlers change has to be a `shared type`.
- **A block's generation changes at every erase, and never repeats.** Read it before the block, so that a count is never paired with a later generation than its own.
- **A handler has to guard its own block if it waits, or if the host runs on another core or in hardware.** The generation is checked just before the handler starts, and the host can erase or write the block after that. With a busy gap, the host may already be at work when an urgent move starts. So lock the block and check its generation again, or check again as you remap it.
- **Give a notice between runs, once all of the block's data has moved.** A run has the queue to itself, so keep the notices that come up during one, and give them before the next, as the loop above does. If another task can empty a block during a run, the handler has to check for that itself.
- **Fail with `MoveFailed` to get a retry.** A handler's panic isn't caught, and the queue is lost with it. To get a retry instead, do the handler's work inside `tasks.isolated`.

The queue is only in memory, so after a restart the next patrol fills it again, even with a block that was moved and hasn't been erased yet. Queuing, escalating, calling off or running a move takes logarithmic time, however many are backing off, and even in runs with a limit of 1. A run also spends that once on each urgent move that's new since the last run, before it starts any. A million moves, a third of them retried, took about a second and 430 MB.

## What's proved
`stet prove` checks everything in this section for every input, up to the limits under "Where the proofs stop".

### The rules that must always hold
These are numbered as in NOTES.md.
1. A move never starts on erased data. Before each handler starts, the drive is asked again, and has to say that the block is still in the generation that was recorded at scheduling.
2. A block never has two moves pending.
3. A move's first delay is the configured one, and each later delay is double the last, up to the ceiling. A delay counts from the end of the failed attempt, and no other move or reading resets it, unless the block was erased.
4. A block at or below its threshold is never queued.
5. No move is lost. Each stays pending until it's listed as completed or dropped, and stays listed until `take_finished()` returns it.
6. Before each handler starts, the drive has to say that it's idle, unless the move is urgent and the queue has a busy gap. At least the gap passes from the end of one attempt that began on a busy drive to the start of the next, whether it succeeded or failed.
7. The same data isn't moved twice. The queue remembers the generation in which each block's data was last moved, by its handler or as a notice says, and neither queues the block nor starts its handler in that generation.
8. No ordinary move starts ahead of an urgent one that has never failed and was due when the run began.
9. A move that was called off never starts. It's listed as dropped once, with the note, its worst count, its urgency and its failures.
10. A notice leaves every other pending move as it was, including one for another generation of the same block.
11. Neither urgent retries nor the other moves get two attempts in a row while the other side has a move that may start, in one run or across several. An attempt counts as what its move was when it started.
12. A run never starts more handlers than its limit.

### Runs
- Other tasks can run before each move, even if no handler waits. If the run's task has been canceled by then, the move doesn't start.
- No move starts before it's due. Those that were due when a run began start in the order given under "Urgent moves".
- A drop, a reading and a notice all leave the turn and the gap as they were. An attempt on an idle drive also leaves the gap as it was.
- A run doesn't wait again once as many handlers have ended as its limit. With a limit of zero or less, it changes nothing.
- A run gets to every move that was due when it began, unless its task is canceled, it has started as many handlers as its limit, or the drive says that it's busy. A busy drive only holds up an urgent move if the queue has no gap, or the gap hadn't passed when the run last read the clock.
- A move is completed exactly when its handler succeeds. It's only dropped if the drive gives another generation for its block, or a notice calls it off. A move that fails is kept, with its count of failures and its handler's latest reason.

### Readings
- A reading whose generation isn't the drive's is never queued. Any other reading above its threshold is queued, with its own handler, unless the same data is already pending or moved.
- A new move is urgent exactly when its reading is critical. It inherits nothing from a move for the block's earlier data.
- A later worrying reading of the same data raises the move's worst count, if it's higher, and makes the move urgent if it's critical. It changes nothing else. The answer is `escalated` exactly when an ordinary move became urgent.
- Any reading from the generation that its block is in now drops the block's pending move from another generation, as erased. No other reading drops anything.
- A move stays urgent, at the same level, until it finishes.

### Notices
- A notice is answered `called_off` exactly when its block has a pending move from its generation. One that's answered `not_pending` changes no list.
- Whichever the answer, the data is remembered as moved exactly when the drive says that the block is still in the notice's generation.

### Lists and times
- `pending()` lists each pending move once, due or not: the urgent ones that have never failed, then the urgent retries, then the ordinary ones, each in its order. `retried()`, `completed()` and `dropped()` have all the moves that belong there, and no others.
- `next_due()` is the earliest time at which a pending move is due. `next_busy_start()` is the first time by which the gap has ended and an urgent move is due.

### Where the proofs stop
- **Between the checks and your handler.** It's proved that the generation, the idle drive and a cancel are checked before each start. That no other task runs between those checks and the handler, and so makes them out of date, is only tested. Nothing holds off a host on another core.
- **At the call of your handler.** Only handlers.stet can call a stored handler, and the proofs can't see into that call. That it has just one way to do so, which calls the handler once and passes on its outcome, is only tested.
- **At the drive's answers.** They're taken as true. Only a block's last move is remembered, so generations must never repeat, or data that was moved or called off could be queued again.
- **At your own code.** The proofs don't cover what a handler or a provider does, or the state of the queue after a panic. A handler that fails after it has moved the data is retried, and may move it twice.

## What's only tested
`stet test --scripts` runs the tests. Examples and a plain model check that the package does these things:
- A run tries each move at most once, and ends without waiting for the gap. A limit cuts no handler short.
- A move doesn't wait too long. Urgent retries that are due are all tried within twice as many runs that have room for a move, whatever comes after them. However many urgent retries keep failing, ordinary moves get every second idle spell, if no new critical blocks come.
- `retried()`, `completed()` and `dropped()` are in order, and the first two list each move once.
- A healthy reading only asks the drive if its block has a move from another generation.
- `reason()` has the right wording, and a move prints as one line.

A simulation runs the queue beside a host that erases blocks and keeps the drive busy, with a gap and without, and another runs it beside a garbage collector. Scripts run a million moves of each kind, run a million one at a time, and call off a million. They also compare the cost of a move with 100,000 urgent ones backing off and with none, and of a notice or a run with a limit of 1 with 100,000 moves pending and with none. One limit is checked at run time: a move that failed 2^56 times would panic.
