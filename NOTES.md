# Notes

## Open questions about the spec
- **Should an attempt on a busy drive use up an ordinary move's turn?** Today it does, since the turn carries over between runs, idle or busy. So one bad block can still take every idle spell. Say that block 0 reads 70 and always fails, at a ceiling of 1 s, and the drive is idle once a second, for one move. If a new critical block moves on the busy drive between each two spells, the turn is block 0's at every spell, and no ordinary move starts. A turn of its own for idle time would end that, but would break rule 11.

## Rules that must always hold
1. A move never starts on a block that was erased after the move was scheduled.
2. A block never has two moves pending.
3. Each retry waits twice as long as the one before, but never longer than the ceiling, and never less than the first delay. No reading shortens a delay.
4. A block whose count is at or below its threshold is never queued.
5. No move is lost: it stays pending until it's listed as completed or dropped.
6. Only an urgent move ever starts on a busy drive, and only if the queue has a busy gap. At least the gap passes from the end of one such attempt to the start of the next.
7. The same data is never moved twice. Data that a notice says was moved elsewhere counts as moved.
8. No ordinary move starts ahead of an urgent one that has never failed and was due when the run began.
9. A move that was called off never starts, and is listed as dropped exactly once.
10. A notice leaves every other pending move as it was, including one for another generation of the same block.
11. Neither urgent retries nor the other moves get two attempts in a row while the other side has a move that may start. An urgent retry is an urgent move that has failed, even before it became urgent.
12. A run never starts more handlers than its limit.

## Other rules
### Readings
- Each reading brings its own threshold, and may bring a critical level. It's critical if its count is above both, and is then queued as an urgent move.
- Any reading from the generation that its block is in now at once drops the block's pending move from another generation, as erased, whatever the answer. Other readings drop nothing.
- Apart from that, a healthy, outdated or already moved reading changes nothing, however high its count.
- Any other reading of data that has a pending move raises that move's worst count, if it's higher. If it's critical and the move was ordinary, the move becomes urgent and the answer is `escalated`. Otherwise it's `already_pending`. The move keeps its first reading, its handler, its failures and its due time.
- A reading is judged by its own count and level, and not by the move's worst count. So one that's below the worst count can still escalate.
- A move stays urgent until it finishes, with the level that first made it so.
- When a rewritten block is queued in place of its old move, the new move inherits nothing.
- A block whose data has moved, by its handler or as a notice says, isn't queued again in the same erase generation, since what it holds is an old copy. That takes it that nothing more is written to it before its erase. A restart forgets what was moved.

### Notices
- A notice calls off the block's pending move from the notice's generation, at once, whatever the state of the move or the drive, and even if the block has since been erased. With no such move, the answer is `not_pending`.
- Whichever the answer, a later worrying reading of that data is answered `already_moved`, by rule 7, or `outdated` once the block is erased.
- A notice for a generation other than the one that the block is in now isn't remembered. So a late notice can't make the queue forget that newer data has moved.
- A notice neither uses the busy gap nor resets it.

### Order
- A move may start if it was due when the run began, and the drive is idle or rule 6 allows it. One that's backing off holds up nothing.
- After an attempt at an urgent retry, another move goes next. After any other attempt, an urgent retry does. If that side has nothing that may start, the other side goes.
- An attempt counts as what its move was when it started. The turn carries over between runs, idle or busy, and a drop, a reading or a notice doesn't change it.
- Urgent retries go by earliest due, then lowest block number, whatever their counts and failures.
- Of the others, urgent ones go first: by highest worst count, then earliest due, then lowest block number. Ordinary ones follow in the order in which they fell due, and then by block number, whatever their counts.
- The pending list has the urgent moves that have never failed, then the urgent retries, then the ordinary moves, each in its order, due or not.
- One run tries each move at most once, however long it takes.

### A run's limit
- A run with a limit returns as soon as that many handlers have ended, whether they succeeded or failed, and cuts none short. With a limit of zero or less, it does nothing.
- Drops don't count toward the limit. An erased block's move that's next when the limit is reached is left for a later run.

### A busy drive
- A busy gap of zero or less is refused.
- The gap counts from the end of the last attempt that began on a busy drive, whether it succeeded or failed. Dropping a move doesn't use it, and an attempt that begins on an idle drive neither uses nor resets it.
- A run that can start nothing returns without waiting for the gap. A cancel stops urgent moves too.
- The next busy start is the earliest due time of an urgent move, or the end of the gap if that's later. There's none without a gap or an urgent move. The next due time is the earliest of all the moves.

### Failures and erases
- A move is never given up. It's retried at the ceiling until it succeeds, its block is erased or it's called off.
- A ceiling below the first delay is refused, and so is a first delay of zero or less.
- A handler that fails because its task was canceled counts as a failure like any other.
- An erased block's move stays listed as pending until its turn comes, it's called off, or there's a reading from the block's new generation. On a busy drive, its turn only comes when it could have started, so not during the gap.
- If a block is erased while its handler is running, the handler's outcome stands, since it may have erased the block itself.

### What operators see
- In the reason of a pending or completed move, the threshold is followed by ", risen to 71" if the count rose, then by "; urgent (critical level 60)" if it's urgent, and then by any failures. A dropped move's reason has neither of the first two.
- A move that was called off is a dropped move. Its reason is "moved elsewhere (garbage collection)", with the notice's note in the brackets, even if that's empty, and then any failures.
- A completed or dropped move still gives the worst count and the urgency that it had when it finished.
- `retried()` lists every move that has failed, even if it has since completed or been dropped, until `take_finished()` removes it.
- A printed move shows each control character in its handler's reason or its notice's note as U+FFFD. `reason()` keeps them.

### Importing
- A `trusted` import isn't supported. The compiler then refuses a handler that sleeps, reads the clock or asks `Drive`.
