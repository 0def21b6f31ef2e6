# Notes

## Rules that must always hold
1. A move never starts on a block that was erased after the move was scheduled.
2. A block never has two moves pending.
3. Each retry waits twice as long as the one before, but never longer than the ceiling, and never less than the first delay. No reading shortens a delay.
4. A block whose count is at or below its threshold is never queued.
5. No move is lost: it stays pending until it's listed as completed or dropped.
6. Only an urgent move ever starts on a busy drive, and only if the queue has a busy gap. At least the gap passes from the end of one such attempt to the start of the next.
7. The same data is never moved twice. Data that a notice says was moved elsewhere counts as moved.
8. No ordinary move starts ahead of an urgent one that has never failed and was due when the run began.
9. A move that was called off never starts, and is listed as dropped exactly once.
10. A notice leaves every other pending move as it was, including one for another generation of the same block.
11. Neither urgent retries nor the other moves get two attempts in a row while the other side has a move that may start. An urgent retry is an urgent move that has failed, even before it became urgent.
12. A run never starts more handlers than its limit.

## Other rules
### Readings
- A reading is judged by its own count, threshold and critical level, and not by its move's worst count. So one that's below the worst count can still escalate.
- A healthy, outdated or already moved reading never raises a move's worst count or makes it urgent, however high its count.
- The queue takes it that nothing more is written to a block between the move of its data and its next erase.

### Failures and erases
- A ceiling below the first delay is refused, and so is a first delay of zero or less.
- A move is never given up. It's retried at the ceiling until it succeeds, its block is erased or it's called off.
- Unless a reading or a notice drops it first, an erased block's move stays listed as pending until it would have started. So a run doesn't drop it during its delay or the busy gap, or once the run has reached its limit.
- If a block is erased while its handler is running, the handler's outcome stands, since it may have erased the block itself.

### What operators see
- In the reason of a pending or completed move, the threshold is followed by ", risen to 71" if the count rose, then by "; urgent (critical level 60)" if it's urgent, and then by any failures. A dropped move's reason has neither of the first two.
- The reason of a move that was called off is "moved elsewhere (garbage collection)", with the notice's note in the brackets, even if that's empty, and then any failures.
- A completed or dropped move still gives the worst count and the urgency that it had when it finished.
- `retried()` lists every move that has failed, even if it has since completed or been dropped, until `take_finished()` removes it.
- A printed move shows each control character in its handler's reason or its notice's note as U+FFFD. `reason()` keeps them.
