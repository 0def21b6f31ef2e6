# Notes

## Open questions about the spec
- **Should a move ever be given up?** The spec sets no limit on attempts, so a failing move is retried at the ceiling until it succeeds or its block is erased.
- **May a block be queued again after its data has moved?** Until it's erased, it still reads badly, but what it holds is an old copy. So it isn't queued again in the same erase generation.
- **What if the ceiling is below the first delay?** No delay could then be both capped at the one and no shorter than the other, so that policy is refused. So is a first delay of zero or less, which would never grow.
- **Is the threshold one for the drive, or one for each block?** The spec says "its threshold", so each reading brings its own.

## Rules that must always hold
1. A move never starts on a block that was erased after the move was scheduled.
2. A block never has two moves pending.
3. Each retry waits twice as long as the one before, but never longer than the ceiling, and never less than the first delay.
4. A block whose count is at or below its threshold is never queued.
5. No move is lost: it stays pending until it's listed as completed or dropped.
6. A move only starts while the drive is idle.
7. The same data is never moved twice.

## Other rules
- Moves run in the order in which they fell due, and then by block number. A higher count doesn't jump the queue.
- One run tries each move at most once, however long it takes.
- A later reading in the same generation doesn't change a pending move, even if it's healthy.
- A move whose block was erased stays listed as pending until its turn comes, or until the rewritten block is queued in its place. It's then dropped, and the new move starts with no failures.
- If a block is erased while its handler is running, the handler's outcome stands, since the handler may have erased it itself.
- `retried()` lists every move that has failed, even if it has since completed or been dropped.
- A handler that fails because its task was canceled counts as a failure like any other.
- A printed move shows each control character in its handler's reason as U+FFFD. `reason()` keeps them.
