# Notes

## Open questions about the spec
- **Should a move ever be given up?** The spec sets no limit on attempts, so a failing move is retried at the ceiling until it succeeds or its block is erased.
- **May a block be queued again after its data has moved?** Until it's erased, it still reads badly, but what it holds is an old copy. So it isn't queued again in the same erase generation. That takes it that nothing more is written to a moved block before its erase. The record is only in memory, so a restart forgets it.
- **What if the ceiling is below the first delay?** No delay could then be both capped at the one and no shorter than the other, so that policy is refused. So is a first delay of zero or less, which would never grow.
- **Is the threshold one for the drive, or one for each block?** The spec says "its threshold", so each reading brings its own.
- **How soon should an erased block's move be dropped?** It never runs, but it stays listed as pending until its turn comes, which may be a whole ceiling away, or until the rewritten block is queued in its place. Dropping it at the block's next healthy reading would cost a question to the drive.
- **What if a block is erased while its handler is running?** The handler's outcome stands, since it may have erased the block itself. So a handler that doesn't guard its block can be listed as completed for a copy of stale data. Checking again afterward would list a handler's own erase as a drop.
- **Should a `trusted` import be supported?** The compiler then refuses a handler that sleeps, reads the clock or asks `Drive`, so the README says not to. Allowing it means excepting handlers from the claims about those calls, which weakens them.

## Rules that must always hold
1. A move never starts on a block that was erased after the move was scheduled.
2. A block never has two moves pending.
3. Each retry waits twice as long as the one before, but never longer than the ceiling, and never less than the first delay.
4. A block whose count is at or below its threshold is never queued.
5. No move is lost: it stays pending until it's listed as completed or dropped.
6. A move only starts while the drive is idle.
7. The same data is never moved twice.

## Other rules
- Moves run in the order in which they fell due, and then by block number. A higher count doesn't jump the queue.
- One run tries each move at most once, however long it takes.
- A later reading in the same generation doesn't change a pending move, even if it's healthy.
- When a rewritten block is queued in place of its old move, the new move starts with no failures.
- `retried()` lists every move that has failed, even if it has since completed or been dropped, until `take_finished()` removes it.
- A handler that fails because its task was canceled counts as a failure like any other.
- A printed move shows each control character in its handler's reason as U+FFFD. `reason()` keeps them.
