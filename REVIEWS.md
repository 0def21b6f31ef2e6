# Reviews

## 2027-01-07, at bc40e19
**No bug found.**

Tried from a separate program that imports the package:
- The README's three examples, which print what it says, and the demo.
- Empty notes, and notes with line breaks, Unicode separators and escapes. Each printed as one line.
- The extreme block numbers and counts, and a delay and a gap of `forever`.
- A late notice, a panic inside `tasks.isolated`, and a task that makes the drive busy during a run of a million moves, which stopped within 0.2 ms.
- A million notices in scattered order (2 s), with block numbers up to 2^40 apart.
- Two million moves each completed, called off and replaced, with 4 KB in each handler. Memory stayed flat.

The model test also passed 800,000 runs.

### For the owner to decide
Each of these was seen, and each follows from a ticket, README.md or NOTES.md, so none is counted as a bug. The threshold is 40 and the critical level 60.
1. **A notice can hide a critical block.** Block 3 has no move, and a notice for it is answered `not_pending`. It then reads 99 in the same generation, is answered `already_moved`, and is in no list. That's right if the block holds only an old copy. If garbage collection moved only part of it, or more was written to it, that data is never moved. The ticket doesn't ask for a notice to be remembered. The same happens if a block's generation counter comes round to the notice's again, even though the queue has had a healthy reading from another generation since.
2. **A notice can't reach a run in progress.** Blocks 1, 2 and 3 read 41, and handlers take 10 ms. Another task empties block 3 at 2 ms. Its handler still starts at 20 ms, it's listed as completed, and the notice is then answered `not_pending`. A run lasts as long as the drive is idle and moves are left, so every handler needs its own check.
3. **One failure puts a critical block at the back.** Block 0 reads 71 and fails once, with a delay of 10 ms, ahead of 500 blocks at 41 that take 10 ms each. Its retry came after all of them, at 5.07 s, since it fell due during the run. On a busy drive, a block at 99 that had failed once waited for 500 blocks at 61, a gap for each.
4. **A program that gives no notices may no longer compile.** The ticket says that those "run as before". One that matches `:pending(_)`, `:completed` and `:dropped(_)` is refused until it has an arm for `:called_off(_)`.
5. **Stale data can be copied, and listed as completed,** unless the handler prevents it. It happened when a block was erased 2 ms into its handler, when a new queue (as after a restart) was given a block that a notice had covered, and when a handler that had made its copy failed at a deadline and was retried.
6. **One handler's panic ends the program,** with the other moves not run, unless the handler uses `tasks.isolated`.

### What's called proved
Seven slips were tried, each in a copy. The proofs refused five. These two left all 162 claims proved, and only the tests caught them:
- `let_others_run()` as the first statement of `run_handler`. The host can then erase the block or make the drive busy, or a cancel can arrive, after the checks and before the handler starts.
- A second method in handlers.stet that calls the handler, used by `Queue.attempt` on an erased block.

The committed code has neither. README.md said that both were ruled out, and is corrected in the next commit.

## 2027-01-07, at 8a61f1e
**No bug found.** This review looked where the one above didn't, and left out the check of what's called proved.

Tried from separate programs that import the package:
- Gaps, delays and deadlines on the real clock, with handlers that compute and never wait. No gap or delay was short, and a run stopped at its deadline.
- `stet release` of the package, and of an importer with `must only panic explicitly` whose handler sleeps, reads the clock and asks `Drive`. Both passed. A `trusted` import refuses that handler, as README.md says.
- A `Drive` that waits before it answers, which would make the checks stale. The compiler refuses it.
- A handler that erases the next block, one that erases its own and then fails, and one that runs a queue of its own.
- 2,000 retries and 2,000 rising counts of a move whose handler holds 16 MB, which cost the same as with 16 bytes.
- Polling a busy drive, and raising counts, with a million moves due, and running new moves with a million finished ones not taken. Each call took 5 µs or less on average.
- Half a million blocks numbered in falling and zigzag order, and in patterns meant to collide in a hash table (0.5 s at most).
- Three million readings that were turned away or only raised a count, each with 4 KB in its handler, among 1.7 million retries. Memory stayed at 14 MB.

### For the owner to decide
Each of these was seen, and each follows from a ticket, README.md or NOTES.md, so none is counted as a bug. The threshold is 40, the critical level 60, the first delay 10 ms and the ceiling 1 s.
1. **A block that turns critical during a run still waits behind every ordinary move.** Blocks 0 to 499 read 41, with handlers that take 10 ms, and block 500 reads 45. A patrol task finds 500 at 71, 2 ms into the run, but can't report it until the run ends. Its move started last, at 5.06 s. That's the wait that urgent moves were meant to end. The compiler lets no other task use the queue during a run, even to list its moves. README.md only gives advice on notices that come up during one.
2. **Ending runs by a deadline makes good moves fail.** That's the obvious way around case 1, since a run takes no limit on its moves or its time. But the deadline also cuts short the waits of the handler that's running. With 100 urgent moves of 10 ms, in runs of 25 ms, 33 were listed as retried though nothing was wrong with them. The block with the third highest count finished 68th.
3. **One bad urgent block can stop all ordinary moves.** Block 0 reads 70 and always fails, and blocks 1 to 3 read 59. The drive is idle once a second, for long enough to start one move. Block 0 took all 12 turns, and the others were never tried. Going by fewest failures, "so that one bad block can't take every turn", only protects other urgent moves.
4. **The wait in case 3 of the review above has no limit.** On a busy drive, a block at 99 fails once, and one new block then reads 61 in each gap. All 300 of those moved, and it wasn't retried. It was still listed as "backing off 10ms", 3 s later.
5. **A move can stay ordinary with a worst count above the critical level.** A block reads 90 with no level, and then 55 with a level of 60. The answer is `already_pending`, and the move isn't urgent.
6. **An erased block can be listed as urgent indefinitely.** It reads 70, is erased, and reads 0 in its new generation. With a busy drive and no gap, a run leaves it listed as "pending: 70 corrected bits, …; urgent (critical level 60)".
7. **The gap and the one move for each block hold for a queue, and not for a drive.** Two tasks each kept a queue with a gap of 100 ms, for the same busy drive, and reported the same block. Both handlers ran at once. README.md doesn't say to keep one queue for each drive.
