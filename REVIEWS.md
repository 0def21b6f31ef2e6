# Reviews

## 2027-01-07, at bc40e19
**No bug found.**

Tried from a separate program that imports the package:
- The README's three examples, which print what it says, and the demo.
- Empty notes, and notes with line breaks, Unicode separators and escapes. Each printed as one line.
- The extreme block numbers and counts, and a delay and a gap of `forever`.
- A late notice, a panic inside `tasks.isolated`, and a task that makes the drive busy during a run of a million moves, which stopped within 0.2 ms.
- A million notices in scattered order (2 s), with block numbers up to 2^40 apart.
- Two million moves each completed, called off and replaced, with 4 KB in each handler. Memory stayed flat.

The model test also passed 800,000 runs.

### For the owner to decide
Each of these was seen, and each follows from a ticket, README.md or NOTES.md, so none is counted as a bug. The threshold is 40 and the critical level 60.
1. **A notice can hide a critical block.** Block 3 has no move, and a notice for it is answered `not_pending`. It then reads 99 in the same generation, is answered `already_moved`, and is in no list. That's right if the block holds only an old copy. If garbage collection moved only part of it, or more was written to it, that data is never moved. The ticket doesn't ask for a notice to be remembered. The same happens if a block's generation counter comes round to the notice's again, even though the queue has had a healthy reading from another generation since.
2. **A notice can't reach a run in progress.** Blocks 1, 2 and 3 read 41, and handlers take 10 ms. Another task empties block 3 at 2 ms. Its handler still starts at 20 ms, it's listed as completed, and the notice is then answered `not_pending`. A run lasts as long as the drive is idle and moves are left, so every handler needs its own check.
3. **One failure puts a critical block at the back.** Block 0 reads 71 and fails once, with a delay of 10 ms, ahead of 500 blocks at 41 that take 10 ms each. Its retry came after all of them, at 5.07 s, since it fell due during the run. On a busy drive, a block at 99 that had failed once waited for 500 blocks at 61, a gap for each.
4. **A program that gives no notices may no longer compile.** The ticket says that those "run as before". One that matches `:pending(_)`, `:completed` and `:dropped(_)` is refused until it has an arm for `:called_off(_)`.
5. **Stale data can be copied, and listed as completed,** unless the handler prevents it. It happened when a block was erased 2 ms into its handler, when a new queue (as after a restart) was given a block that a notice had covered, and when a handler that had made its copy failed at a deadline and was retried.
6. **One handler's panic ends the program,** with the other moves not run, unless the handler uses `tasks.isolated`.

### What's called proved
Seven slips were tried, each in a copy. The proofs refused five. These two left all 162 claims proved, and only the tests caught them:
- `let_others_run()` as the first statement of `run_handler`. The host can then erase the block or make the drive busy, or a cancel can arrive, after the checks and before the handler starts.
- A second method in handlers.stet that calls the handler, used by `Queue.attempt` on an erased block.

The committed code has neither. README.md said that both were ruled out, and is corrected in the next commit.
