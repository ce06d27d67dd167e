# Notes

## Open questions about the spec
1. **May a puzzle move to another issue once it has been sent?** The spec says that a canceled issue shifts the sequence, and also that no puzzle is assigned to two issues. We read the second as "two issues that stand". Canceling an issue that was sent withdraws its package and every later one, and the paper has to confirm that before it gets any of those puzzles again.
2. **What is a puzzle's release time?** We take it to be the paper's own: its lead time before the issue's day begins in its time zone. There's no national embargo on top of that.
3. **What if a paper doesn't publish on a holiday?** It doesn't get that holiday's puzzle. The other choice is to run it in the nearest issue, which would let one paper print it before the rest.
4. **What is difficulty for?** Each paper takes a range of difficulties from a series, and puzzles outside it are passed over.
5. **What did a paper "run"?** The server can't see the press. A package counts as run unless its issue is canceled, so a paper that doesn't print one has to cancel that issue.

## What must always hold
1. No paper receives a puzzle before its release time.
2. No paper has the same puzzle in two issues.
3. Each solution that a paper prints belongs to its previous puzzle in that series.
4. Everyone who was sent a faulty version gets its correction, and nobody else is sent a notice.
5. A package is held until its paper confirms it or the issue is canceled, whatever crashes or disconnects.
6. A canceled issue costs a paper no ordinary puzzle: the sequence shifts to its next issue.
7. Only editors change the puzzles, and a paper sees and changes only its own feed.
