# Notes

## Open questions about the spec
None.

## What must always hold
1. No paper receives a puzzle before its release time.
2. No paper has the same puzzle in two issues that stand, even under two numbers.
3. Each solution that a paper prints belongs to its previous puzzle in that series.
4. Everyone who was sent a faulty version gets its correction, and nobody else is sent a notice.
5. A package is held until its paper confirms it or a cancellation withdraws it, and a notice until it's confirmed or replaced, whatever crashes, disconnects or is closed.
6. Neither a canceled issue nor a holiday's puzzle costs a paper an ordinary puzzle: the sequence shifts to its next issue.
7. A holiday's puzzle never runs after its holiday, or more than its `early_days` before it, which is no days if it has none.
8. Only editors change the puzzles, and a paper sees and changes only its own feed. Nothing that it's told depends on a text that it hasn't been sent, with one exception: the note of a correction that gives a solution reaches only papers that were sent that solution, so a note on a body shows that its correction gave none.
9. No editor's command takes back an issue that the paper confirmed and that has gone to press, by the paper's current zone.
10. Editors and other papers are served however many connections one paper signs in on, and whatever refused connections go on sending. Nor does an editor's queuing stop a feed: when `QUEUE` is refused for lack of memory, papers still get their deliveries, and can confirm and cancel.
11. A follower is sent all that was due when its `PING` arrived, before that `PING`'s reply.
12. The forecast comes true. A paper that follows, and confirms at once, gets exactly the packages that `SCHEDULE` calls planned, and none for an empty issue, unless an editor or the paper changes something.
13. `SHORTAGES` agrees with `SCHEDULE`, and queuing `needed` ordinary puzzles in an entry's range clears that entry, if the series has room for them.
14. Looking changes nothing. `SCHEDULE`, `SHORTAGES` and `TRACE` make no package, and no text comes to count as sent.

## Other rules that a user would notice

### Queuing and correcting
- `QUEUE` looks for a duplicate before it looks at a holiday's date, at whether `early_days` has a holiday, and last of all at memory. So repeating an old request still gets `ERR duplicate`, on a full desk too.
- An `early_days` of `null` counts as left out, and so does a correction's `solution` of `null`.
- A correction changes only the texts, and a text that changes loses its old note. A puzzle's difficulty, holiday, `early_days` and place in the queue are fixed.
- A body stays its puzzle's for good, in every series. So if two puzzles were queued with each other's bodies, swap their solutions.
- No puzzle, series or paper is ever removed. To end a paper's service, enroll it with no series.

### What an issue gets
- A new subscriber starts at a series' first puzzle, and ordinary puzzles run in the order that they were queued. One outside the paper's range of difficulties is passed over. It comes back if the range is widened to include it while no later ordinary puzzle stands in that paper's packages.
- When a series runs dry, or a paper drops it, the next issue still carries the last solution.
- An issue with nothing at all to carry waits for a puzzle, until it goes to press or a later issue is sent. A puzzle that suits it goes out at once, and one that doesn't takes hardly longer to queue for that follower's being there.
- A later issue that has something goes ahead of an empty one. So with a dry queue, a holiday's puzzle that's released 70 days ahead leaves a follower nothing for the issues before it. And puzzles that are queued one at a time may run in every other issue, since each solution goes out alone.
- Which issue is the last before a holiday goes by the paper's days and cancellations when a package is made, and a paper that misses that issue doesn't get the puzzle. A paper that changes its days may get two puzzles for one holiday: if Wednesday's package has the first of two for Friday, and the paper then adds Fridays, Friday's has the second.

### New terms and cancellations
- A package counts as run unless its issue is canceled, so a paper that doesn't print one has to cancel that issue.
- New terms apply to the issues after the last that was sent. Packages that were sent still stand, even on a day that the paper has dropped, until it cancels them.
- A new zone moves every issue's press time, and with it a sent package's `late` and the deadline for canceling it. So for some hours after a move west, an issue that had gone to press by the old clocks can be withdrawn, and its puzzles are then sent again.
- An issue with no package can be canceled from two years ahead until its press time. One with a package can be canceled, even after its day, until a later issue with a package goes to press. Repeating a cancellation succeeds, whoever made it.
- Canceling an issue that was sent withdraws its package and every later one. The paper has to confirm that before it gets any of those puzzles again.

### Deliveries
- A text counts as sent once its package is made, even if the connection drops. So a paper may get a notice for a text that it never read, or for a puzzle that has since shifted to a later issue.
- A package that's sent again has the latest texts. A newer notice for the same text replaces an unconfirmed one, under a new id.
- Confirming a package that has been withdrawn, or a notice that has been replaced, succeeds and does nothing.

### A paper's 16 connections
- The oldest is the one that signed in first. A failed sign-in closes no other.
- A refused connection counts among them until its `ERR` line has been written, which takes time only if its peer is behind in reading.
- A connection that makes way for a newer one first gets the reply to a change that's being saved. If its peer is too far behind to be sent `ERR busy` at once, it's reset instead, perhaps partway through a line.
