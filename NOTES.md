# Notes

## Open questions about the spec
None.

## What must always hold
1. No paper receives a puzzle before its release time.
2. No paper has the same puzzle in two issues that stand, even under two numbers.
3. Each solution that a paper prints belongs to its previous puzzle in that series.
4. Everyone who was sent a faulty version gets its correction, and nobody else is sent a notice.
5. A package is held until its paper confirms it or a cancellation withdraws it, and a notice until it's confirmed or replaced, whatever crashes or disconnects.
6. A canceled issue costs a paper no ordinary puzzle: the sequence shifts to its next issue.
7. Only editors change the puzzles, and a paper sees and changes only its own feed. Nothing that it's told depends on a text that it hasn't been sent, except that a body's notice has a note only if that correction gave no solution.
8. No editor's command takes back an issue that the paper confirmed and that has gone to press, by the paper's current zone.
9. The note of a correction that gives a solution reaches only papers that were sent that solution.
10. However many connections one paper signs in on, editors and other papers are served, and closing one loses no delivery.
11. The forecast comes true. A paper that follows, and confirms at once, gets exactly the packages that `SCHEDULE` calls planned, and none for an empty issue, unless an editor or the paper changes something.
12. `SHORTAGES` agrees with `SCHEDULE`, and queuing `needed` ordinary puzzles in an entry's range clears that entry, if the series has room for them.
13. Looking changes nothing. `SCHEDULE`, `SHORTAGES` and `TRACE` make no package, and no text comes to count as sent.
14. A holiday's puzzle never runs after its holiday, or more than its `early_days` before it. One with no `early_days` runs only on the day.
15. A holiday's puzzle costs a paper no ordinary puzzle.
16. Refused connections keep no paper from its packages, and no editor out, whatever they go on sending.
17. An editor's queuing keeps no paper from its packages. When `QUEUE` is refused for lack of memory, papers still get their deliveries, and can confirm and cancel.
18. A follower is sent all that was due when its `PING` arrived, before that `PING`'s reply.

## Other rules that a user would notice
- An issue goes to press as its day begins in the paper's time zone. Lead time is in elapsed hours, so a change of the clocks doesn't shorten it.
- A puzzle's release time is each paper's own: its lead time before the issue goes to press. There's no national embargo on top of that.
- A package is made when its paper is following, between the release time and press time. An issue that's missed gets none, and costs the paper no ordinary puzzle.
- A package counts as run unless its issue is canceled, so a paper that doesn't print one has to cancel that issue.
- A new subscriber starts at a series' first puzzle. Ordinary puzzles run in the order that they were queued. One outside the paper's range of difficulties is passed over. It comes back if the range is widened to include it while no later ordinary puzzle stands in that paper's packages.
- A holiday's puzzle takes an ordinary one's place, and the ordinary ones resume after it. With `early_days`, it's for the paper's last issue on or before the holiday that isn't canceled, if that's at most so many calendar days before. Of several that suit one issue, it takes the one with the earliest holiday, and of those the first that was queued. The others aren't moved.
- Which issue is the last goes by the paper's days and cancellations when a package is made. If that issue is missed, or its package was made before the puzzle was queued or a later issue was canceled, the paper doesn't get the puzzle.
- A paper that changes its days may get two puzzles for one holiday. If Wednesday's package has the first of two for Friday, and the paper then adds Fridays, Friday's has the second. It never gets the first again.
- `QUEUE` looks for a duplicate before it looks at a holiday's date, at whether `early_days` has a holiday, and last of all at memory. So repeating an old request still gets `ERR duplicate`, on a full desk too. An `early_days` of `null` counts as left out. A puzzle that an older build saved with a past holiday stays, and never runs.
- A puzzle that suits a waiting follower goes out at once. One that doesn't takes hardly longer to queue for that follower's being there.
- The release time is the editors' deadline. A package is never added to once it's made, and one with only a solution doesn't wait for a puzzle. But an issue with nothing at all to carry waits for a puzzle until it goes to press or a later issue is sent.
- A later issue that has something goes ahead of an empty one. So with a dry queue, a holiday's puzzle that's released 70 days ahead leaves a follower nothing for the issues before it. And puzzles that are queued one at a time may run in every other issue, since each solution goes out alone.
- When a series runs dry, or a paper drops it, the next issue still carries the last solution.
- New terms apply to the issues after the last that was sent, except that a new zone moves every issue's press time. Packages that were sent still stand, even on a day that the paper has dropped, until it cancels them.
- A sent package's `late`, and the deadline for canceling it, follow the paper's current zone. So for some hours after a move west, an issue that had gone to press by the old clocks can be withdrawn, and its puzzles are then sent again.
- An issue with no package can be canceled from two years ahead until its press time. One with a package can be canceled, even after its day, until a later issue with a package goes to press. An editor can cancel it only if it's the paper's last, and either hasn't gone to press or is unconfirmed. A cancellation can't be undone, and repeating one succeeds, whoever made it.
- Canceling an issue that was sent withdraws its package and every later one. The paper has to confirm that before it gets any of those puzzles again.
- A text counts as sent once its package is made, even if the connection drops or the issue is canceled. So a paper may get a notice for a text that it never read, or for a puzzle that has since shifted to a later issue.
- A package that's sent again has the latest texts. A newer notice for the same text replaces an unconfirmed one, under a new id.
- Confirming a package that has been withdrawn, or a notice that has been replaced, succeeds and does nothing.
- A correction changes only the texts. A puzzle's difficulty, holiday, `early_days` and place in the queue are fixed, and no puzzle, series or paper is ever removed. To end a paper's service, enroll it with no series.
- A text that changes loses its old note, and one that doesn't keeps it. That includes a note that an older build saved on a body, though it came with a solution. A `solution` of `null` counts as left out.
- Two bodies are the same only if they match byte for byte. A copy with one more space or line break is a new puzzle, and a paper can run both.
- A body stays its puzzle's for good, even once it's corrected, so neither `QUEUE` nor `CORRECT` can give it to another, in any series. If two puzzles were queued with each other's bodies, swap their solutions.
- `SCHEDULE` shows a canceled issue whatever its date, even on a day that the paper has since dropped. An issue that went to press with no package is left out.
- An issue can still get a package if it's on the paper's calendar, isn't canceled, hasn't gone to press, and is later than every issue that stands. `SHORTAGES` counts only those, so it leaves out one that's empty because a later one was sent.
- A report shows the saved data as it was when its request was read. Other connections are served while `SHORTAGES` works, and if the server stops first, the connection is closed with no reply.
- `TRACE` lists a paper whose package was withdrawn, since the text still counts as sent.
- A paper's oldest connection is the one that signed in first. A failed sign-in closes no other, and one that has ended no longer counts.
- A refused connection counts among its paper's 16 until its `ERR` line has been written, which takes time only if its peer is behind in reading.
- A connection that makes way for a newer one first gets the reply to a change that's being saved. If its peer is too far behind to be sent `ERR busy` at once, it's reset instead, perhaps partway through a line.
