# Reviews

## 2027-01-07, at 4621844

Two bugs were found, and neither is in the choice of puzzles or the new `early_days`.

### Bugs, worst first

**1. Repeating a `CORRECT` after a lost reply can send a paper the answer early.**

Input: a paper has been sent the body of x 1, and not its solution. Then:

1. An editor sends `CORRECT x 1 {"body":"b2","solution":"PIANO","note":"The answer is PIANO"}`. It's saved, but say that the reply is lost.
2. Another editor sends `CORRECT x 1 {"body":"b3"}`.
3. The first editor repeats the line of step 1.

Right answer: the paper never reads that note. README.md says that every request is safe to repeat after a lost reply, and rule 9 of NOTES.md keeps the note of a correction of both texts from papers that lack the solution.

What it did: step 3 got `OK 1`, and the paper was sent `CORRECTION 4 {"series":…,"number":1,"part":"body","version":4,"text":"b2","note":"The answer is PIANO"}`. That also undid the second editor's correction, and neither editor was told. Without step 2, the repeat gets `OK 0` and sends nothing.

**2. Queuing a batch takes minutes while papers are waiting for puzzles that it doesn't have.**

Input: series x has 3,000 puzzles of difficulty 5. Some daily papers take it with a `hardest` of 2 and a lead of 48 hours, so they've run short. An editor queues 1,000 more of difficulty 5, one after another.

Right answer: about a second, as it takes when those papers are signed in but not following. None of the puzzles suits them, and nothing is sent.

What it did: with 500 of them following it took 44 s, and with 2,000 it took 171 s, with the server's core busy throughout. With 5,000 such followers of 20 series of 4,000 puzzles, each `QUEUE` took 5 s. With 5,000 followers that had all of their packages, 200 took 1 s.

### For the owner to decide

Each was seen on the built server. Most follow from a rule in NOTES.md, and may be deliberate.

- **Full memory stops the papers' packages too.** README.md says only that `QUEUE` and `CORRECT` get `down`. With a limit of 256 MB, filled by about 3,000 large puzzles, three of five papers got `ERR down` in place of a package that was due, and again 30 s later. `ENROLL` got it too. No command frees memory.
- **The order of queuing can blank ten weeks.** A daily with a lead of 70 days follows an empty series. The editor queues a holiday's puzzle for 70 days ahead, and then 70 ordinary ones. The 69 issues before the holiday stay empty, and `SHORTAGES` doesn't list them.
- **A package that was printed but not confirmed can run twice.** After press time, an editor's `CANCEL` gets `OK`, the paper's late `CONFIRM` gets `OK` too, and its next issue has the same puzzle. A confirmed one can too, if the editor first moves the paper west.
- **A daily that cancels a holiday's issue late loses the puzzle, despite `early_days`.** Once it has the package for the day before, it's too late. With a lead of 90 days, Christmas has to be canceled by late September.
- **A paper that adds a day can get two puzzles for one holiday.** That's the open question in NOTES.md.
- **Shortening a lead doesn't hold back a package that's already made.** After a cut from 9 days to 1 hour, and a new token, the paper was sent an unconfirmed package 8 days before its issue.
- **A paper can confirm a notice that it was never sent,** by an id that `STATUS` lists. It's then never sent that correction.

NOTES.md also says that a puzzle outside a paper's range "doesn't come back". It does if the range is widened before the paper gets a later ordinary puzzle, which seems harmless.

### What was tried, and held

- 600 random histories of 150 steps, against a model written for this review: holidays with and without `early_days`, cancellations, corrections and new terms in eight zones, with 438 kills. Every delivery, reply, schedule and shortage matched. These ran on the real clock, so only a change of zone took an issue past its press time.
- A year of deadlines in every zone, against the system's database. Only 13 names differed, by an hour, in Canada, Cuba and Morocco. The server's database is the newer (2026f against 2025b), so that isn't counted. A follower was woken at a real release time, and not before.
- Malformed and odd JSON, dates from the year 0 to 9999, texts that look like protocol lines, strangers, and a package of 40 items with the largest texts.
- 20,000 puzzles in a series, 5,000 followers released and corrected at once, and four `SHORTAGES 366` at once.
- Data from the first build and from the last before `early_days`, a linked data folder, one replaced while in use, and a second server on the same data. With its log cut short, the server starts from what's left and logs that.

## 2027-01-07, at 8c44f83

This review looked where the last one didn't: days and years passing, and slow or racing clients. It found one small bug. The code hasn't changed since the last review, so its two bugs are still open.

### Bug

**3. A `PING` just after a release time is answered before the package that's due.**

Input: 2,000 dailies take 10 series of 2,000 puzzles, with one zone and a lead of 24 hours. Each follows, and confirms all that it's sent. Their next release time passes, and 0.2 s later each sends `PING`.

Right answer: `PACKAGE 2 …`, and then `OK`. README.md says that all that's due is sent before the reply, so that a client that polls can tell when it's done.

What it did: 1,236 of them got `OK` first, and the package after it. A client that hangs up at that `OK` goes without until its next poll, though nothing is lost. It happens only on a connection that was following before the release time. On an idle server it happened 2 ms after that time, and not 20 ms after. With 4,900 other followers short of puzzles in 20 series of 4,000, it still happened 3 s after.

### For the owner to decide

Each was seen on the built server.

- **One paper can still lock everyone out, despite rule 10 of NOTES.md.** If it signs in, sends a blank or unknown line and keeps writing, the connection keeps its slot for about 9 s, and doesn't count among its 16. With 386 slots and a few hundred such connections a second, editors and another paper got `ERR busy` in 10 of 12 tries. A stranger can do the same with a wrong token. It isn't counted as a bug, since it's the listener's way of closing.
- **Memory fills up with time alone.** With a limit of 256 MB, 1,000 dailies of 10 series and only 8,000 tiny puzzles, 132 followers were cut off on day 152, in place of their packages. A restart helped. At that rate, a desk at README.md's limits grows by about 4 GB a year, and no command frees any of it.
- **A clock that's briefly ahead stops a follower's feed until that date.** With the clock a year ahead, a follower got a package for next year. Once the clock was right it got no more, and `SHORTAGES 30` gave `[]`. Canceling next year's issue brought the feed back, but that can't be undone.
- **Going back to a copy of the data uses ids again.** A paper that had packages 1 to 4 was then sent `CORRECTION 3` and a different `PACKAGE 4`, which README.md tells it to ignore as repeats. It was also sent two puzzles again, and `CORRECT` of one that it had got `OK 0`. No document says how to restore.
- **A note can't be taken back without changing the text.** After `CORRECT x 1 {"body":"b","note":"It is PIANO"}`, the same body with another note, or with none, gets `OK 0`. A paper that connected afterward was sent the first note.
- **A client that sends a large batch before it reads is reset after a minute.** That was 400 of the largest `QUEUE`s, each followed by its `SHOW`.

### What was tried, and held

The build was unchanged. To let days pass, its process was given a shifted clock. Bug 3 was seen on the real clock too.

- 450 random histories of 300 steps, against a new model, with about 1,300 kills and shutdowns. They stopped at release and press times and just before them, in ten zones, in seasons when the clocks change, and around February 29 and the start of 2038. Every delivery, `late`, cancellation, schedule, `STATUS` and shortage matched.
- Three editors correcting while 30 papers confirmed and canceled on two connections each, through 40 kills and shutdowns. Each paper ended with an unbroken sequence, and the latest of every text that it had seen.
- Six years of 30 dailies with 20 series. A package's cost grew from 2 ms to 13 ms, and by then each wrote about 0.7 MB. A backlog of 20,000 notices was delivered.
- Floods of pipelined requests, followers that stop reading, half-closed connections, the five silent minutes, writes that fail and then recover, and queuing and a shutdown during a `SHORTAGES` of 98,000 entries.
