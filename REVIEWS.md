# Reviews

## 2027-01-07, at 4621844

Two bugs were found, and neither is in the choice of puzzles or the new `early_days`.

### Bugs, worst first

**1. Repeating a `CORRECT` after a lost reply can send a paper the answer early.**

Input: a paper has been sent the body of x 1, and not its solution. Then:

1. An editor sends `CORRECT x 1 {"body":"b2","solution":"PIANO","note":"The answer is PIANO"}`. It's saved, but say that the reply is lost.
2. Another editor sends `CORRECT x 1 {"body":"b3"}`.
3. The first editor repeats the line of step 1.

Right answer: the paper never reads that note. README.md says that every request is safe to repeat after a lost reply, and rule 9 of NOTES.md keeps the note of a correction of both texts from papers that lack the solution.

What it did: step 3 got `OK 1`, and the paper was sent `CORRECTION 4 {"series":…,"number":1,"part":"body","version":4,"text":"b2","note":"The answer is PIANO"}`. That also undid the second editor's correction, and neither editor was told. Without step 2, the repeat gets `OK 0` and sends nothing.

**2. Queuing a batch takes minutes while papers are waiting for puzzles that it doesn't have.**

Input: series x has 3,000 puzzles of difficulty 5. Some daily papers take it with a `hardest` of 2 and a lead of 48 hours, so they've run short. An editor queues 1,000 more of difficulty 5, one after another.

Right answer: about a second, as it takes when those papers are signed in but not following. None of the puzzles suits them, and nothing is sent.

What it did: with 500 of them following it took 44 s, and with 2,000 it took 171 s, with the server's core busy throughout. With 5,000 such followers of 20 series of 4,000 puzzles, each `QUEUE` took 5 s. With 5,000 followers that had all of their packages, 200 took 1 s.

### For the owner to decide

Each was seen on the built server. Most follow from a rule in NOTES.md, and may be deliberate.

- **Full memory stops the papers' packages too.** README.md says only that `QUEUE` and `CORRECT` get `down`. With a limit of 256 MB, filled by about 3,000 large puzzles, three of five papers got `ERR down` in place of a package that was due, and again 30 s later. `ENROLL` got it too. No command frees memory.
- **The order of queuing can blank ten weeks.** A daily with a lead of 70 days follows an empty series. The editor queues a holiday's puzzle for 70 days ahead, and then 70 ordinary ones. The 69 issues before the holiday stay empty, and `SHORTAGES` doesn't list them.
- **A package that was printed but not confirmed can run twice.** After press time, an editor's `CANCEL` gets `OK`, the paper's late `CONFIRM` gets `OK` too, and its next issue has the same puzzle. A confirmed one can too, if the editor first moves the paper west.
- **A daily that cancels a holiday's issue late loses the puzzle, despite `early_days`.** Once it has the package for the day before, it's too late. With a lead of 90 days, Christmas has to be canceled by late September.
- **A paper that adds a day can get two puzzles for one holiday.** That's the open question in NOTES.md.
- **Shortening a lead doesn't hold back a package that's already made.** After a cut from 9 days to 1 hour, and a new token, the paper was sent an unconfirmed package 8 days before its issue.
- **A paper can confirm a notice that it was never sent,** by an id that `STATUS` lists. It's then never sent that correction.

NOTES.md also says that a puzzle outside a paper's range "doesn't come back". It does if the range is widened before the paper gets a later ordinary puzzle, which seems harmless.

### What was tried, and held

- 600 random histories of 150 steps, against a model written for this review: holidays with and without `early_days`, cancellations, corrections and new terms in eight zones, with 438 kills. Every delivery, reply, schedule and shortage matched. These ran on the real clock, so only a change of zone took an issue past its press time.
- A year of deadlines in every zone, against the system's database. Only 13 names differed, by an hour, in Canada, Cuba and Morocco. The server's database is the newer (2026f against 2025b), so that isn't counted. A follower was woken at a real release time, and not before.
- Malformed and odd JSON, dates from the year 0 to 9999, texts that look like protocol lines, strangers, and a package of 40 items with the largest texts.
- 20,000 puzzles in a series, 5,000 followers released and corrected at once, and four `SHORTAGES 366` at once.
- Data from the first build and from the last before `early_days`, a linked data folder, one replaced while in use, and a second server on the same data. With its log cut short, the server starts from what's left and logs that.
