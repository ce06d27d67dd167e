# Embargoed puzzle syndication

This is a TCP server that feeds a puzzle desk's puzzles to its newspapers. Editors queue puzzles in series. Each paper is sent a *package* for each of its issues, which has its next puzzles and the solutions to its last ones. The server holds a package until the paper confirms it. Canceling an issue shifts the sequence, and a correction is sent to just the papers that had the faulty text.

Each paper has its own calendar. An issue *goes to press* as its day begins in the paper's time zone. Its *release time* is the paper's lead before that, in elapsed hours, and there's no national embargo on top. The package is made between those two times, while the paper is connected and *following*. An issue that's missed gets no package, and costs the paper no ordinary puzzle. NOTES.md has the finer rules.

## Running it

Build the server and start it:

    stet build
    export EDITOR_TOKENS=eve:use-32-random-hex-digits-instead
    tmp/main --listen 127.0.0.1:7400 --data data

EDITOR_TOKENS is a comma-separated list of `name:token`. The server saves each change in the data folder before it replies or sends anything about it. It speaks plain TCP, so put it behind a TLS proxy or on a private network.

## Feeding a paper

Run these examples in order, in bash, from another terminal. Each is followed by all that it prints, starting with the `OK` for the sign-in. They were run on 2027-01-07, so your dates will differ.

First, an editor adds a series, queues two riddles, and enrolls a paper that comes out twice a week and wants its puzzles a week ahead:

```bash
talk() { exec 3<> /dev/tcp/127.0.0.1/7400; printf '%s\n' "$@" >&3; timeout 1 cat <&3; exec 3>&-; }
desk() { talk 'EDITOR use-32-random-hex-digits-instead' "$@"; }

desk 'SERIES riddles' \
  'QUEUE riddles {"difficulty":1,"body":"What has keys but no lock?","solution":"A piano"}' \
  'QUEUE riddles {"difficulty":2,"body":"What has a neck but no haed?","solution":"A bottle"}' \
  'ENROLL herald {"calendar":{"zone":"America/Chicago","days":["wed","sun"],"lead_hours":168},"series":{"riddles":{}}}'
token=$(desk 'TOKEN herald' | tail -1 | cut -c4-)
```

    OK
    OK
    OK 1
    OK 2
    OK

The paper signs in with its token and follows. It's sent the packages for its next two issues, and confirms each:

```bash
talk "PAPER herald $token" FOLLOW 'CONFIRM 1' 'CONFIRM 2'
```

    OK
    OK
    PACKAGE 1 {"issue":"2027-01-10","late":false,"items":[{"series":"riddles","puzzle":{"number":1,"version":1,"difficulty":1,"text":"What has keys but no lock?"}}]}
    OK
    PACKAGE 2 {"issue":"2027-01-13","late":false,"items":[{"series":"riddles","puzzle":{"number":2,"version":1,"difficulty":2,"text":"What has a neck but no haed?"},"solution":{"number":1,"version":1,"text":"A piano"}}]}
    OK

The editor corrects the typo, and learns that one paper had it. That paper gets a notice when it next follows:

```bash
desk 'CORRECT riddles 2 {"body":"What has a neck but no head?","note":"A typo."}'
talk "PAPER herald $token" FOLLOW
```

    OK
    OK 1
    OK
    OK
    CORRECTION 3 {"series":"riddles","number":2,"part":"body","version":2,"text":"What has a neck but no head?","note":"A typo."}

## An editor's morning check

Ask who will run short in the next week, and look at that paper's issues:

```bash
desk 'SHORTAGES 7' "SCHEDULE herald $(date +%F) $(date -d '+14 days' +%F)"
```

    OK
    OK [{"paper":"herald","series":"riddles","issue":"2027-01-17","deadline":"2027-01-10T06:00:00Z","needed":2,"easiest":1,"hardest":5}]
    OK [{"issue":"2027-01-10","state":"confirmed","items":[{"series":"riddles","puzzle":1}]},{"issue":"2027-01-13","state":"confirmed","items":[{"series":"riddles","puzzle":2,"solution":1}]},{"issue":"2027-01-17","state":"planned","items":[{"series":"riddles","solution":2}]},{"issue":"2027-01-20","state":"empty","items":[]}]

So the herald needs two more riddles, and the first by 06:00 UTC on January 10. Queue them, and check again. Then see who still has to be phoned about the typo:

```bash
desk 'QUEUE riddles {"difficulty":1,"body":"What gets wetter as it dries?","solution":"A towel"}' \
  'QUEUE riddles {"difficulty":3,"body":"What has hands but never claps?","solution":"A clock"}' \
  'SHORTAGES 7' 'TRACE riddles 2'
```

    OK
    OK 3
    OK 4
    OK []
    OK [{"paper":"herald","issue":"2027-01-13","unconfirmed":["body"]}]

Nobody is short now, but the herald has that riddle in its issue of January 13, and hasn't confirmed the correction.

**Queue before the deadline.** After it, a paper that's following is sent each issue as soon as it has anything to carry, even just a solution, and a package is never added to.

## A holiday's puzzle

A puzzle with a `"holiday"` takes an ordinary puzzle's place in the issue of that date, which most weekly papers don't have. Add `"early_days"` to let it run up to that many days sooner:

```bash
desk 'QUEUE riddles {"difficulty":1,"holiday":"2027-12-25","early_days":6,"body":"What do elves learn at school?","solution":"The elf-abet"}'
```

    OK
    OK 5

Each paper then gets it in its **last issue on or before the holiday**, not counting canceled issues, if that issue is at most `early_days` calendar days before. Otherwise that paper doesn't get it. Christmas 2027 is a Saturday, so the herald gets this one on Wednesday the 22nd. A daily gets it on the day, or on the 24th if it cancels the 25th.

- It has to be in the paper's range of difficulties, and its solution follows in the next issue. The ordinary puzzles resume after it, and none is lost.
- If several holidays' puzzles suit one issue, with or without `early_days`, it takes the one with the earliest holiday, and of those the first that was queued. The others aren't moved to another issue.
- A package that has been made stays as it is. So queue the puzzle, and cancel the holiday's issue, before the release time of the issue that should carry it.

## The protocol

A request is one line of UTF-8: some words, and for three commands a JSON object. Its reply is one line, `OK …` or `ERR word …`. The first line signs in, as `EDITOR token` or `PAPER name token`. A name has up to 40 of `a-z`, `0-9` and `-`, and a date is `yyyy-mm-dd`.

| An editor sends | What it does | After `OK` |
|-|-|-|
| `SERIES name` | Adds a series | |
| `QUEUE series {"difficulty", "body", "solution", "holiday", "early_days"}` | Adds a puzzle. The difficulty is 1 to 5. The holiday's date is optional, and so is `early_days`, a whole number from 1 to 14. A holiday before today in UTC gets `ERR bad holiday`, as does `early_days` with no holiday | Its number |
| `SHOW series number` | Reads a puzzle back, with its `holiday` and `early_days` if it has them | JSON |
| `CORRECT series number {"body", "solution", "note"}` | Replaces one text or both. The note is optional. If a solution is given, the note goes with that alone, and is dropped if the solution doesn't change. Otherwise it goes with the body | How many papers get a notice |
| `ENROLL paper {"calendar", "series"}` | Adds a paper, or replaces its terms, as above. A series may have an `"easiest"` and a `"hardest"` difficulty | |
| `TOKEN paper` | Gives a paper a new token, and cuts off the old one | The token |
| `PAPERS` | Lists the papers | JSON |
| `SCHEDULE paper from to` | Lists what each of a paper's issues carries, or will | JSON |
| `SHORTAGES days` | Lists who will run short of what, and by when | JSON |
| `TRACE series number` | Lists the papers that were sent a puzzle | JSON |
| `STATUS paper`, `CANCEL paper date`, `PING` | The same as below | |

**A body's note is read by papers that don't have the solution yet,** so keep the answer out of it.

The three reports change nothing, and are never cut short. Each shows the saved data as it was when its request was read. A *forecast* is what a paper would be sent if it followed from now on, confirmed each delivery at once, and nothing else changed. A package *stands* from when it's made until a cancellation withdraws it.

- `SCHEDULE` lists the issues between the two dates, inclusive, with the numbers of their puzzles and solutions. An issue is `sent` if its package stands and is unconfirmed, `confirmed`, `canceled`, `planned` if the forecast gives it a package, or `empty` if it hasn't gone to press and will get none. A canceled issue is shown whatever its date, even on a day that the paper has since dropped, and one that went to press with no package is left out. `to` can't be before `from`, or over 366 days after today in UTC.
- `SHORTAGES` looks at the issues that can still get a package, and whose release time is past or within `days`, from 1 to 366. Those are on the paper's calendar, aren't canceled, haven't gone to press, and are later than every issue whose package stands. It lists each paper and series that it takes, where the forecast leaves any of those without a puzzle, in order of deadline, paper and series. An entry has the first such `issue`, its release time as the `deadline`, how many puzzles are `needed`, and the paper's range. One puzzle can serve every paper that it suits. The report takes about 0.2 s for 500 papers with 10 series of 4,000 puzzles, and about 10 s at the limits below, or 90 s if all of those puzzles are for the coming year's holidays, with `early_days`. Other connections are served meanwhile, and if the server stops first, the connection is closed with no reply.
- `TRACE` lists each paper that counts as having been sent the puzzle's body or solution, by name, even if its package was withdrawn. It has the `issue` and the `solution_issue` whose packages stand with them, if any, and the parts of which the paper has an `unconfirmed` notice.

| A paper sends | What it does |
|-|-|
| `FOLLOW` | Starts the deliveries on this connection, from the oldest that's unconfirmed |
| `CONFIRM id` | Says that the paper has that delivery, and will act on it |
| `CANCEL date` | Says that the issue won't come out, or didn't, or won't carry its package |
| `STATUS` | Gives its terms, upcoming cancellations, next issue, release time and unconfirmed ids, as JSON |
| `PING` | After `FOLLOW`, all that was due when it arrived is sent before the reply, however busy the server is. So a client that polls can use it to tell when it's done |

After `FOLLOW`, deliveries arrive between the replies, as `KIND id {…}`. Each is sent on every new connection until it's confirmed, so use its id to ignore a repeat. The next package waits until all before it are confirmed.

- `PACKAGE` is what one issue carries. An item may lack its `puzzle` or its `solution`. `late` is true if the issue has gone to press: confirm the package if it was printed, and otherwise cancel the issue.
- `WITHDRAWN` has the `issues` whose packages are void after a cancellation. Those that will still come out get new ones.
- `CORRECTION` has the new text of a `body` or a `solution` that the paper was sent.

| `ERR` | Means |
|-|-|
| `bad …`, `missing …`, `full …` | An argument is malformed, names nothing, or is over a quota |
| `duplicate series number` | That puzzle already has, or had, this body, byte for byte. A copy with one more space is a new puzzle |
| `too_late` | The issue can't be canceled, since it, or a later one that would shift, has gone to press |
| `ask_paper` | The paper has later packages, or it confirmed this one and the issue has gone to press. So it has to cancel the issue itself |
| `unknown`, `denied`, `too_long`, `busy` | The command or token is wrong, the line is too long, or try later. `busy` also ends a paper's oldest connection. The connection is closed |
| `down` | The change may or may not have been saved. The connection is closed |

Every request can be repeated after `down`, `busy` or a lost reply. But the last correction wins, so **repeating a `CORRECT` can undo a change that was made in between,** and so can repeating an `ENROLL`. If another editor may have been at work, look first with `SHOW` or `STATUS`.

The limits are 200 series of 20,000 puzzles, 32 KiB for a text, 500 bytes for a note, 5,000 papers with 20 series each, and a lead of 1 hour to 90 days. A connection that isn't following is closed after five silent minutes.

A paper may be signed in on 16 connections, following or not. A further sign-in succeeds, and that paper's oldest connection is sent `ERR busy` and closed. Editors have no such limit.

When a refusal closes a connection, a client that stops at its bad line and reads gets its earlier replies and the `ERR` line. One that keeps writing may be reset instead. The server discards what such clients send for up to 8 s, and for only the 16 that were refused last, so they can't fill it.

## Memory

All of the data has to fit in memory, and no command frees any. The limit is the container's or the machine's, unless `STET_MEMORY` sets it. **To give the server more, restart it on the same data with a higher limit,** such as `STET_MEMORY=4G`, on a machine that has that much. Its log warns when half is used.

- **`QUEUE` is refused first,** with `ERR down`, to leave room for the feeds. That's at 70% of the limit, less 13 MB for the largest packages and 32 KB for each paper. With 256 MB and a few papers, about 2,600 of the largest puzzles fit. Papers are still sent their deliveries, and can confirm and cancel. The editors' other commands work too, so `ENROLL`, or a `CORRECT` that lengthens a text, can use some of that room. A desk that an older build filled has none, and needs a higher limit.
- **The papers' history grows too,** by 50 to 120 bytes for each series in each issue. That's up to 1 MB a day for 1,000 dailies with 10 series, and 2 to 4 GB a year at the limits. With 256 MB, those dailies would use up the room in a few weeks, so add memory as soon as `QUEUE` is refused.
- **When the room is gone,** at 75% of the limit, any change that adds data gets `ERR down`. Followers get that in place of their packages, and a little earlier, a large package may end in `ERR busy` or a reset. Nothing that was saved is lost, but an issue that goes to press meanwhile gets no package.

## Known limits

**A clock that's briefly ahead can stop a follower's feed until that date.** The follower is sent a package for a far-off issue, and no earlier issue can get one after it. `SHORTAGES` doesn't list those issues either. Canceling the issue that it was sent brings the feed back, though a cancellation can't be undone.

**Going back to a copy of the data uses delivery ids again, and sends puzzles again.** The server forgets all that it sent after the copy was made. So a paper that ignores repeated ids may miss new deliveries, and may not be told of a correction to a puzzle that it has.

**A note can't be changed or removed without changing its text.** A `CORRECT` with the same text and another note, or none, gets `OK 0`, and the first note stays.

**A flood of strangers can still slow the server,** since it has to accept and refuse each one, and nothing limits their rate. Strangers that never finish a first line can also take every free connection. Newcomers then push them out, but a client that's slow to sign in may be pushed out too, and in a fast enough flood a new one may have to wait, get `ERR busy` or be reset. Those that are signed in keep their connections. If strangers can reach the port, limit them at a firewall or the proxy.

**Only one server can use a data folder.** A second one exits with code 3. Once a puzzle has `early_days`, a build from before that option won't start on the data.

## What's proved

`stet prove` proves the rules in the next four lists for every input. They are about the packages that the server makes, since it can't know what a paper prints. If a paper prints a package that was withdrawn, its puzzles may run twice.

Each rule goes by the paper's terms and cancellations at the time. So a package that has been made is still sent after its paper's lead is shortened, and a move west can put an issue back before its press time.

**Every change to the stored data keeps these rules,** even one by a command that's added later:

- No package is made before its issue's release time, or for a canceled issue. Each is for a later issue than all that stand, and none is empty.
- No paper has a puzzle in two packages that stand. Each solution is to the puzzle before it in that paper's packages, in that series.
- No two puzzles have the same body, byte for byte, and none is given a body that another once had.
- No puzzle is queued for a holiday that's already past in UTC.
- The server's record of what a paper has gains just what a new package carries, and loses only the issues that a `WITHDRAWN` lists. After a withdrawal, no package stands or is held from the canceled issue on.
- A delivery is held until its paper confirms it, unless it's a package that's withdrawn, or a notice that's replaced by a newer one of the same text. A paper's ids are never used twice, unless you go back to a copy of the data.
- A text counts as sent to a paper once a package for that paper has carried it, even one that was withdrawn, and in no other way. When a text changes, a notice is held for exactly those papers.

**A paper can see and change only its own feed:**

- Nothing that a paper is told depends on a text that it hasn't been sent, or on another paper's feed. That covers its deliveries, `STATUS` and refusals, but not timing, a panic or `ERR down`. It can learn how many puzzles were queued before one of its own, that none suited an issue, and that a correction with a note on the body gave no solution.
- A paper can't read the note of a correction that gives a solution, changed or not, unless it was sent that solution.
- A paper's commands change no puzzle, and no other paper's feed. It can't use the editors' commands, which need a token that the library has accepted as an editor's.
- A connection acts only for the paper that it signed in as, and only while its token is the current one.
- A delivery counts as confirmed only if its paper sent `CONFIRM` with that id. The paper is taken at its word, even for a delivery that it hasn't been sent yet.

**Today's commands choose and send puzzles by these rules:**

- Press time is the first moment at which the paper's clocks reach the issue's day, and release time is exactly its lead before that. The proof trusts the time zone database that's built in, and covers the years 1 to 9998.
- A puzzle that's chosen for a paper is within its range of difficulties.
- A holiday's puzzle is never chosen for an issue after its holiday, or more than its `early_days` before it. If it has `early_days`, it's chosen only for the paper's last issue on or before the holiday that isn't canceled. Otherwise it's chosen only for the day itself.
- If any holidays' puzzles suit an issue and haven't run, the issue gets the one with the earliest holiday, and of those the first that was queued. Otherwise it gets the next ordinary puzzle that suits.
- Neither a holiday's puzzle nor a withdrawn package moves a paper on among the ordinary puzzles.
- If a series has nothing for a paper's open issues, a new puzzle can fill one of them only if it passes the server's test for waking that paper.
- No editor's command takes back a confirmed package whose issue has gone to press.
- A package has every series that has something for its issue, including each solution that's owed. Each puzzle and solution is filled in with its own latest text and version.
- A follower's `PING` gets `OK` only after the server has read the clock again, found no package due by it, and found no held delivery later than the last that it sent on that connection.
- The server's list of a paper's connections never has more than 16. A sign-in always joins it, and pushes out only the oldest of that paper's 16. Refused connections that are closing have one such list between them.

**The desk's reports agree with the feed in these ways:**

- Given one series and a list of issues, the forecast gives each issue just what the feed would, if the feed took those issues in turn.
- If that forecast leaves some issues without a puzzle, queuing that many suitable ordinary puzzles leaves none without. The proof assumes that a paper's packages have only puzzles that were queued.
- A schedule is in date order, and within its dates. It calls an issue `sent` exactly when its package stands and is unconfirmed, and `confirmed` exactly when it stands and is confirmed.
- A trace lists just the papers that count as having been sent either text, with the issues that stand, and just the notices that are unconfirmed.
- No report changes the stored data.

**The proofs trust the store, the listener and the other libraries** to do what they say. They also trust that data from an older build keeps the rules, and it may not: it can have two puzzles with one body, or a body with a note that came with a solution. The rules in src/change_rules.stet are checked at run time as well, and a change that broke one wouldn't be saved. Those in src/valid_states.stet aren't checked then. A server that refused every command would keep most of the proved rules, so it's the tests that show that this one doesn't.

## What's only tested

`stet test --scripts` checks these, and no proof covers them:

- A paper gets each package when its release time comes, and a follower is sent all that's held for it, including corrections. Nothing is lost in a crash or a race.
- A waiting follower is woken for a puzzle that suits it, and for no other.
- A cancellation shifts no later issue that has gone to press, and each cancellation gets the reply that the rules call for.
- `QUEUE` and `CORRECT` store what they're given, and `CORRECT` returns the right count. `early_days` with no holiday is refused, and so is a series or a paper that's over the quota.
- Requests are parsed correctly, and the JSON on the wire is right, including `late` and a notice's text and note.
- A paper's 17th sign-in closes its oldest connection, and a connection that has ended no longer counts.
- Refused connections keep nobody out, and a refused client gets its last lines.
- Papers are still fed once `QUEUE` is refused for lack of memory.
- The feed takes the same issues as the forecast, so the forecast comes true as a whole.
- A schedule's items and its other states are right, and so are the entries of `SHORTAGES`, the order of a trace and the reports' refusals.
- The reports are quick on a large desk, and it costs the server little to check on a waiting paper.

src/messages.tests runs generated histories in five time zones against the model in src/newsroom.tests, which checks every delivery, every cancellation's reply, `STATUS` and the three reports. It also has a paper follow for three weeks after each history, to see its schedule come true. src/state.tests breaks each run-time rule on purpose. src/main.tests and the files in src/scenes run the whole server on a simulated network, disk and clock, some of them with faults. The scripts in test/ run the real build.

## The code

- **calendar**, **puzzles**, **papers**, **runs** and **deliveries** are the plain values and their rules. **state** stores them, and its parts **change_rules** and **valid_states** say what every change has to keep true. The rules learn of a confirmation from the table `confirmed`, so only `feed.confirm` should write that.
- **desk**, **feed**, **cancellations** and **corrections** are the changes. Nothing in them waits.
- **schedules**, **shortages** and **traces** are the editors' reports, which only read. The first two use **forecasts**, a part of runs. It's proved to choose as the feed does, so keep the two apart.
- **protocol** reads requests and **messages** writes JSON. **talk** signs a caller in, and hands over to **editor_session** or **paper_session**.
- **endings** has the ways in which a connection ends. **roster** limits how many each paper has, and how many refused ones are closing.
- **waiting** wakes a follower for a puzzle that suits it, and **memory** works out the room that's kept for the feeds. `editor_session.queue` uses both, so add puzzles only through that.
- **privacy** has only proofs, which compare what a paper is told in two states. A new command or line for papers needs a proof there.
