# Embargoed puzzle syndication

A puzzle desk's TCP feed to its newspapers. Editors queue puzzles in series. Each paper is sent a package for each of its issues, on its own calendar and with its own lead time, that has its next puzzles and the solutions to its last. A package is held until it's confirmed. Canceling an issue shifts the sequence, and a correction is sent to just the papers that had the faulty text. NOTES.md has the finer rules.

## Running it

    stet build
    export EDITOR_TOKENS=eve:use-32-random-hex-digits-instead
    tmp/main --listen 127.0.0.1:7400 --data data

EDITOR_TOKENS is a comma-separated list of `name:token`. All that the server has replied to or sent is saved in the data folder first. It speaks plain TCP, so put it behind a TLS proxy or on a private network.

To try it, run this in bash from another terminal:

```bash
talk() { exec 3<> /dev/tcp/127.0.0.1/7400; printf '%s\n' "$@" >&3; timeout 1 cat <&3; exec 3>&-; }
desk() { talk 'EDITOR use-32-random-hex-digits-instead' "$@"; }

desk 'SERIES riddles' \
  'QUEUE riddles {"difficulty":1,"body":"What has keys but no lock?","solution":"A piano"}' \
  'QUEUE riddles {"difficulty":2,"body":"What has a neck but no haed?","solution":"A bottle"}' \
  'ENROLL herald {"calendar":{"zone":"America/Chicago","days":["wed","sun"],"lead_hours":170},"series":{"riddles":{}}}'
token=$(desk 'TOKEN herald' | tail -1 | cut -c4-)

talk "PAPER herald $token" FOLLOW 'CONFIRM 1' 'CONFIRM 2'
desk 'CORRECT riddles 2 {"body":"What has a neck but no head?","note":"A typo."}'
talk "PAPER herald $token" FOLLOW
```

The paper gets these, with the dates of its next two issues:

    PACKAGE 1 {"issue":"2027-01-10","late":false,"items":[{"series":"riddles","puzzle":{"number":1,"version":1,"difficulty":1,"text":"What has keys but no lock?"}}]}
    PACKAGE 2 {"issue":"2027-01-13","late":false,"items":[{"series":"riddles","puzzle":{"number":2,"version":1,"difficulty":2,"text":"What has a neck but no haed?"},"solution":{"number":1,"version":1,"text":"A piano"}}]}
    CORRECTION 3 {"series":"riddles","number":2,"part":"body","version":2,"text":"What has a neck but no head?","note":"A typo."}

## The protocol

A request is one line of UTF-8: some words, and for three commands a JSON object. Its reply is one line, `OK …` or `ERR word …`. The first line signs in, as `EDITOR token` or `PAPER name token`. A name has up to 40 of `a-z`, `0-9` and `-`, and a date is `yyyy-mm-dd`.

| An editor sends | What it does | After `OK` |
|-|-|-|
| `SERIES name` | Adds a series | |
| `QUEUE series {"difficulty", "body", "solution", "holiday"}` | Adds a puzzle. The difficulty is 1 to 5, and the holiday's date is optional | Its number |
| `SHOW series number` | Reads a puzzle back | JSON |
| `CORRECT series number {"body", "solution", "note"}` | Replaces one text or both. The note is optional | How many papers get a notice |
| `ENROLL paper {"calendar", "series"}` | Adds a paper, or replaces its terms, as above. A series may have an `"easiest"` and a `"hardest"` difficulty | |
| `TOKEN paper` | Gives a paper a new token, and cuts off the old one | The token |
| `PAPERS` | Lists the papers | JSON |
| `STATUS paper`, `CANCEL paper date`, `PING` | The same as below | |

| A paper sends | What it does |
|-|-|
| `FOLLOW` | Starts the deliveries on this connection, from the oldest that's unconfirmed |
| `CONFIRM id` | Says that the paper has that delivery, and will act on it |
| `CANCEL date` | Says that the issue won't come out, or didn't, or won't carry its package |
| `STATUS` | Gives its terms, upcoming cancellations, next issue, release time and unconfirmed ids, as JSON |
| `PING` | Nothing. All that's due is sent before the reply, so a client that polls can use it to tell when it's done |

After `FOLLOW`, deliveries arrive between the replies, as `KIND id {…}`. Each is sent on every new connection until it's confirmed, so use its id to ignore a repeat. The next package waits until all before it are confirmed.

- `PACKAGE` is what one issue carries. An item may lack its `puzzle` or its `solution`. `late` is true if the issue has gone to press: confirm the package if it was printed, and otherwise cancel the issue.
- `WITHDRAWN` has the `issues` whose packages are void after a cancellation. Those that will still come out get new ones.
- `CORRECTION` has the new text of a `body` or a `solution` that the paper was sent.

| `ERR` | Means |
|-|-|
| `bad …`, `missing …`, `full …` | An argument is malformed, names nothing, or is over a quota |
| `duplicate series number` | That puzzle already has, or had, this body |
| `too_late` | The issue can't be canceled, since it, or a later one that would shift, has gone to press |
| `ask_paper` | The paper has later packages, so it has to cancel the issue itself |
| `unknown`, `denied`, `too_long`, `busy` | The command or token is wrong, the line is too long, or try later. The connection is closed |
| `down` | The change may or may not have been saved. The connection is closed |

Every request is safe to repeat after `down` or a lost reply. The limits are 200 series of 20,000 puzzles, 32 KiB for a text, 500 bytes for a note, 5,000 papers with 20 series each, and a lead of 1 hour to 90 days. The data has to fit in memory. A connection that isn't following is closed after five silent minutes.

## What's proved

- No command can make a package before its issue's release time. Working that time out from the paper's zone and lead is only tested.
- In the record of what a paper's issues carry of a series, no puzzle appears twice, and each solution is to the puzzle just before it.
- A puzzle that's chosen for a paper is within its range of difficulties, and a holiday's puzzle is chosen only for that date.
- Withdrawing an issue from that record takes out that issue and the later ones, and leaves the earlier ones as they were.
- Once a puzzle or a solution is in that record, it counts as sent for good, even if its issue is withdrawn.

Two rules are checked at every change, and nothing is saved if one is broken. What a new package carries matches that record. When a text changes, a notice is queued for exactly the papers that it was sent to.

The rest is only tested: that the lines on the wire carry the right texts, that each package goes out when it's due, who may cancel what, sign-in, and that nothing is lost in a crash or a race. src/messages.tests runs generated histories against a model of a newsroom, src/main.tests runs the server under simulated faults, and test/run.stet runs the real build.

## The code

- **calendar**, **puzzles**, **papers**, **runs** and **deliveries** are the plain values and their rules. **state** stores them.
- **desk**, **feed**, **cancellations** and **corrections** are the changes. Nothing in them waits.
- **protocol** reads requests and **messages** writes JSON. **talk** signs a caller in, and hands over to **editor_session** or **paper_session**.
