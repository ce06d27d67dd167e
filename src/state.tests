// These tests break each rule in `State.rules` on purpose, which the commands never do.
import ./cancellations
import ./corrections { Correction }
import ./feed
import ./fixtures { day, drain, enroll, noon, one_paper, peek, queue }
import ./papers { Subscription }

// Returns the name of the rule that this edit breaks at `now`, or "". Before it, "times" has
// confirmed puzzle 1 and is due its next package at noon on day 2, and "post" has been sent
// nothing.
fn broken_by(now: Moment, make_edit: fn(edit State) fails Rejection) -> Text {
  var before = one_paper(lead_hours: 12)
  enroll(edit before, "post", 12, ["a"])
  expect drain(edit before, "times", noon(1)) == ["2: a 1/0"]
  broken_from(before, now, make_edit)
}

fn broken_from(before: State, now: Moment, make_edit: fn(edit State) fails Rejection) -> Text {
  var after = copy before, tx = saved_state.fake_tx("", now)
  make_edit(edit after)
  saved_state.run_rules(before, after, edit tx)
  if tx.broken_rule is some(rule) { "{rule.text()}" } else { "" }
}

test "a package can't be made early" {
  expect broken_by(noon(2), state => feed.release(edit state, "times", noon(2))) == ""
  expect broken_by(noon(2) - 1ms, state => feed.release(edit state, "times", noon(2)))
    == "no package is made before its release time"
}

// ## Puzzles

const shared_body = "a body belongs to one puzzle, for good"

test "a puzzle can't be given another's body, or one that isn't on record" {
  body = Content(each("puzzle 0", "new"))
  expect shared_body == broken_by(noon(2), state => {
    _ = state.puzzles.update(("a", 9), puzzle => { puzzle.body.text = body })
  })

  expect shared_body
    == broken_by(noon(2), state => state.puzzles.put(("a", 10), state.known_puzzle("a", 1)))
}

test "a body's owner can't be forgotten or changed" {
  fingerprint = sha256.sha256("puzzle 0")
  expect broken_by(noon(2), state => state.fingerprints.remove(fingerprint)) == shared_body
  expect shared_body == broken_by(noon(2), state => {
    state.fingerprints.put(fingerprint, PuzzleId { series: "a", number: 2 })
  })
}

test "a puzzle can't be queued for a past holiday, though one that's queued can outlive its day" {
  var before = one_paper(lead_hours: 12)
  add_holiday(edit before, "a", 1)
  series = Name(each("a", "b"))
  midnight = day(3).start_of_day()
  expect broken_from(before, midnight - 1ms, state => add_holiday(edit state, series, 2)) == ""
  expect broken_from(before, midnight, state => add_holiday(edit state, series, 2))
    == "no puzzle is queued for a past holiday"
}

fn add_holiday(edit state: State, name: Name, holiday: Int) {
  var series = state.series.get(name) else Series.new()
  _ = series.add(puzzles.Entry { difficulty: 1, holiday: day(holiday) })
  state.series.put(name, series)
}

// ## Runs

const unrecorded = "a package carries the slots that are added with it"
const unannounced = "a run changes only as its paper is told"

// Gives "times" its next slot of the series, for day 3.
fn assign(edit state: State, series: Name) {
  var run = state.run("times", series)
  _ = run.assign(state.series_named(series), Subscription {}, state.paper_named("times"), day(3))
  state.runs.put(("times", series), run)
}

fn deliver_package(edit state: State, issue: Int, items: List<Item>) {
  state.deliver("times", :package(Package { issue: day(issue), items }))
}

const first_item = Item { series: "a", puzzle: 1, solution: none }
const second_item = Item { series: "a", puzzle: 2, solution: 1 }

test "a package can't be empty, or carry what wasn't added for it" {
  expect broken_by(noon(2), state => deliver_package(edit state, 3, [])) == unrecorded
  expect broken_by(noon(2), state => deliver_package(edit state, 3, [second_item])) == unrecorded
  expect broken_by(noon(2), state => deliver_package(edit state, 2, [first_item])) == unrecorded
}

test "a package has to match its slots, and carry each once" {
  cases: List<(Int, List<Item>, Text)> = [
    (3, [second_item], ""),
    (2, [second_item], unrecorded),
    (3, [Item { ..second_item, puzzle: 3 }], unrecorded),
    (3, [Item { ..second_item, solution: none }], unrecorded),
    (3, [second_item, second_item], unrecorded),
  ]

  for (issue, items, broken) in cases {
    expect broken == broken_by(noon(2), state => {
      assign(edit state, "a")
      deliver_package(edit state, issue, items)
    })
  }
}

test "a slot can't be carried by two packages" {
  expect unrecorded == broken_by(noon(2), state => {
    assign(edit state, "a")
    for _ in 0..2 { deliver_package(edit state, 3, [second_item]) }
  })
}

test "a slot can't be added that no package carries" {
  expect broken_by(noon(2), state => assign(edit state, "a")) == unannounced
  expect unannounced == broken_by(noon(2), state => {
    queue(edit state, "b", 1)
    assign(edit state, "a")
    assign(edit state, "b")
    deliver_package(edit state, 3, [second_item])
  })
}

test "a run can't be removed, or started afresh" {
  expect broken_by(noon(2), state => state.runs.remove(("times", "a"))) == unannounced
  expect broken_by(noon(2), state => state.runs.put(("times", "a"), Run.new())) == unannounced

  // That would forget what the paper was sent.
  expect unannounced == broken_by(noon(1), state => {
    cancellations.cancel(edit state, "times", day(2), :paper, noon(1))
    state.runs.put(("times", "a"), Run.new())
  })

  // That would send puzzle 1 again.
  expect unrecorded == broken_by(noon(2), state => {
    state.runs.remove(("times", "a"))
    feed.release(edit state, "times", noon(2))
  })
}

fn withdraw(edit state: State, first: Int) {
  _ = state.runs.update(("times", "a"), run => run.withdraw_from(day(first)))
}

test "slots can't be taken out unless a withdrawal lists them all" {
  var before = one_paper(lead_hours: 48)
  expect drain(edit before, "times", noon(1)) == ["2: a 1/0", "3: a 2/1"]
  expect "" == broken_from(before, noon(1), state => {
    cancellations.cancel(edit state, "times", day(2), :paper, noon(1))
  })

  expect broken_from(before, noon(1), state => withdraw(edit state, 2)) == unannounced
  expect unannounced == broken_from(before, noon(1), state => {
    withdraw(edit state, 2)
    state.deliver("times", :withdrawal([day(each(2, 3))]))
  })
}

test "a withdrawal is for a canceled issue, and leaves nothing of it or the later ones" {
  incomplete = "a withdrawal takes back all from a canceled issue on"
  var before = one_paper(lead_hours: 12)
  expect peek(edit before, "times", noon(1)) == ["2: a 1/0"]
  left_out = each("nothing", "the cancellation", "the slot", "the package")
  broken = broken_from(before, noon(1), state => {
    if left_out != "the cancellation" {
      _ = state.papers.update("times", paper => { _ = paper.canceled.add(day(2)) })
    }

    if left_out != "the slot" { withdraw(edit state, 2) }
    if left_out != "the package" { state.outbox.remove(("times", 1)) }
    state.deliver("times", :withdrawal([day(2)]))
  })

  expect broken == if left_out == "nothing" { "" } else { incomplete }
}

// ## Holding

const lost = "a delivery is held until it's confirmed, withdrawn or replaced"

// "times" is holding one delivery of each kind, with the ids 1 to 3, and "post" has a package.
fn full_outboxes() -> State {
  var state = one_paper(lead_hours: 48)
  enroll(edit state, "post", 48, ["a"])
  for paper in ["post", "times"] { feed.release(edit state, Name(paper), noon(1)) }

  _ = corrections.correct(edit state, "a", 1, Correction { body: "new" })
  state.deliver("times", :withdrawal([day(3)]))
  state
}

test "a delivery leaves only when that paper confirms that id" {
  id = each(1..=3)
  before = full_outboxes()
  expect broken_from(before, noon(1), state => feed.confirm(edit state, "times", id)) == ""
  expect broken_from(before, noon(9), state => state.outbox.remove(("times", id))) == lost
  expect lost == broken_from(before, noon(1), state => {
    feed.confirm(edit state, "times", id % 3 + 1)
    feed.confirm(edit state, "post", 1)
    state.outbox.remove(("times", id))
  })
}

test "a cancellation can't take a notice with it, or an earlier package" {
  expect lost == broken_from(full_outboxes(), noon(1), state => {
    cancellations.cancel(edit state, "times", day(2), :paper, noon(1))
    state.outbox.remove(("times", each(2, 3)))
  })

  expect lost == broken_from(full_outboxes(), noon(1), state => {
    cancellations.cancel(edit state, "times", day(3), :paper, noon(1))
    state.deliver("times", :withdrawal([day(3)]))
    state.outbox.remove(("times", 1))
  })
}

test "a notice is replaced only by one for the same text" {
  var before = one_paper(lead_hours: 48)
  expect drain(edit before, "times", noon(1)) == ["2: a 1/0", "3: a 2/1"]
  expect corrections.correct(edit before, "a", 1, Correction { body: "new" }) == 1
  (number, correction, broken) = each(
    (1, Correction { body: "newer" }, ""),
    (1, Correction { solution: "newer" }, lost),
    (2, Correction { body: "newer" }, lost),
  )

  expect broken == broken_from(before, noon(1), state => {
    state.outbox.remove(("times", 3))
    _ = corrections.correct(edit state, "a", Number(number), correction)
  })
}

// A follower that has been sent the id would never be sent what took its place.
test "an id can't be used again" {
  reused = "a delivery has a new id"
  expect broken_by(noon(2), state => state.papers.remove("times")) == reused
  expect reused == broken_by(noon(2), state => {
    _ = state.papers.update("times", paper => { paper.last_delivery = 0 })
  })

  expect reused == broken_by(noon(2), state => {
    _ = corrections.correct(edit state, "a", 1, Correction { body: "new" })
    state.outbox.remove(("times", 2))
    state.outbox.put(("times", 1), notice(1, :body))
  })
}

// ## Corrections

const untold = "all who were sent a text are told when it changes"
const not_owed = "a notice is only of a changed text that was sent"
const both_parts = Correction { body: "new", solution: "new" }

fn notice(number: Number, part: Part) -> Delivery {
  :correction(Notice { series: "a", number, part })
}

test "a text can't change unless its holders are told" {
  expect ""
    == broken_by(noon(2), state => { _ = corrections.correct(edit state, "a", 1, both_parts) })
  expect untold == broken_by(noon(2), state => state.puzzles.remove(("a", 1)))
  expect untold == broken_by(noon(2), state => {
    _ = state.puzzles.update(("a", 1), puzzle => { puzzle.body.text = "new" })
  })
}

test "a notice that was already waiting doesn't tell a paper of a later change" {
  part = each(Part.all)
  var before = one_paper(lead_hours: 48)
  expect drain(edit before, "times", noon(1)) == ["2: a 1/0", "3: a 2/1"]
  expect corrections.correct(edit before, "a", 1, both_parts) == 1
  expect untold == broken_from(before, noon(1), state => {
    _ = state.puzzles.update(("a", 1), puzzle => { _ = puzzle.edition(part).revise("newer", none) })
  })
}

test "a notice can't give away a text that its paper wasn't sent" {
  (paper, part) = each(("post", Part.body), ("times", Part.solution))
  expect not_owed == broken_by(noon(2), state => {
    _ = corrections.correct(edit state, "a", 1, both_parts)
    state.deliver(Name(paper), notice(1, part))
  })
}

test "there's no notice of a text that hasn't changed" {
  expect broken_by(noon(2), state => state.deliver("times", notice(1, :body))) == not_owed
}
