// These tests break each rule in `State.rules` on purpose, which the commands never do.
import ./corrections { Correction }
import ./deliveries { Item }
import ./feed
import ./fixtures { day, drain, enroll, noon, one_paper }

// Returns whether the rules allow this edit at `now`. Before it, "times" has been sent puzzle 1 and
// is due its next package at noon on day 2, and "post" has been sent nothing.
fn is_allowed(now: Moment, make_edit: fn(edit State) fails Rejection) -> Bool {
  var before = one_paper(lead_hours: 12)
  enroll(edit before, "post", 12, ["a"])
  expect drain(edit before, "times", noon(1)) == ["2: a 1/0"]

  var after = copy before, tx = saved_state.fake_tx("", now)
  make_edit(edit after)
  saved_state.run_rules(before, after, edit tx)
  tx.broken_rule is none
}

test "a package can't be made early" {
  expect is_allowed(noon(2), state => feed.release(edit state, "times", noon(2)))
  expect not is_allowed(noon(2) - 1ms, state => feed.release(edit state, "times", noon(2)))
}

test "a package can't carry a puzzle that isn't recorded" {
  package = Package { issue: day(2), items: [Item { series: "a", puzzle: 2, solution: none }] }
  expect not is_allowed(noon(2), state => state.deliver("times", :package(package)))
}

test "a text can't change unless exactly its holders are told" {
  correction = Correction { body: "new" }
  expect is_allowed(noon(2), state => { _ = corrections.correct(edit state, "a", 1, correction) })
  expect not is_allowed(noon(2), state => {
    _ = state.puzzles.update(("a", 1), puzzle => { puzzle.body.text = "new" })
  })

  expect not is_allowed(noon(2), state => {
    _ = corrections.correct(edit state, "a", 1, correction)
    state.deliver("post", :correction(Notice { series: "a", number: 1, part: :body }))
  })
}
