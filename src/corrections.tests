import ./cancellations
import ./desk
import ./feed
import ./fixtures { day, drain, enroll, noon, one_paper, peek, queue }

const both_parts = Correction { body: "new body", solution: "new solution" }

test "each paper gets a notice of just the parts that it was sent" {
  var state = one_paper(lead_hours: 48)
  for paper in ["post", "globe"] { enroll(edit state, Name(paper), 24, ["a"]) }

  expect drain(edit state, "times", noon(1)) == ["2: a 1/0", "3: a 2/1"]
  expect drain(edit state, "post", noon(1)) == ["2: a 1/0"]
  expect correct(edit state, "a", 1, both_parts) == 2
  expect drain(edit state, "times", noon(1)) == ["fix a 1 body", "fix a 1 solution"]
  expect drain(edit state, "post", noon(1)) == ["fix a 1 body"]
  expect drain(edit state, "globe", noon(1)) == ["2: a 1/0"]
  expect correct(edit state, "a", 3, Correction { ..both_parts, body: "another body" }) == 0
}

test "a notice doesn't wait for an unconfirmed package" {
  var state = one_paper(lead_hours: 24)
  expect peek(edit state, "times", noon(1)) == ["2: a 1/0"]
  expect correct(edit state, "a", 1, both_parts) == 1
  expect peek(edit state, "times", noon(1)) == ["2: a 1/0", "fix a 1 body"]
}

test "a paper that was sent a puzzle is told even if it canceled the issue and dropped the series" {
  var state = one_paper(lead_hours: 24)
  expect drain(edit state, "times", noon(1)) == ["2: a 1/0"]
  cancellations.cancel(edit state, "times", day(2), :paper, noon(1))
  enroll(edit state, "times", 24, [])
  expect correct(edit state, "a", 1, both_parts) == 1
  expect drain(edit state, "times", noon(9)) == ["withdraw 2", "fix a 1 body"]
}

test "confirming an older notice doesn't lose a newer one" {
  var state = one_paper(lead_hours: 24)
  expect drain(edit state, "times", noon(1)) == ["2: a 1/0"]
  expect correct(edit state, "a", 1, Correction { body: "second" }) == 1
  expect correct(edit state, "a", 1, Correction { body: "third" }) == 1
  expect peek(edit state, "times", noon(1)) == ["fix a 1 body"]
  feed.confirm(edit state, "times", 2)
  expect drain(edit state, "times", noon(1)) == ["fix a 1 body"]
}

test "a repeated correction changes nothing" {
  var state = one_paper(lead_hours: 24)
  expect drain(edit state, "times", noon(1)) == ["2: a 1/0"]
  expect correct(edit state, "a", 1, both_parts) == 1
  expect correct(edit state, "a", 1, both_parts) == 0
  expect state.known_puzzle("a", 1).body.version == 2
  expect correct(edit state, "a", 10, both_parts) fails Rejection.missing("puzzle")
}

test "a text that changes loses its old note, and one that doesn't keeps it" {
  (correction, body_note, solution_note) = each(
    (both_parts, "", "new"),
    (Correction { ..both_parts, body: "second body" }, "on the body", "new"),
    (Correction { ..both_parts, solution: "second solution" }, "", "on the solution"),
    (Correction { body: "new body" }, "new", "on the solution"),
  )

  var state = one_paper(lead_hours: 24)
  _ = correct(edit state, "a", 1, Correction { body: "second body", note: "on the body" })
  _ = correct(edit state, "a", 1, Correction {
    solution: "second solution",
    note: "on the solution",
  })

  _ = correct(edit state, "a", 1, Correction { ..correction, note: "new" })
  puzzle = state.known_puzzle("a", 1)
  expect "{puzzle.body.note else ""}" == body_note
  expect puzzle.solution.note == solution_note
}

test "neither version of a corrected puzzle can be queued again, in any series" {
  var state = one_paper(lead_hours: 24)
  queue(edit state, "b", 0)
  _ = correct(edit state, "a", 1, both_parts)
  again = desk.Submission {
    difficulty: 1,
    body: Content(each("puzzle 0", "new body")),
    solution: "x",
  }

  expect desk.queue(edit state, "b", again, noon(1)) fails Rejection.duplicate("a", 1)
}

test "a correction can't give a puzzle the body that another has, or had" {
  var state = one_paper(lead_hours: 24)
  queue(edit state, "b", 1)
  _ = correct(edit state, "a", 1, both_parts)
  (series, number, body) = each(("a", 1, "puzzle 0"), ("a", 1, "new body"), ("b", 1, "puzzle 9"))
  expect correct(edit state, "a", 2, Correction { body: Content(body) }) fails Rejection.duplicate(
    series, number,
  )
}

test "a correction can put back a puzzle's own earlier body" {
  var state = one_paper(lead_hours: 24)
  expect drain(edit state, "times", noon(1)) == ["2: a 1/0"]
  expect correct(edit state, "a", 1, both_parts) == 1
  expect correct(edit state, "a", 1, Correction { body: "puzzle 0" }) == 1
}

// Older builds let that happen, so saved data may have such a pair.
test "two puzzles that already share a body can still be corrected" {
  var state = one_paper(lead_hours: 24)
  _ = state.puzzles.update(("a", 2), puzzle => { puzzle.body.text = "puzzle 0" })
  correction = Correction { body: Content(each("puzzle 0", "new body")), solution: "new solution" }
  expect correct(edit state, "a", 2, correction) succeeds
}
