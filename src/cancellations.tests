import ./calendar { ZoneName }
import ./corrections { Correction }
import ./feed
import ./fixtures { day, drain, enroll, noon, one_paper, peek, queue }

test "an issue that's canceled in advance is passed over, and its puzzle runs in the next" {
  var state = one_paper(lead_hours: 72)
  cancel(edit state, "times", day(3), each(Requester.all), noon(1))
  expect drain(edit state, "times", noon(1)) == ["2: a 1/0", "4: a 2/1"]
}

test "canceling an issue that was sent withdraws it and the later ones, and shifts them all" {
  var state = one_paper(lead_hours: 96)
  expect drain(edit state, "times", noon(1)) == ["2: a 1/0", "3: a 2/1", "4: a 3/2", "5: a 4/3"]
  expect cancel(edit state, "times", day(3), :editor, noon(1)) fails Rejection.ask_paper
  cancel(edit state, "times", day(3), :paper, noon(1))

  // The puzzles aren't sent again until the paper has confirmed that it dropped them.
  expect peek(edit state, "times", noon(1)) == ["withdraw 3 4 5"]
  expect drain(edit state, "times", noon(1)) == ["withdraw 3 4 5", "4: a 2/1", "5: a 3/2"]
  cancel(edit state, "times", day(3), :paper, noon(1))
  expect drain(edit state, "times", noon(1)).is_empty()
}

test "a shifted puzzle waits for its new issue's release time" {
  var state = one_paper(lead_hours: 12)
  expect peek(edit state, "times", noon(1)) == ["2: a 1/0"]
  cancel(edit state, "times", day(2), :editor, noon(1))
  expect drain(edit state, "times", noon(2) - 1us) == ["withdraw 2"]
  expect drain(edit state, "times", noon(2)) == ["3: a 1/0"]
}

test "an issue stays canceled when an earlier one is withdrawn" {
  var state = one_paper(lead_hours: 96)
  cancel(edit state, "times", day(4), :paper, noon(1))
  expect drain(edit state, "times", noon(1)) == ["2: a 1/0", "3: a 2/1", "5: a 3/2"]
  cancel(edit state, "times", day(2), :paper, noon(1))
  expect drain(edit state, "times", noon(1)) == ["withdraw 2 3 5", "3: a 1/0", "5: a 2/1"]
}

test "an issue that never came out can be canceled until the next goes to press" {
  var state = one_paper(lead_hours: 48)
  expect drain(edit state, "times", noon(1)) == ["2: a 1/0", "3: a 2/1"]
  midnight = day(3).start_of_day()
  expect cancel(edit state, "times", day(2), :paper, midnight) fails Rejection.too_late
  cancel(edit state, "times", day(2), :paper, midnight - 1us)
  expect drain(edit state, "times", midnight - 1us) == ["withdraw 2 3", "3: a 1/0", "4: a 2/1"]
}

test "a paper that missed a held package cancels it, however late, and loses nothing" {
  var state = one_paper(lead_hours: 24)
  expect drain(edit state, "times", noon(1)) == ["2: a 1/0"]
  expect peek(edit state, "times", noon(2)) == ["3: a 2/1"]
  cancel(edit state, "times", day(3), :paper, noon(20))
  expect drain(edit state, "times", noon(20)) == ["withdraw 3", "21: a 2/1"]
}

test "a canceled issue's last solution moves on too, and other papers aren't touched" {
  var state = one_paper(lead_hours: 48)
  queue(edit state, "b", 1)
  enroll(edit state, "post", 48, ["a", "b"])
  expect drain(edit state, "times", noon(1)) == ["2: a 1/0", "3: a 2/1"]
  expect drain(edit state, "post", noon(1)) == ["2: a 1/0, b 1/0", "3: a 2/1, b 0/1"]
  cancel(edit state, "post", day(3), :editor, noon(1))
  expect drain(edit state, "post", noon(2)) == ["withdraw 3", "4: a 2/1, b 0/1"]
  expect drain(edit state, "times", noon(2)) == ["4: a 3/2"]
}

test "a date that isn't an upcoming issue is refused" {
  var state = one_paper(lead_hours: 24)
  _ = state.papers.update("times", paper => { paper.terms.calendar.days = [:tue] })
  expect cancel(edit state, "times", day(2), :paper, noon(1)) fails Rejection.missing("issue")
  expect cancel(edit state, "times", day(1), :paper, noon(1)) fails Rejection.too_late
  last = Date { year: 9999, month: 12, day: 31 }
  expect cancel(edit state, "times", last, :paper, noon(1)) fails Rejection.bad("date")
}

test "an issue can be canceled from two years ahead until the moment that it goes to press" {
  var state = one_paper(lead_hours: 24)
  farthest = days_after(day(1), 732)
  cancel(edit state, "times", farthest, :paper, noon(1))
  expect cancel(edit state, "times", days_after(farthest, 1), :paper, noon(1)) fails Rejection.bad(
    "date"
  )

  midnight = day(2).start_of_day()
  expect cancel(edit state, "times", day(2), :paper, midnight) fails Rejection.too_late
  cancel(edit state, "times", day(2), :paper, midnight - 1us)
}

test "a new zone moves the press time of the packages that were sent" {
  var state = one_paper(lead_hours: 48)
  expect drain(edit state, "times", noon(1)) == ["2: a 1/0", "3: a 2/1"]
  _ = state.papers.update("times", paper => { paper.terms.calendar.zone = "Pacific/Kiritimati" })
  midnight = day(3).start_of_day() - 14h
  expect cancel(edit state, "times", day(2), :paper, midnight) fails Rejection.too_late
  cancel(edit state, "times", day(2), :paper, midnight - 1us)
}

test "an editor can cancel a confirmed issue until it goes to press, by the paper's current zone" {
  (zone, hours_ahead) = each(("UTC", 0), ("Pacific/Kiritimati", 14), ("Pacific/Pago_Pago", -11))
  var state = one_paper(lead_hours: 48)
  expect drain(edit state, "times", noon(1)) == ["2: a 1/0", "3: a 2/1"]
  _ = state.papers.update("times", paper => { paper.terms.calendar.zone = ZoneName(zone) })
  midnight = day(3).start_of_day() - 1h * hours_ahead
  expect cancel(edit state, "times", day(2), :editor, midnight) fails Rejection.too_late
  expect cancel(edit state, "times", day(3), :editor, midnight) fails Rejection.ask_paper
  cancel(edit state, "times", day(3), :editor, midnight - 1us)
}

test "an unconfirmed notice doesn't let an editor cancel an issue that was printed" {
  var state = one_paper(lead_hours: 24)
  expect drain(edit state, "times", noon(1)) == ["2: a 1/0"]
  expect corrections.correct(edit state, "a", 1, Correction { body: "new" }) == 1
  expect cancel(edit state, "times", day(2), :editor, noon(2)) fails Rejection.ask_paper
}

test "confirming an issue's withdrawn package doesn't keep an editor from canceling its new one" {
  var state = one_paper(lead_hours: 48)
  expect drain(edit state, "times", noon(1)) == ["2: a 1/0", "3: a 2/1"]
  cancel(edit state, "times", day(2), :paper, noon(1))
  feed.confirm(edit state, "times", 3)
  expect peek(edit state, "times", noon(1)) == ["3: a 1/0"]
  feed.confirm(edit state, "times", 2)
  cancel(edit state, "times", day(3), :editor, noon(3))
  expect drain(edit state, "times", noon(3)) == ["withdraw 3", "4: a 1/0", "5: a 2/1"]
}
