import sim
import ./calendar { Calendar, LeadHours, Weekday, ZoneName }
import ./desk
import ./fixtures { drain, enroll, noon, one_paper, peek, queue }
import ./papers { Subscription, Terms }

test "a package is released at its time, and not a moment sooner" {
  var state = one_paper(lead_hours: 12)
  expect drain(edit state, "times", noon(1) - 1us).is_empty()
  expect drain(edit state, "times", noon(1)) == ["2: a 1/0"]
  expect drain(edit state, "times", noon(2) - 1us).is_empty()
  expect drain(edit state, "times", noon(2)) == ["3: a 2/1"]
}

test "a package is held until it's confirmed, even past its day, and the next waits for it" {
  var state = one_paper(lead_hours: 48)
  expect peek(edit state, "times", noon(1)) == ["2: a 1/0"]
  expect peek(edit state, "times", noon(5)) == ["2: a 1/0"]
  expect confirm(edit state, "times", 2) fails Rejection.missing("delivery")
  confirm(edit state, "times", 1)
  expect peek(edit state, "times", noon(5)) == ["6: a 2/1"]
  confirm(edit state, "times", 1)
  expect drain(edit state, "times", noon(5)) == ["6: a 2/1", "7: a 3/2"]
}

test "each paper has its own place in each series" {
  var state = one_paper(lead_hours: 48)
  queue(edit state, "b", 1)
  enroll(edit state, "post", 24, ["b", "a"])
  expect drain(edit state, "times", noon(1)) == ["2: a 1/0", "3: a 2/1"]
  expect drain(edit state, "post", noon(2)) == ["3: a 1/0, b 1/0"]
  expect drain(edit state, "post", noon(3)) == ["4: a 2/1, b 0/1"]
  expect drain(edit state, "post", noon(4)) == ["5: a 3/2"]
}

test "an issue with nothing to carry waits for the editors until it goes to press" {
  var state = State {}
  queue(edit state, "a", 0)
  enroll(edit state, "times", 24, ["a"])
  expect drain(edit state, "times", noon(1)).is_empty()
  queue(edit state, "a", 1)
  expect drain(edit state, "times", noon(1) + 11h) == ["2: a 1/0"]
}

test "new terms apply from the first issue that hasn't been sent" {
  var state = one_paper(lead_hours: 48)
  expect drain(edit state, "times", noon(1)) == ["2: a 1/0", "3: a 2/1"]
  queue(edit state, "b", 2)
  enroll(edit state, "times", 96, ["b"])
  expect drain(edit state, "times", noon(1)) == ["4: a 0/2, b 1/0", "5: b 2/1"]
}

test "a clock that's set back sends no issue twice" {
  var state = one_paper(lead_hours: 24)
  expect drain(edit state, "times", noon(5)) == ["6: a 1/0"]
  for n in 1..=5 { expect drain(edit state, "times", noon(n)).is_empty() }
}

// Loading a zone and fetching a queue or a run all allocate, so bytes stand in for work here.
fn cost_of_waiting(state: State, name: Name) -> Int {
  sim.bytes_allocated(() => { expect due_issue(state, name, noon(1)) is none })
}

type QueueSize = Int where 0 <= it <= 200
type SeriesCount = Int where 0 <= it <= 3

test "each day of lead adds just a few dates to the cost of waiting" (
  lead_hours: LeadHours,
  queue_size: QueueSize,
  series_count: SeriesCount,
) {
  zone = ZoneName(each("UTC", "America/New_York"))
  var state = State {}, series = Map<Name, Subscription>()
  for i in 0..series_count {
    queue(edit state, Name("s{i}"), queue_size)
    series[Name("s{i}")] = Subscription { easiest: 2 }  // None of those puzzles suits it.
  }

  for (name, lead) in [("short", 24), ("long", lead_hours)] {
    calendar = Calendar { zone, days: copy Weekday.all, lead_hours: LeadHours(lead) }
    desk.enroll(edit state, Name(name), Terms { calendar, series })
  }

  extra = cost_of_waiting(state, "long") - cost_of_waiting(state, "short")
  expect extra <= 256 * lead_hours.ceil_div(24)
}
