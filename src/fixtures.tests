// Helpers for the tests that work on a State, with no server. Days are those of January 2030, whose
// first is a Tuesday, and papers keep UTC.
import time { Date }
import ./calendar { Calendar, LeadHours, Weekday }
import ./deliveries { Delivery }
import ./desk { Submission }
import ./feed
import ./names { Name }
import ./papers { Subscription, Terms }
import ./puzzles { Content }
import ./state { State }

pub fn day(n: Int) -> Date { Date.of(2030, 1, n) else panic("not a day in January") }

pub fn noon(n: Int) -> Moment { day(n).start_of_day() + 12h }

// Adds easy puzzles to a series, which is made if it's new.
pub fn queue(edit state: State, series: Name, count: Int) {
  desk.add_series(edit state, series)
  for _ in 0..count {
    body = Content("puzzle {state.puzzles.size()}")
    submission = Submission { difficulty: 1, body, solution: "solution" }
    _ = desk.queue(edit state, series, submission, noon(1))
  }
}

// Enrolls a daily paper.
pub fn enroll(edit state: State, paper: Name, lead_hours: LeadHours, series: [Name]) {
  desk.enroll(edit state, paper, Terms {
    calendar: Calendar { zone: "UTC", days: copy Weekday.all, lead_hours },
    series: Map.of(series, name => (name, Subscription {})),
  })
}

// The series "a" has nine puzzles, and the daily paper "times" takes it.
pub fn one_paper(lead_hours: LeadHours) -> State {
  var state = State {}
  queue(edit state, "a", 9)
  enroll(edit state, "times", lead_hours, ["a"])
  state
}

// What the paper would be sent now. It confirms nothing.
pub fn peek(edit state: State, paper: Name, now: Moment) -> List<Text> {
  feed.release(edit state, paper, now)
  state.outbox.all().under(paper).values().map(delivery => describe(delivery))
}

// Takes and confirms deliveries until there are no more.
pub fn drain(edit state: State, paper: Name, now: Moment) -> List<Text> {
  var received = List<Text>()
  loop {
    batch = peek(edit state, paper, now)
    if batch.is_empty() { return received }
    received.append(batch)
    for (_, id) in state.outbox.all().under(paper).keys() { feed.confirm(edit state, paper, id) }
  }
}

// A package is "day: series puzzle/solution", with 0 for none.
fn describe(delivery: Delivery) -> Text {
  match delivery {
    :package(package) => {
      items = package.items.map(it => "{it.series} {it.puzzle else 0}/{it.solution else 0}")
      "{package.issue.day}: {items.join(", ")}"
    }
    :withdrawal(issues) => "withdraw {issues.map(issue => "{issue.day}").join(" ")}"
    :correction(notice) => "fix {notice.series} {notice.number} {notice.part.name}"
  }
}
