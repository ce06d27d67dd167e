// Cancels an issue. Its puzzles go back to the head of the paper's sequence, for the next issue.
import time { Date }
import ./calendar { days_after }
import ./deliveries { DeliveryId }
import ./names { Name }
import ./papers { Paper }
import ./rejection { Rejection }
import ./state { State }

const max_days_ahead = 2 * 366

pub type Requester = editor | paper

// It's safe to cancel an issue twice.
pub fn cancel(edit state: State, name: Name, issue: Date, by: Requester, now: Moment) {
  // **Printed issues.** Only the paper can take one back, since its puzzles would then run again.
  claim if by is :editor {
    every day: Date {
      if was_printed(old state, name, day, now) { stands(state, name, day) }
    }
  }

  claim if succeeds and (old state).knows_last_issues() { state.knows_last_issues() }

  var paper = state.paper_named(name)
  if paper.canceled.has(issue) { return }
  paper.canceled.add(issue)

  affected = sent_issues_from(state, name, issue)
  if affected.first() != issue {
    check_is_upcoming(paper, issue, now)
    state.papers.put(name, paper)
    return
  }

  check_can_shift(paper, affected[1..], by, now)
  if by is :editor { check_is_unprinted(state, name, paper, issue, now) }
  paper.sent_through = sent_issue_before(state, name, issue)
  state.papers.put(name, paper)
  withdraw_slots(edit state, name, issue)
  remove_packages(edit state, name, issue)
  state.deliver(name, :withdrawal(affected))
}

// The issues from `first` on whose packages stand, in order.
pub fn sent_issues_from(state: State, name: Name, first: Date) -> List<Date> {
  claim every issue: Date {
    result.has(issue) == (issue >= first and stands(state, name, issue))
  }

  claim result.strictly_sorted((a, b) => a < b)

  var issues = Set<Date>()
  keys = state.runs.keys_in(:under(name))
  for done, (_, series) in keys {
    invariant every issue in issues { issue >= first and stands(state, name, issue) }
    invariant every i in 0..done {
      every slot in state.run(name, keys[i].1).slots {
        slot.issue < first or issues.has(slot.issue)
      }
    }

    issues.extend(state.run(name, series).issues_from(first))
  }

  prove every series: Name {
    every slot in state.run(name, series).slots { slot.issue < first or issues.has(slot.issue) }
  }

  issues.keys().sorted()
}

// The last issue before `first` whose package stands.
pub fn sent_issue_before(state: State, name: Name, first: Date) -> Date? {
  claim if result is some(issue) { issue < first and stands(state, name, issue) }
  claim every issue: Date {
    if issue < first and stands(state, name, issue) { result is some(last) and issue <= last }
  }

  keys = state.runs.keys_in(:under(name))
  var latest: Date? = none
  for done, (_, series) in keys {
    invariant if latest is some(issue) { issue < first and stands(state, name, issue) }
    invariant every i in 0..done {
      every slot in state.run(name, keys[i].1).slots {
        slot.issue >= first or (latest is some(last) and slot.issue <= last)
      }
    }

    issue = state.run(name, series).issue_before(first) else continue
    latest = max(latest else issue, issue)
  }

  latest
}

// Whether the paper has been sent a package for the issue, and it hasn't been withdrawn.
pub spec fn stands(state: State, name: Name, issue: Date) -> Bool {
  any series: Name {
    any slot in state.run(name, series).slots { slot.issue == issue }
  }
}

// Whether the issue has gone to press, and the paper has confirmed the package that stands for it.
spec fn was_printed(state: State, name: Name, issue: Date, now: Moment) -> Bool {
  stands(state, name, issue)
    and state.papers.row(name) is some(paper)
    and paper.terms.calendar.press_time(issue) <= now
    and every id: DeliveryId {
      not (state.outbox.row((name, id)) is some(:package(package)) and package.issue == issue)
    }
}

fn check_is_upcoming(paper: Paper, issue: Date, now: Moment) {
  calendar = paper.terms.calendar
  if issue > days_after(calendar.today(now), max_days_ahead) { fail Rejection.bad("date") }
  if not calendar.publishes_on(issue) { fail Rejection.missing("issue") }
  if now >= calendar.press_time(issue) { fail Rejection.too_late }
}

// The later packages have to be made again, since each has the wrong solution once the sequence
// shifts. If one were printed anyway, its puzzle would run twice. So none may have gone to press,
// and the request has to come from the paper, which then knows to pull them.
fn check_can_shift(paper: Paper, later: [Date], by: Requester, now: Moment) {
  if later.any(issue => now >= paper.terms.calendar.press_time(issue)) { fail Rejection.too_late }
  if not later.is_empty() and by is :editor { fail Rejection.ask_paper }
}

// Only the paper knows whether it printed a package that it confirmed. The desk can still act for
// one that's cut off with its package unconfirmed.
fn check_is_unprinted(state: State, name: Name, paper: Paper, issue: Date, now: Moment) {
  if now >= paper.terms.calendar.press_time(issue) and not state.held_issues(name).has(issue) {
    fail Rejection.ask_paper
  }
}

fn withdraw_slots(edit state: State, name: Name, first: Date) {
  claim state.runs.has_same_origin(old state.runs)
  claim every key: (Name, Name) {
    if key.0 == name {
      state.run(name, key.1).is_withdrawn_from((old state).run(name, key.1), first)
        and (state.runs.row(key) is none) == ((old state).runs.row(key) is none)
    } else {
      identical(state.runs.row(key), (old state).runs.row(key))
    }
  }

  keys = state.runs.all().under(name).keys()
  for done, key in keys {
    invariant state.runs.has_same_origin(old state.runs)
    invariant every other: (Name, Name) {
      if keys[..done].has(other) {
        state.run(other.0, other.1).is_withdrawn_from((old state).run(other.0, other.1), first)
          and state.runs.row(other) is not none
      } else {
        identical(state.runs.row(other), (old state).runs.row(other))
      }
    }

    _ = state.runs.update(key, run => run.withdraw_from(first))
  }
}

fn remove_packages(edit state: State, name: Name, first: Date) {
  claim state.outbox.has_same_origin(old state.outbox)
  claim every key: (Name, DeliveryId) {
    if key.0 == name
        and (old state).outbox.row(key) is some(:package(package))
        and package.issue >= first {
      state.outbox.row(key) is none
    } else {
      identical(state.outbox.row(key), (old state).outbox.row(key))
    }
  }

  held = state.outbox.all().under(name).to_list()
  for done, (key, delivery) in held {
    invariant every i in 0..done {
      if held[i].1 is :package(package) and package.issue >= first {
        state.outbox.row(held[i].0) is none
      }
    }

    invariant every other: (Name, DeliveryId) {
      identical(state.outbox.row(other), (old state).outbox.row(other))
        or (state.outbox.row(other) is none
          and other.0 == name
          and (old state).outbox.row(other) is some(:package(package))
          and package.issue >= first)
    }

    if delivery is :package(package) and package.issue >= first { state.outbox.remove(key) }
  }
}
