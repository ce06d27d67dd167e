// Cancels an issue. Its puzzles go back to the head of the paper's sequence, for the next issue.
import time { Date }
import ./calendar { days_after }
import ./deliveries { DeliveryId }
import ./names { Name }
import ./papers { Paper }
import ./rejection { Rejection }
import ./state { State }

const max_days_ahead = 2 * 366

pub type Requester = editor | paper

// It's safe to cancel an issue twice.
pub fn cancel(edit state: State, name: Name, issue: Date, by: Requester, now: Moment) {
  var paper = state.paper_named(name)
  if paper.canceled.has(issue) { return }
  paper.canceled.add(issue)

  (earlier, affected) = split_sent_issues(state, name, issue)
  if affected.first() != issue {
    check_is_upcoming(paper, issue, now)
    state.papers.put(name, paper)
    return
  }

  check_can_shift(paper, affected[1..], by, now)
  paper.sent_through = earlier
  state.papers.put(name, paper)
  withdraw_slots(edit state, name, issue)
  remove_packages(edit state, name, issue)
  state.deliver(name, :withdrawal(affected))
}

// Of the issues whose packages stand, the last one before `issue`, and all the rest in order.
fn split_sent_issues(state: State, name: Name, issue: Date) -> (Date?, List<Date>) {
  claim every series: Name {
    every slot in state.run(name, series).slots { slot.issue < issue or result.1.has(slot.issue) }
  }

  claim if result.1.has(issue) { result.1.first() == issue }

  var earlier = List<Date>(), rest = Set<Date>()
  for row in state.runs.all().under(name) {
    invariant every date in rest { date >= issue }
    invariant every series: Name {
      _rest.rows_left().get((name, series)) is not none
        or every slot in state.run(name, series).slots {
          slot.issue < issue or rest.has(slot.issue)
        }
    }

    slots = row.value().slots
    spec rest_before = rest
    for at, slot in reverse slots {
      invariant every date in rest { date >= issue }
      invariant every date in rest_before { rest.has(date) }
      invariant every i in at..slots.size { rest.has(slots[i].issue) }

      if slot.issue < issue {
        prove every i in 0..=at { slots[i].issue < issue }
        earlier.push(slot.issue)
        break
      }

      rest.add(slot.issue)
    }
  }

  (earlier.max(), rest.keys().sorted())
}

fn check_is_upcoming(paper: Paper, issue: Date, now: Moment) {
  schedule = paper.terms.calendar
  if issue > days_after(schedule.today(now), max_days_ahead) { fail Rejection.bad("date") }
  if not schedule.publishes_on(issue) { fail Rejection.missing("issue") }
  if now >= schedule.press_time(issue) { fail Rejection.too_late }
}

// The later packages have to be made again, since each has the wrong solution once the sequence
// shifts. If one were printed anyway, its puzzle would run twice. So none may have gone to press,
// and the request has to come from the paper, which then knows to pull them.
fn check_can_shift(paper: Paper, later: [Date], by: Requester, now: Moment) {
  if later.any(issue => now >= paper.terms.calendar.press_time(issue)) { fail Rejection.too_late }
  if not later.is_empty() and by is :editor { fail Rejection.ask_paper }
}

fn withdraw_slots(edit state: State, name: Name, first: Date) {
  claim state.runs.has_same_origin(old state.runs)
  claim every key: (Name, Name) {
    if key.0 == name {
      state.run(name, key.1).is_withdrawn_from((old state).run(name, key.1), first)
    } else {
      identical(state.runs.row(key), (old state).runs.row(key))
    }
  }

  keys = state.runs.all().under(name).keys()
  for done, key in keys {
    invariant state.runs.has_same_origin(old state.runs)
    invariant every other: (Name, Name) {
      if keys[..done].has(other) {
        state.run(other.0, other.1).is_withdrawn_from((old state).run(other.0, other.1), first)
      } else {
        identical(state.runs.row(other), (old state).runs.row(other))
      }
    }

    _ = state.runs.update(key, run => run.withdraw_from(first))
  }
}

fn remove_packages(edit state: State, name: Name, first: Date) {
  claim state.outbox.has_same_origin(old state.outbox)
  claim every key: (Name, DeliveryId) {
    if key.0 == name
        and (old state).outbox.row(key) is some(:package(package))
        and package.issue >= first {
      state.outbox.row(key) is none
    } else {
      identical(state.outbox.row(key), (old state).outbox.row(key))
    }
  }

  held = state.outbox.all().under(name).to_list()
  for done, (key, delivery) in held {
    invariant state.outbox.has_same_origin(old state.outbox)
    invariant every i in 0..done {
      if held[i].1 is :package(package) and package.issue >= first {
        state.outbox.row(held[i].0) is none
      }
    }

    invariant every other: (Name, DeliveryId) {
      identical(state.outbox.row(other), (old state).outbox.row(other))
        or (state.outbox.row(other) is none
          and other.0 == name
          and (old state).outbox.row(other) is some(:package(package))
          and package.issue >= first)
    }

    if delivery is :package(package) and package.issue >= first { state.outbox.remove(key) }
  }
}
