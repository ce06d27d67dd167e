// Assembles a paper's packages, and holds each until it's confirmed.
//
// Nothing is assembled until the paper is there to be sent it. So the puzzles in a paper's runs are
// those that it may have, and an issue that goes to press while it's away costs it none.
import time { Date }
import ./deliveries { Delivery, DeliveryId, Item, Package }
import ./names { Name }
import ./papers { Paper }
import ./rejection { Rejection }
import ./runs { Slot }
import ./state { is_added, series_for, State }

// The issue whose package can be sent now. That waits until the paper has confirmed all that came
// before, and passes over an issue that would be empty.
pub fn due_issue(state: State, name: Name, now: Moment) -> Date? {
  // **Embargo.** Nothing is due before its release time, or for an issue that's canceled or sent.
  claim if result is some(issue) {
    state.papers.row(name) is some(paper)
      and paper.terms.calendar.release_time(issue) <= now
      and not paper.canceled.has(issue)
      and not (paper.sent_through is some(last) and issue <= last)
  }

  // No open issue that has something to carry is passed over.
  claim result
    == if state.papers.row(name) is some(paper) and has_empty_outbox(state, name) {
      paper.open_issues(now).first_where(issue => has_content(state, name, issue))
    } else {
      none
    }

  paper = try state.papers.get(name)
  if not has_confirmed_all(state, name) { return none }
  issues = paper.open_issues(now)
  if issues.is_empty() { return none }
  fillable = fillable_issues(state, name, paper, issues)
  for at, issue in issues {
    invariant every i in 0..at { not has_content(state, name, issues[i]) }

    if fillable.has(issue) { return issue }
  }

  none
}

fn fillable_issues(state: State, name: Name, paper: Paper, issues: [Date]) -> Set<Date> {
  proved require identical(state.papers.row(name), some(paper))
  claim every issue in issues { result.has(issue) == has_content(state, name, issue) }

  var fillable = Set<Date>()
  all = series_for(state, name, paper)
  for done, series in all {
    invariant every issue in fillable { has_content(state, name, issue) }
    invariant every i in 0..done {
      every issue in issues {
        fillable.has(issue) or due_slot(state, name, all[i], issue) is none
      }
    }

    wanted = paper.terms.series.get(series)
    run = state.run(name, series)
    fillable.add_all(state.read_series(series, it => run.fillable(it, wanted, paper, issues)))
  }

  fillable
}

pub fn has_confirmed_all(state: State, name: Name) -> Bool {
  claim result == has_empty_outbox(state, name)

  state.outbox.count_under(name) == 0
}

pub spec fn has_empty_outbox(state: State, name: Name) -> Bool {
  every id: DeliveryId { state.outbox.row((name, id)) is none }
}

pub spec fn has_content(state: State, name: Name, issue: Date) -> Bool {
  any series: Name { due_slot(state, name, series, issue) is not none }
}

// What the paper's next package would carry of a series, if it were for this issue.
pub spec fn due_slot(state: State, name: Name, series: Name, issue: Date) -> Slot? {
  paper = try state.papers.row(name)
  queued = try state.series.row(series)
  state.run(name, series).next_slot(queued, paper.terms.series.get(series), paper, issue)
}

// Puts the package that's due, if there is one, in the paper's outbox.
pub fn release(edit state: State, name: Name, now: Moment) {
  issue = due_issue(state, name, now) else return
  paper = state.paper_named(name)
  items = assign_slots(edit state, name, paper, issue)
  state.papers.put(name, Paper { ..paper, sent_through: issue })
  state.deliver(name, :package(Package { issue, items }))
}

// Gives the issue a slot in each of the paper's runs that has something for it.
fn assign_slots(edit state: State, name: Name, paper: Paper, issue: Date) -> List<Item> {
  proved require identical(state.papers.row(name), some(paper))
  claim are_assigned(old state, state, name, issue, result)
  claim if has_content(old state, name, issue) { not result.is_empty() }

  // Every series that has something for the issue is in it, including a solution that's owed.
  claim every series: Name { gets_due_slot(old state, state, name, series, issue, result) }
  claim result.strictly_sorted((a, b) => a.series < b.series)

  var items = List<Item>()
  all = series_for(state, name, paper)
  for done, series in all {
    invariant are_assigned(old state, state, name, issue, items)
    invariant every i in 0..done { gets_due_slot(old state, state, name, all[i], issue, items) }
    invariant every item in items { all[..done].has(item.series) }
    invariant items.strictly_sorted((a, b) => a.series < b.series)

    prove every item in items { item.series < series }
    var run = state.run(name, series)
    wanted = paper.terms.series.get(series)
    slot = state.read_series(series, it => run.assign(it, wanted, paper, issue)) else continue
    state.runs.put((name, series), run)
    items.push(Item { series, puzzle: slot.puzzle, solution: slot.solution })
  }

  items
}

spec fn gets_due_slot(
  before: State,
  after: State,
  name: Name,
  series: Name,
  issue: Date,
  items: [Item],
) -> Bool {
  if due_slot(before, name, series, issue) is some(slot) {
    after.runs.row((name, series)) is some(run)
      and run.slot_added_to(before.run(name, series)) == slot
      and items.has(Item { series, puzzle: slot.puzzle, solution: slot.solution })
  } else {
    every item in items { item.series != series }
  }
}

// Each of the items has been added to its run, and no other run has changed.
spec fn are_assigned(before: State, after: State, name: Name, issue: Date, items: [Item]) -> Bool {
  after.runs.has_same_origin(before.runs)
    and items.all_distinct(item => item.series)
    and every item in items {
      is_added(before.run(name, item.series), after.run(name, item.series), issue, item)
    }
    and every key: (Name, Name) {
      identical(after.runs.row(key), before.runs.row(key))
        or (key.0 == name and any item in items { item.series == key.1 })
    }
}

// The paper's oldest unconfirmed delivery after `last_sent`.
pub fn next_unsent(state: State, name: Name, last_sent: DeliveryId) -> (DeliveryId, Delivery)? {
  claim if result is some((id, delivery)) {
    id > last_sent and identical(state.outbox.row((name, id)), some(delivery))
  }

  claim every id: DeliveryId {
    if id > last_sent and state.outbox.row((name, id)) is not none {
      result is some((next, _)) and next <= id
    }
  }

  var unsent = state.outbox.all().under(name).after((name, last_sent))
  row = try unsent.next()
  (row.key().1, row.value())
}

// It's safe to confirm a delivery twice.
pub fn confirm(edit state: State, name: Name, id: DeliveryId) {
  if not (1 <= id <= state.paper_named(name).last_delivery) { fail Rejection.missing("delivery") }
  state.outbox.remove((name, id))
  state.confirmed.put(name, id)
}
