// Assembles a paper's packages, and holds each until it's confirmed.
//
// Nothing is assembled until the paper is there to be sent it. So the puzzles in a paper's runs are
// those that it may have, and an issue that goes to press while it's away costs it none.
import time { Date }
import ./deliveries { DeliveryId, Item, Package }
import ./names { Name }
import ./papers { Paper }
import ./rejection { Rejection }
import ./state { is_added, State }

// The issue whose package can be sent now. That waits until the paper has confirmed all that came
// before, and passes over an issue that would be empty.
pub fn due_issue(state: State, name: Name, now: Moment) -> Date? {
  // **Embargo.** Nothing is due before its release time, or for an issue that's canceled.
  claim if result is some(issue) {
    state.papers.row(name) is some(paper)
      and paper.terms.calendar.release_time(issue) <= now
      and not paper.canceled.has(issue)
  }

  claim if result is some(issue) and state.papers.row(name) is some(paper) {
    any series in series_for(state, name, paper) { has_slot(state, name, paper, series, issue) }
  }

  paper = try state.papers.get(name)
  if state.outbox.count_under(name) > 0 { return none }
  for issue in paper.open_issues(now) {
    for series in series_for(state, name, paper) {
      if has_slot(state, name, paper, series, issue) { return issue }
    }
  }

  none
}

fn has_slot(state: State, name: Name, paper: Paper, series: Name, issue: Date) -> Bool {
  wanted = paper.terms.series.get(series)
  state.run(name, series).next_slot(state.known_series(series), wanted, issue) is not none
}

// Puts the package that's due, if there is one, in the paper's outbox.
pub fn release(edit state: State, name: Name, now: Moment) {
  issue = due_issue(state, name, now) else return
  paper = state.paper_named(name)
  items = assign_slots(edit state, name, paper, issue)
  state.papers.put(name, Paper { ..paper, sent_through: issue })
  state.deliver(name, :package(Package { issue, items }))
}

// Gives the issue a slot in each of the paper's runs that has something for it.
fn assign_slots(edit state: State, name: Name, paper: Paper, issue: Date) -> List<Item> {
  claim if succeeds { are_assigned(old state, state, name, issue, result) }
  claim if any series in series_for(old state, name, paper) {
    has_slot(old state, name, paper, series, issue)
  } {
    not result.is_empty()
  }

  var items = List<Item>()
  all = series_for(state, name, paper)
  for done, series in all {
    invariant are_assigned(old state, state, name, issue, items)
    invariant if items.is_empty() {
      every i in 0..done { not has_slot(old state, name, paper, all[i], issue) }
    }

    var run = state.run(name, series)
    wanted = paper.terms.series.get(series)
    slot = run.assign(state.known_series(series), wanted, issue) else continue
    state.runs.put((name, series), run)
    items.push(Item { series, puzzle: slot.puzzle, solution: slot.solution })
  }

  items
}

// Each of the items has been added to its run, and no other run has changed.
spec fn are_assigned(before: State, after: State, name: Name, issue: Date, items: [Item]) -> Bool {
  after.runs.has_same_origin(before.runs)
    and items.all_distinct(item => item.series)
    and every item in items {
      is_added(before.run(name, item.series), after.run(name, item.series), issue, item)
    }
    and every key: (Name, Name) {
      identical(after.runs.row(key), before.runs.row(key))
        or (key.0 == name and any item in items { item.series == key.1 })
    }
}

// The series that the paper takes, and those that it has dropped, which may owe it a solution.
fn series_for(state: State, name: Name, paper: Paper) -> List<Name> {
  var all = paper.terms.series.keys()
  for (_, series) in state.runs.all().under(name).keys() { all.push_unique(series) }

  all.sorted()
}

// It's safe to confirm a delivery twice.
pub fn confirm(edit state: State, name: Name, id: DeliveryId) {
  if not (1 <= id <= state.paper_named(name).last_delivery) { fail Rejection.missing("delivery") }
  state.outbox.remove((name, id))
  state.confirmed.put(name, id)
}
