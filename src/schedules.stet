// What each of a paper's issues carries, or would if the paper followed from now on, confirmed each
// delivery at once, and nothing else changed.
import json { Json }
import time { Date }
import ./calendar { days_after }
import ./cancellations { stands }
import ./deliveries { Item }
import ./names { Name }
import ./papers { Paper }
import ./rejection { Rejection }
import ./state { series_for, State }

const max_days_ahead = 366

pub type IssueState = sent | confirmed | canceled | planned | empty

pub data Issue is Json { issue: Date, state: IssueState, items: List<Item> }

// The paper's issues between two dates, inclusive, in order.
pub fn schedule(state: State, name: Name, from: Date, to: Date, now: Moment) -> List<Issue> {
  claim if succeeds { result.strictly_sorted((a, b) => a.issue < b.issue) }
  claim if succeeds {
    every it in result { from <= it.issue <= to }
  }

  // Only a package that stands is called sent or confirmed, and every such package is shown.
  claim if succeeds and state.knows_last_issues() and state.has_no_canceled_slot() {
    every issue: Date {
      result.any(it => it.issue == issue and it.state is :sent | :confirmed)
        == (from <= issue <= to and stands(state, name, issue))
    }
  }

  // No package is called confirmed while it's held.
  claim if succeeds {
    every it in result {
      if it.state is :sent | :confirmed {
        (it.state is :sent) == state.holds_package(name, it.issue)
      }
    }
  }

  if to < from or to > days_after(time.date(now), max_days_ahead) { fail Rejection.bad("date") }
  paper = state.paper_named(name)
  upcoming = paper.terms.calendar.upcoming_issues(now, to)
  unsent = upcoming.filter(issue => paper.needs_package(issue))
  packages = packages_by_issue(state, name, paper, unsent)
  held = state.held_issues(name)

  dates = in_order(packages.keys() + paper.canceled.keys() + upcoming, from, to)
  issues = dates.map(issue => {
    items = packages.get(issue) else []
    Issue { issue, state: state_of(paper, issue, items, held), items }
  })

  prove if state.knows_last_issues() and state.has_no_canceled_slot() {
    every issue: Date {
      if stands(state, name, issue) {
        not paper.needs_package(issue) and not paper.canceled.has(issue)
      }
    }
  }

  prove if state.knows_last_issues() and state.has_no_canceled_slot() {
    every it in issues {
      (it.state is :sent | :confirmed) == stands(state, name, it.issue)
    }
  }

  prove every issue: Date {
    if from <= issue <= to and stands(state, name, issue) { dates.has(issue) }
  }

  issues
}

// Those of `dates` that are between `from` and `to`, once each.
fn in_order(dates: [Date], from: Date, to: Date) -> List<Date> {
  claim every date: Date { result.has(date) == (dates.has(date) and from <= date <= to) }
  claim result.strictly_sorted((a, b) => a < b)

  Set.of(dates.filter(date => from <= date <= to)).keys().sorted()
}

fn state_of(paper: Paper, issue: Date, items: [Item], held: Set<Date>) -> IssueState {
  if paper.canceled.has(issue) { return :canceled }
  if items.is_empty() { return :empty }
  if paper.needs_package(issue) { return :planned }
  if held.has(issue) { :sent } else { :confirmed }
}

// The items of each package that stands, and of each that the forecast gives one of `unsent`. An
// issue gets a package if any series has something for it, so each series can be forecast alone.
fn packages_by_issue(
  state: State,
  name: Name,
  paper: Paper,
  unsent: [Date],
) -> Map<Date, List<Item>> {
  proved require unsent.strictly_sorted((a, b) => a < b)
  claim every issue, items in result {
    not items.is_empty() and (stands(state, name, issue) or unsent.has(issue))
  }

  claim every issue: Date {
    if stands(state, name, issue) { result.has(issue) }
  }

  var packages = Map<Date, List<Item>>()
  all = series_for(state, name, paper)
  for done, series in all {
    invariant every i in 0..done {
      every slot in state.run(name, all[i]).slots { packages.has(slot.issue) }
    }

    run = state.run(name, series)
    wanted = paper.terms.series.get(series)
    planned = state.read_series(series, it => run.forecast(it, wanted, paper, unsent))
    for slot in run.slots + planned.filter(it => not it.is_empty()) {
      item = Item { series, puzzle: slot.puzzle, solution: slot.solution }
      packages.get_or_insert(slot.issue, []).push(item)
    }
  }

  packages
}
