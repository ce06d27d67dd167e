// What each of a paper's issues carries, or would if the paper followed from now on, confirmed each
// delivery at once, and nothing else changed.
import json { Json }
import time { Date }
import ./calendar { days_after }
import ./deliveries { Item }
import ./names { Name }
import ./papers { Paper }
import ./rejection { Rejection }
import ./state { series_for, State }

const max_days_ahead = 366

pub type IssueState = sent | confirmed | canceled | planned | empty

pub data Issue is Json { issue: Date, state: IssueState, items: List<Item> }

// The paper's issues between two dates, inclusive, in order.
pub fn schedule(state: State, name: Name, from: Date, to: Date, now: Moment) -> List<Issue> {
  if to < from or to > days_after(time.date(now), max_days_ahead) { fail Rejection.bad("date") }
  paper = state.paper_named(name)
  upcoming = paper.terms.calendar.upcoming_issues(now, to)
  unsent = upcoming.filter(issue => paper.needs_package(issue))
  packages = packages_by_issue(state, name, paper, unsent)
  held = held_issues(state, name)

  dates = Set.of(packages.keys() + paper.canceled.keys() + upcoming)
  dates.keys().filter(issue => from <= issue <= to).sorted().map(issue => {
    items = packages.get(issue) else []
    Issue { issue, state: state_of(paper, issue, items, held), items }
  })
}

fn state_of(paper: Paper, issue: Date, items: [Item], held: Set<Date>) -> IssueState {
  if paper.canceled.has(issue) { return :canceled }
  if items.is_empty() { return :empty }
  if paper.needs_package(issue) { return :planned }
  if held.has(issue) { :sent } else { :confirmed }
}

// The items of each package that stands, and of each that the forecast gives one of `unsent`. An
// issue gets a package if any series has something for it, so each series can be forecast alone.
fn packages_by_issue(
  state: State,
  name: Name,
  paper: Paper,
  unsent: [Date],
) -> Map<Date, List<Item>> {
  proved require unsent.strictly_sorted((a, b) => a < b)

  var packages = Map<Date, List<Item>>()
  for series in series_for(state, name, paper) {
    run = state.run(name, series)
    planned = run.forecast(state.known_series(series), paper.terms.series.get(series), unsent)
    for slot in run.slots + planned.filter(it => not it.is_empty()) {
      item = Item { series, puzzle: slot.puzzle, solution: slot.solution }
      packages.get_or_insert(slot.issue, []).push(item)
    }
  }

  packages
}

// The issues whose packages are unconfirmed.
fn held_issues(state: State, name: Name) -> Set<Date> {
  var held = Set<Date>()
  for key in state.outbox.keys_in(:under(name)) {
    if state.outbox.get(key) is some(:package(package)) { held.add(package.issue) }
  }

  held
}
