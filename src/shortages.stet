// Which papers the forecast leaves without a puzzle, so that the desk knows what to queue.
import json { Json }
import time { Date, Timestamp }
import ./names { Name }
import ./puzzles { Difficulty }
import ./state { State }

pub type DaysAhead = Int where 1 <= it <= 366

pub data Shortage is Json {
  paper: Name,
  series: Name,
  issue: Date,          // the first that would have no puzzle of the series
  deadline: Timestamp,  // its release time
  needed: Size,         // how many issues would have none
  easiest: Difficulty,
  hardest: Difficulty,
}

// The shortages in the issues that are released within `days`, most urgent first.
pub fn shortages(state: State, days: DaysAhead, now: Moment) -> List<Shortage> {
  state.papers.all()
    .keys()
    .flat_map(name => shortages_of(state, name, now, now + 24h * days))
    .sorted_by(it => (it.deadline, it.paper, it.series))
}

fn shortages_of(state: State, name: Name, now: Moment, cutoff: Moment) -> List<Shortage> {
  paper = state.papers.get(name) else panic("a paper is never removed")
  calendar = paper.terms.calendar
  issues = calendar.issues_released_by(now, cutoff).filter(issue => paper.needs_package(issue))
  paper.terms.series.filter_map((series, range) => {
    run = state.run(name, series)
    planned = state.read_series(series, it => run.forecast(it, range, paper, issues))
    short = planned.filter(slot => slot.puzzle is none)
    issue = try short.first()?.issue
    Shortage {
      paper: name,
      series,
      issue,
      deadline: Timestamp.of(calendar.release_time(issue)),
      needed: short.size,
      easiest: range.easiest,
      hardest: range.hardest,
    }
  })
}
