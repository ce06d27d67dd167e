// What editors do. Each change edits a draft of the State, which is discarded if it's rejected.
import ./names { Name }
import ./puzzles { Series }
import ./rejection { Rejection }
import ./state { max_series, State }

// Does nothing if the series exists, so it's safe to repeat.
pub fn add_series(edit state: State, name: Name) {
  if state.series.has(name) { return }
  if state.series.size() >= max_series { fail Rejection.full("series") }
  state.series.insert(name, Series {})
}
