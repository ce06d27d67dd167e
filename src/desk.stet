// What editors do. Each change edits a draft of the State, which is discarded if it's rejected.
import json { Json }
import time
import ./names { Name }
import ./papers { Paper, Terms, TokenHash }
import ./puzzles { Content, Difficulty, EarlyDays, Edition, Entry, Number, Puzzle, Series }
import ./rejection { Rejection }
import ./state { fingerprint_of, max_papers, max_series, PuzzleId, State }

// Does nothing if the series exists, so it's safe to repeat.
pub fn add_series(edit state: State, name: Name) {
  if state.series.has(name) { return }
  if state.series.size() >= max_series { fail Rejection.full("series") }
  state.series.insert(name, Series.new())
}

pub data Submission is Json {
  difficulty: Difficulty,
  holiday: time.Date? = none,
  early_days: EarlyDays? = none,
  body: Content,
  solution: Content,
}

pub fn Submission.entry(self) -> Entry {
  Entry { difficulty: @difficulty, holiday: @holiday, early_days: @early_days }
}

// A puzzle that was queued twice would reach each paper twice, under two numbers. So a body that
// the desk already has is refused, which also makes it safe to repeat a request after a lost reply.
pub fn queue(edit state: State, name: Name, submission: Submission, now: Moment) -> Number {
  var series = state.series_named(name)
  body = fingerprint_of(submission.body)
  state.check_is_free(body, none)

  Submission { holiday, early_days, .. } = submission
  number = series.add(submission.entry())

  // The other refusals come first, so a request that's repeated after its holiday is a duplicate.
  if holiday is some(day) and day < time.date(now) { fail Rejection.bad("holiday") }
  if holiday is none and early_days is not none { fail Rejection.bad("holiday") }

  state.series.put(name, series)
  state.record_owner(body, PuzzleId { series: name, number })
  state.puzzles.insert((name, number), Puzzle {
    body: Edition { text: submission.body },
    solution: Edition { text: submission.solution },
  })

  number
}

// Adds a paper, or replaces its terms. What it has been sent still stands.
pub fn enroll(edit state: State, name: Name, terms: Terms) {
  for series, _ in terms.series {
    if not state.series.has(series) { fail Rejection.missing("series") }
  }

  if state.papers.update(name, paper => { paper.terms = terms }) { return }
  if state.papers.size() >= max_papers { fail Rejection.full("papers") }
  state.papers.insert(name, Paper { terms })
}

pub fn replace_token(edit state: State, name: Name, hash: TokenHash) {
  state.papers.put(name, Paper { ..state.paper_named(name), token_hash: hash })
}
