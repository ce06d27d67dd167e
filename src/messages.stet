// The JSON that the server sends.
import json { Json }
import time
import ./names { Name }
import ./papers { Terms }
import ./puzzles { Difficulty, Edition, Number }
import ./rejection { Rejection }
import ./state { State }

data PuzzleView is Json {
  difficulty: Difficulty,
  holiday: time.Date?,
  body: Edition,
  solution: Edition,
}

// All of a puzzle, for an editor.
pub fn puzzle(state: State, name: Name, number: Number) -> Text {
  found = state.puzzles.get((name, number)) else fail Rejection.missing("puzzle")
  entry = state.series_named(name).entry(number)
  json.encode(PuzzleView {
    difficulty: entry.difficulty,
    holiday: entry.holiday,
    body: found.body,
    solution: found.solution,
  })
}

data StatusView is Json { terms: Terms }

pub fn status(state: State, name: Name) -> Text {
  json.encode(StatusView { terms: state.paper_named(name).terms })
}
