// Which papers were sent a puzzle, so that the desk knows whom to phone when it's faulty.
import json { Json }
import time { Date }
import ./deliveries { Notice }
import ./names { Name }
import ./puzzles { Number, Part }
import ./rejection { Rejection }
import ./state { State }

// A paper that counts as having been sent the puzzle's body or its solution.
pub data Holder is Json {
  paper: Name,
  issue: Date?,             // whose package stands with the body
  solution_issue: Date?,    // whose package stands with the solution
  unconfirmed: List<Part>,  // those of which it has an unconfirmed notice
}

// In order of name.
pub fn holders(state: State, series: Name, number: Number) -> List<Holder> {
  if not state.puzzles.has((series, number)) { fail Rejection.missing("puzzle") }
  state.papers.all().keys().filter_map(paper => holder(state, paper, series, number))
}

fn holder(state: State, paper: Name, series: Name, number: Number) -> Holder? {
  run = state.run(paper, series)
  if not (run.was_sent(number, :body) or run.was_sent(number, :solution)) { return none }
  Holder {
    paper,
    issue: run.issue_with(number, :body),
    solution_issue: run.issue_with(number, :solution),
    unconfirmed: Part.all.filter(part => is_held(state, paper, Notice { series, number, part })),
  }
}

fn is_held(state: State, paper: Name, notice: Notice) -> Bool {
  state.outbox.find(it => it.notices, notice.key_for(paper)) is not none
}
