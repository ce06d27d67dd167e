// Which papers were sent a puzzle, so that the desk knows whom to phone when it's faulty.
import json { Json }
import time { Date }
import ./deliveries { DeliveryId, Notice }
import ./names { Name }
import ./puzzles { Number, Part }
import ./rejection { Rejection }
import ./state { State }

// A paper that counts as having been sent the puzzle's body or its solution.
pub data Holder is Json {
  paper: Name,
  issue: Date?,             // whose package stands with the body
  solution_issue: Date?,    // whose package stands with the solution
  unconfirmed: List<Part>,  // those of which it has an unconfirmed notice
}

// In order of name.
pub fn holders(state: State, series: Name, number: Number) -> List<Holder> {
  claim fails == (state.puzzles.row((series, number)) is none)

  // It lists just the papers that a correction of both texts would notify.
  claim if succeeds {
    every paper: Name {
      result.any(it => it.paper == paper)
        == (state.is_holder(paper, Notice { series, number, part: :body })
          or state.is_holder(paper, Notice { series, number, part: :solution }))
    }
  }

  claim if succeeds {
    every it in result { describes(it, state, series, number) }
  }

  if not state.puzzles.has((series, number)) { fail Rejection.missing("puzzle") }
  state.papers.all().keys().filter_map(paper => holder(state, paper, series, number))
}

fn holder(state: State, paper: Name, series: Name, number: Number) -> Holder? {
  claim if result is some(it) { it.paper == paper and describes(it, state, series, number) }

  run = state.run(paper, series)
  if not (run.was_sent(number, :body) or run.was_sent(number, :solution)) { return none }
  Holder {
    paper,
    issue: run.issue_with(number, :body),
    solution_issue: run.issue_with(number, :solution),
    unconfirmed: Part.all.filter(part => is_unconfirmed(state, paper, Notice {
      series,
      number,
      part,
    })),
  }
}

fn is_unconfirmed(state: State, paper: Name, notice: Notice) -> Bool {
  claim result == has_notice(state, paper, notice)

  state.outbox.find(it => it.notices, notice.key_for(paper)) is not none
}

// ## Terms for claims

spec fn describes(it: Holder, state: State, series: Name, number: Number) -> Bool {
  slots = state.run(it.paper, series).slots
  it.issue == slots.first_where(slot => slot.puzzle == number)?.issue
    and it.solution_issue == slots.first_where(slot => slot.solution == number)?.issue
    and every part: Part {
      it.unconfirmed.has(part) == has_notice(state, it.paper, Notice { series, number, part })
    }
}

spec fn has_notice(state: State, paper: Name, notice: Notice) -> Bool {
  any id: DeliveryId { state.outbox.row((paper, id)) == :correction(notice) }
}
