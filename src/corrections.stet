// Corrects a puzzle. The new text replaces the old wherever it's still waiting, and a notice
// follows it to each paper that may have seen the old.
import json { Json }
import ./deliveries { DeliveryId, Notice }
import ./names { Name }
import ./papers { Paper }
import ./puzzles { Content, Note, Number }
import ./rejection { Rejection }
import ./state { fingerprint_of, PuzzleId, State }

pub data Correction is Json { body: Content? = none, solution: Content? = none, note: Note? = none }
  where body is not none or solution is not none, "needs a body or a solution"

// Returns the number of papers that get a notice. A part whose text is the same is left alone, so
// a repeat changes nothing, unless another correction came in between.
pub fn correct(edit state: State, series: Name, number: Number, correction: Correction) -> Size {
  var puzzle = state.puzzles.get((series, number)) else fail Rejection.missing("puzzle")
  has_new_solution = puzzle.solution.revise(correction.solution, correction.note)

  // A note may give away the solution that came with it, even one that hasn't changed, and the
  // body's notice goes to papers that don't have that.
  body_note = if correction.solution is none { correction.note } else { none }
  var notified = Set<Name>()
  if puzzle.body.revise(correction.body, body_note) {
    body = fingerprint_of(puzzle.body.text)
    state.check_is_free(body, PuzzleId { series, number })
    state.record_owner(body, PuzzleId { series, number })
    notified.extend(notify_holders(edit state, Notice { series, number, part: :body }))
  }

  if has_new_solution {
    notified.extend(notify_holders(edit state, Notice { series, number, part: :solution }))
  }

  state.puzzles.put((series, number), puzzle)
  notified.size
}

// A paper that has only the body gets no notice of the solution, which would give it away early.
fn notify_holders(edit state: State, notice: Notice) -> List<Name> {
  claim every paper: Name { result.has(paper) == (old state).is_holder(paper, notice) }
  claim are_notified(old state, state, result, notice)

  holders = state.papers.all()
    .keys()
    .filter(paper => state.run(paper, notice.series).was_sent(notice.number, notice.part))
  for done, paper in holders {
    invariant are_notified(old state, state, holders[..done], notice)

    notify(edit state, paper, notice)
  }

  holders
}

// The paper may have read an unconfirmed notice already, so the new one needs an id of its own.
fn notify(edit state: State, paper: Name, notice: Notice) {
  claim are_notified(old state, state, [paper], notice)

  if state.outbox.find(it => it.notices, notice.key_for(paper)) is some((key, _)) {
    state.outbox.remove(key)
  }

  state.deliver(paper, :correction(notice))
}

// Each of `names` has the notice under its next id, and has lost any older copy of it. Nothing
// else has changed in any paper or outbox.
spec fn are_notified(before: State, after: State, names: [Name], notice: Notice) -> Bool {
  after.papers.has_same_origin(before.papers)
    and after.outbox.has_same_origin(before.outbox)
    and every name: Name {
      if names.has(name) {
        before.papers.row(name) is some(was)
          and after.papers.row(name) is some(paper)
          and paper.last_delivery == was.last_delivery + 1
          and identical(Paper { ..paper, last_delivery: was.last_delivery }, was)
          and after.outbox.row((name, paper.last_delivery)) == :correction(notice)
          and (before.outbox.row((name, paper.last_delivery)) is none
            or before.outbox.row((name, paper.last_delivery)) == :correction(notice))
      } else {
        identical(after.papers.row(name), before.papers.row(name))
      }
    }
    and every key: (Name, DeliveryId) {
      if names.has(key.0) and before.outbox.row(key) == :correction(notice) {
        key.1 == after.papers.row(key.0)?.last_delivery or after.outbox.row(key) is none
      } else {
        identical(after.outbox.row(key), before.outbox.row(key))
          or (names.has(key.0) and key.1 == after.papers.row(key.0)?.last_delivery)
      }
    }
}
