// Corrects a puzzle. The new text replaces the old wherever it's still waiting, and a notice
// follows it to each paper that may have seen the old.
import json { Json }
import sha256
import ./deliveries { Notice }
import ./names { Name }
import ./puzzles { Content, Edition, Note, Number, Part }
import ./rejection { Rejection }
import ./state { PuzzleId, State }

pub data Correction is Json { body: Content? = none, solution: Content? = none, note: Note? = none }
  where body is not none or solution is not none, "needs a body or a solution"

// Returns the number of papers that get a notice. A part whose text is the same is left alone, so
// it's safe to repeat a correction.
pub fn correct(edit state: State, series: Name, number: Number, correction: Correction) -> Size {
  claim state.has_no_new_package(old state)

  var puzzle = state.puzzles.get((series, number)) else fail Rejection.missing("puzzle")
  var notified = Set<Name>()
  for (part, given) in [(Part.body, correction.body), (Part.solution, correction.solution)] {
    text = given else continue
    edit edition = puzzle.edition(part)
    if text == edition.text { continue }
    edition = Edition { text, version: edition.version + 1, note: correction.note }
    notified.extend(notify_holders(edit state, Notice { series, number, part }))
  }

  fingerprint = sha256.sha256(puzzle.body.text)
  if not state.fingerprints.has(fingerprint) {
    state.fingerprints.insert(fingerprint, PuzzleId { series, number })
  }

  state.puzzles.put((series, number), puzzle)
  notified.size
}

// A paper that has only the body gets no notice of the solution, which would give it away early.
fn notify_holders(edit state: State, notice: Notice) -> List<Name> {
  claim state.has_no_new_package(old state)

  holders = state.papers.all()
    .keys()
    .filter(paper => state.run(paper, notice.series).was_sent(notice.number, notice.part))
  for paper in holders {
    // The paper may have read an unconfirmed notice already, so the new one needs an id of its own.
    if state.outbox.find(it => it.notices, notice.key_for(paper)) is some((key, _)) {
      state.outbox.remove(key)
    }

    state.deliver(paper, :correction(notice))
  }

  holders
}
