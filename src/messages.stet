// The JSON that the server sends.
import json { Json }
import time
import ./deliveries { Delivery, DeliveryId, Item, Notice }
import ./names { Name }
import ./papers { Terms }
import ./puzzles { Content, Difficulty, EarlyDays, Edition, Note, Number, Part }
import ./rejection { Rejection }
import ./state { State }

data PuzzleView is Json {
  difficulty: Difficulty,
  holiday: time.Date?,
  early_days: EarlyDays?,
  body: Edition,
  solution: Edition,
}

// All of a puzzle, for an editor.
pub fn puzzle(state: State, name: Name, number: Number) -> Text {
  found = state.puzzles.get((name, number)) else fail Rejection.missing("puzzle")
  entry = state.known_entry(name, number)
  json.encode(PuzzleView {
    difficulty: entry.difficulty,
    holiday: entry.holiday,
    early_days: entry.early_days,
    body: found.body,
    solution: found.solution,
  })
}

data StatusView is Json {
  terms: Terms,
  canceled: List<time.Date>,  // only those to come
  next_issue: time.Date,
  release_time: time.Timestamp,
  unconfirmed: List<DeliveryId>,
}

// Where a paper's feed stands. It says nothing of puzzles, since the paper can ask for it.
pub fn status(state: State, name: Name, now: Moment) -> Text {
  paper = state.paper_named(name)
  today = paper.terms.calendar.today(now)
  next_issue = paper.next_issue(now)
  json.encode(StatusView {
    terms: paper.terms,
    canceled: paper.canceled.keys().filter(issue => issue > today).sorted(),
    next_issue,
    release_time: time.Timestamp.of(paper.terms.calendar.release_time(next_issue)),
    unconfirmed: unconfirmed_ids(state, name),
  })
}

pub fn unconfirmed_ids(state: State, name: Name) -> List<DeliveryId> {
  claim every id: DeliveryId { result.has(id) == (state.outbox.row((name, id)) is not none) }
  claim result.strictly_sorted((a, b) => a < b)

  state.outbox.keys_in(:under(name)).map(((_, id)) => id)
}

// ## Deliveries

data PackageView is Json { issue: time.Date, late: Bool, items: List<ItemView> }
pub data ItemView is Json { series: Name, puzzle: BodyView?, solution: SolutionView? }
pub data BodyView is Json { number: Number, version: Int, difficulty: Difficulty, text: Content }
pub data SolutionView is Json { number: Number, version: Int, text: Content }
data WithdrawalView is Json { issues: List<time.Date> }

data CorrectionView is Json {
  series: Name,
  number: Number,
  part: Part,
  version: Int,
  text: Content,
  note: Note?,
}

// The line that gives a paper one of its deliveries.
pub fn delivery(state: State, name: Name, id: DeliveryId, held: Delivery, now: Moment) -> Text {
  match held {
    :package(package) => {
      view = PackageView {
        issue: package.issue,
        late: now >= state.paper_named(name).terms.calendar.press_time(package.issue),
        items: item_views(state, package.items),
      }

      "PACKAGE {id} {json.encode(view)}"
    }
    :withdrawal(issues) => "WITHDRAWN {id} {json.encode(WithdrawalView { issues })}"
    :correction(Notice { series, number, part }) => {
      Edition { text, version, note } = state.known_puzzle(series, number).edition(part)
      view = CorrectionView { series, number, part, version, text, note }
      "CORRECTION {id} {json.encode(view)}"
    }
  }
}

pub fn item_views(state: State, items: [Item]) -> List<ItemView> {
  claim result.size == items.size
  claim every i in 0..items.size { shows(result[i], state, items[i]) }

  items.map(item => item_view(state, item))
}

// Whether the view has the item's own puzzle and solution, at their latest, and nothing else.
spec fn shows(view: ItemView, state: State, item: Item) -> Bool {
  view.series == item.series
    and view.puzzle?.number == item.puzzle
    and view.solution?.number == item.solution
    and (if view.puzzle is some(shown) {
      state.puzzles.row((item.series, shown.number)) is some(puzzle)
        and shown.text == puzzle.body.text
        and shown.version == puzzle.body.version
        and shown.difficulty
          == state.series.row(item.series)?.queue.get(shown.number - 1)?.difficulty
    })
    and (if view.solution is some(shown) {
      state.puzzles.row((item.series, shown.number)) is some(puzzle)
        and shown.text == puzzle.solution.text
        and shown.version == puzzle.solution.version
    })
}

fn item_view(state: State, item: Item) -> ItemView {
  claim shows(result, state, item)

  ItemView {
    series: item.series,
    puzzle: item.puzzle.map(number => {
      body = state.known_puzzle(item.series, number).body
      difficulty = state.known_entry(item.series, number).difficulty
      BodyView { number, version: body.version, difficulty, text: body.text }
    }),
    solution: item.solution.map(number => {
      solution = state.known_puzzle(item.series, number).solution
      SolutionView { number, version: solution.version, text: solution.text }
    }),
  }
}
