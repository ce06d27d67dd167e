// The JSON that the server sends.
import json { Json }
import time
import ./deliveries { Delivery, DeliveryId, Item, Notice }
import ./names { Name }
import ./papers { Terms }
import ./puzzles { Content, Difficulty, Edition, max_content_size, Note, Number, Part }
import ./rejection { Rejection }
import ./state { State }

data PuzzleView is Json {
  difficulty: Difficulty,
  holiday: time.Date?,
  body: Edition,
  solution: Edition,
}

// All of a puzzle, for an editor.
pub fn puzzle(state: State, name: Name, number: Number) -> Text {
  found = state.puzzles.get((name, number)) else fail Rejection.missing("puzzle")
  entry = state.series_named(name).entry(number)
  json.encode(PuzzleView {
    difficulty: entry.difficulty,
    holiday: entry.holiday,
    body: found.body,
    solution: found.solution,
  })
}

data StatusView is Json {
  terms: Terms,
  canceled: List<time.Date>,  // only those to come
  next_issue: time.Date,
  release_time: time.Timestamp,
  unconfirmed: List<DeliveryId>,
}

// Where a paper's feed stands. It says nothing of puzzles, since the paper can ask for it.
pub fn status(state: State, name: Name, now: Moment) -> Text {
  paper = state.paper_named(name)
  today = paper.terms.calendar.today(now)
  next_issue = paper.next_issue(now)
  json.encode(StatusView {
    terms: paper.terms,
    canceled: paper.canceled.keys().filter(issue => issue > today).sorted(),
    next_issue,
    release_time: time.Timestamp.of(paper.terms.calendar.release_time(next_issue)),
    unconfirmed: state.outbox.all().under(name).keys().map(((_, id)) => id),
  })
}

// ## Deliveries

data PackageView is Json { issue: time.Date, late: Bool, items: List<ItemView> }
data ItemView is Json { series: Name, puzzle: BodyView?, solution: SolutionView? }
data BodyView is Json { number: Number, version: Int, difficulty: Difficulty, text: Content }
data SolutionView is Json { number: Number, version: Int, text: Content }
data WithdrawalView is Json { issues: List<time.Date> }

data CorrectionView is Json {
  series: Name,
  number: Number,
  part: Part,
  version: Int,
  text: Content,
  note: Note?,
}

// The line that gives a paper one of its deliveries.
pub fn delivery(state: State, name: Name, id: DeliveryId, held: Delivery, now: Moment) -> Text {
  match held {
    :package(package) => {
      view = PackageView {
        issue: package.issue,
        late: now >= state.paper_named(name).terms.calendar.press_time(package.issue),
        items: package.items.map(item => item_view(state, item)),
      }

      "PACKAGE {id} {json.encode(view)}"
    }
    :withdrawal(issues) => "WITHDRAWN {id} {json.encode(WithdrawalView { issues })}"
    :correction(Notice { series, number, part }) => {
      Edition { text, version, note } = state.known_puzzle(series, number).edition(part)
      view = CorrectionView { series, number, part, version, text, note }
      "CORRECTION {id} {json.encode(view)}"
    }
  }
}

fn item_view(state: State, item: Item) -> ItemView {
  ItemView {
    series: item.series,
    puzzle: item.puzzle.map(number => {
      body = state.known_puzzle(item.series, number).body
      difficulty = state.known_series(item.series).entry(number).difficulty
      BodyView { number, version: body.version, difficulty, text: body.text }
    }),
    solution: item.solution.map(number => {
      solution = state.known_puzzle(item.series, number).solution
      SolutionView { number, version: solution.version, text: solution.text }
    }),
  }
}

// Roughly the most memory that it takes to send a delivery. JSON may double a text's size, and the
// line is copied as it's built.
pub fn memory_for(held: Delivery) -> Int {
  texts = match held {
    :package(package) => 2 * package.items.size
    :withdrawal(_) => 0
    :correction(_) => 1
  }

  texts * 5 * max_content_size
}
