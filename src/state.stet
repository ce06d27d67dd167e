// The stored data. change_rules.stet has the rules that every change to it has to follow.
part change_rules, valid_states

import sha256
import time { Date }
import server/saved_state
import server/store
import ./deliveries { Delivery, DeliveryId, Item, Notice, NoticeKey, Package }
import ./names { Name }
import ./papers { Paper }
import ./puzzles { Content, Entry, Number, Part, Puzzle, Series }
import ./rejection { Rejection }
import ./runs { Run }

pub const max_series = 200
pub const max_papers = 5_000

pub data PuzzleId { series: Name, number: Number }
pub type Fingerprint = [u8; 32]

pub data OutboxIndexes { notices: store.Index<NoticeKey> }

pub OutboxIndexes is store.Indexes<(Name, DeliveryId), Delivery> {
  fn add_keys(edit self, key: (Name, DeliveryId), delivery: Delivery) {
    if delivery is :correction(notice) { @notices.add_unique(notice.key_for(key.0)) }
  }
}

pub data State {
  series: store.Table<Name, Series> = store.Table(),
  puzzles: store.Table<(Name, Number), Puzzle> = store.Table(),
  // The SHA-256 of every body that a puzzle has had, so that no other puzzle is given it.
  fingerprints: store.Table<[u8; 32], PuzzleId> = store.Table(),
  papers: store.Table<Name, Paper> = store.Table(),
  runs: store.Table<(Name, Name), Run> = store.Table(),  // by paper, and then by series
  outbox: store.Table<(Name, DeliveryId), Delivery, store.InMemory, OutboxIndexes> = store.Table(),
  // The delivery that each paper confirmed last, so that the rules can tell that from losing one.
  confirmed: store.Table<Name, DeliveryId, store.Unsaved> = store.Table(),
}

pub State is store.Tables

pub const database = saved_state.Database<State>.new()

// ## Lookups

pub fn State.series_named(self, name: Name) -> Series {
  @series.get(name) else fail Rejection.missing("series")
}

pub fn State.paper_named(self, name: Name) -> Paper {
  @papers.get(name) else fail Rejection.missing("paper")
}

// For a name that came from the State itself. It doesn't copy the queue.
pub fn State.read_series<R: Owned>(self, name: Name, look: fn(Series) -> R) -> R {
  @series.read(name, look) else panic("a series is never removed")
}

pub fn State.known_entry(self, series: Name, number: Number) -> Entry {
  @read_series(series, it => it.entry(number))
}

pub fn State.known_puzzle(self, series: Name, number: Number) -> Puzzle {
  @puzzles.get((series, number)) else panic("a puzzle is never removed")
}

pub fn State.run(self, paper: Name, series: Name) -> Run {
  @runs.get((paper, series)) else Run.new()
}

// The series that the paper takes, and those that it has dropped, which may owe it a solution.
pub fn series_for(state: State, name: Name, paper: Paper) -> List<Name> {
  claim every series: Name {
    result.has(series)
      == (paper.terms.series.has(series) or state.runs.row((name, series)) is not none)
  }

  claim result.strictly_sorted((a, b) => a < b)

  var all = paper.terms.series.keys()
  started = state.runs.keys_in(:under(name))
  for done, (_, series) in started {
    invariant all.all_distinct(it => it)
    invariant every other: Name {
      all.has(other) == (paper.terms.series.has(other) or started[..done].has((name, other)))
    }

    all.push_unique(series)
  }

  all.sorted()
}

// Whether there's such a paper, and it was sent the text that the notice is about.
pub spec fn State.is_holder(self, paper: Name, notice: Notice) -> Bool {
  @papers.row(paper) is not none and @run(paper, notice.series).was_sent(notice.number, notice.part)
}

// ## The owners of bodies

pub fn fingerprint_of(body: Content) -> Fingerprint { sha256.sha256(body) }

// The puzzle that has this body, or once had it.
pub fn State.owner_of(self, body: Fingerprint) -> PuzzleId? { @fingerprints.get(body) }

// Refuses another puzzle's body, since a paper would get that puzzle twice, or early. `puzzle` is
// none if it's a new one.
pub fn State.check_is_free(self, body: Fingerprint, puzzle: PuzzleId?) {
  if @owner_of(body) is some(owner) and owner != puzzle {
    fail Rejection.duplicate(owner.series, owner.number)
  }
}

// A body stays with its first owner, which may go back to it.
pub fn State.record_owner(edit self, body: Fingerprint, puzzle: PuzzleId) {
  if @owner_of(body) is none { @fingerprints.insert(body, puzzle) }
}

// ## Outboxes

// Adds to the end of a paper's outbox.
pub fn State.deliver(edit self, name: Name, delivery: Delivery) {
  var paper = @papers.get(name) else panic("a paper is never removed")
  paper.last_delivery += 1
  @outbox.insert((name, paper.last_delivery), delivery)
  @papers.put(name, paper)
}

// The issues whose packages the paper hasn't confirmed.
pub fn State.held_issues(self, name: Name) -> Set<Date> {
  claim every issue: Date { result.has(issue) == @holds_package(name, issue) }

  var held = Set<Date>()
  rows = @outbox.all().under(name).to_list()
  for done, (key, delivery) in rows {
    invariant every issue in held { @holds_package(name, issue) }
    invariant every i in 0..done {
      if rows[i].1 is :package(package) { held.has(package.issue) }
    }

    prove @outbox.row((name, key.1)) == delivery
    if delivery is :package(package) { held.add(package.issue) }
  }

  held
}

pub spec fn State.holds_package(self, name: Name, issue: Date) -> Bool {
  any id: DeliveryId {
    @outbox.row((name, id)) is some(:package(package)) and package.issue == issue
  }
}
