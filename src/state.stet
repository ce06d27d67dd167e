// The stored data, and the rules that every change to it has to follow.
import server/saved_state
import server/store
import ./deliveries { Delivery, DeliveryId, Notice, NoticeKey, Package }
import ./names { Name }
import ./papers { Paper }
import ./puzzles { Number, Part, Puzzle, Series }
import ./rejection { Rejection }
import ./runs { Run }

pub const max_series = 200
pub const max_papers = 5_000

pub data PuzzleId { series: Name, number: Number }

pub data OutboxIndexes { notices: store.Index<NoticeKey> }

pub OutboxIndexes is store.Indexes<(Name, DeliveryId), Delivery> {
  fn add_keys(edit self, key: (Name, DeliveryId), delivery: Delivery) {
    if delivery is :correction(notice) { @notices.add_unique(notice.key_for(key.0)) }
  }
}

pub data State {
  series: store.Table<Name, Series> = store.Table(),
  puzzles: store.Table<(Name, Number), Puzzle> = store.Table(),
  // The SHA-256 of every body that a puzzle has had, so that none is queued a second time.
  fingerprints: store.Table<[u8; 32], PuzzleId> = store.Table(),
  papers: store.Table<Name, Paper> = store.Table(),
  runs: store.Table<(Name, Name), Run> = store.Table(),  // by paper, and then by series
  outbox: store.Table<(Name, DeliveryId), Delivery, store.InMemory, OutboxIndexes> = store.Table(),
}

pub State is store.Tables

pub const database = saved_state.Database<State>.new()

pub State is saved_state.Stored {
  // This runs after every change, and nothing is saved if a rule is broken.
  fn rules(before: State, after: State, edit tx: saved_state.Tx) {
    now = tx.now
    is_released = after.outbox.all_changes(before.outbox, (key, _, delivery) => {
      if delivery is some(:package(package)) {
        after.is_released(key.0, package, now)
      } else {
        true
      }
    })

    kept_embargo = tx.keeps_rule("no package is made before its release time", is_released)
    proved require kept_embargo

    is_recorded = after.outbox.all_changes(before.outbox, (key, _, delivery) => {
      if delivery is some(:package(package)) { after.is_recorded(key.0, package) } else { true }
    })

    tx.guard_rule("a package carries what its paper's runs record for that issue", is_recorded)

    holders_are_told = after.puzzles.all_changes(before.puzzles, (key, was, is_now) => {
      old_puzzle = was else return true
      new_puzzle = is_now else return false
      Part.all.all(part => {
        old_puzzle.edition(part) == new_puzzle.edition(part)
          or tells_every_holder(before, after, Notice { series: key.0, number: key.1, part })
      })
    })

    tx.guard_rule("just those who were sent a text are told when it changes", holders_are_told)
  }
}

fn State.is_released(self, name: Name, package: Package, now: Moment) -> Bool {
  @papers.get(name) is some(paper) and paper.terms.calendar.release_time(package.issue) <= now
}

fn State.is_recorded(self, name: Name, package: Package) -> Bool {
  package.items.all(item => {
    @run(name, item.series).slots.last() is some(slot)
      and slot.issue == package.issue
      and slot.puzzle == item.puzzle
      and slot.solution == item.solution
  })
}

// Only a notice that this change added counts, since the paper may have read an older one.
fn tells_every_holder(before: State, after: State, notice: Notice) -> Bool {
  before.papers.all().keys().all(name => {
    found = after.outbox.find(it => it.notices, notice.key_for(name))
    is_told = found is some((key, _)) and not before.outbox.has(key)
    is_told == before.run(name, notice.series).was_sent(notice.number, notice.part)
  })
}

// ## Lookups

pub fn State.series_named(self, name: Name) -> Series {
  @series.get(name) else fail Rejection.missing("series")
}

pub fn State.paper_named(self, name: Name) -> Paper {
  @papers.get(name) else fail Rejection.missing("paper")
}

// For a name that came from the State itself.
pub fn State.known_series(self, name: Name) -> Series {
  @series.get(name) else panic("a series is never removed")
}

pub fn State.known_puzzle(self, series: Name, number: Number) -> Puzzle {
  @puzzles.get((series, number)) else panic("a puzzle is never removed")
}

pub fn State.run(self, paper: Name, series: Name) -> Run {
  @runs.get((paper, series)) else Run.new()
}

// ## Outboxes

// Adds to the end of a paper's outbox.
pub fn State.deliver(edit self, name: Name, delivery: Delivery) {
  var paper = @papers.get(name) else panic("a paper is never removed")
  paper.last_delivery += 1
  @outbox.insert((name, paper.last_delivery), delivery)
  @papers.put(name, paper)
}

// No package has been added to an outbox, or changed, since `before`.
pub spec fn State.has_no_new_package(self, before: State) -> Bool {
  every key: (Name, DeliveryId) {
    if @outbox.row(key) is some(:package(_)) { @outbox.row(key) == before.outbox.row(key) }
  }
}
