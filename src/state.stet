// The stored data, and the rules that every change to it has to follow.
import server/saved_state
import server/store
import ./names { Name }
import ./papers { Paper }
import ./puzzles { Number, Puzzle, Series }
import ./rejection { Rejection }

pub const max_series = 200
pub const max_papers = 5_000

pub data PuzzleId { series: Name, number: Number }

pub data State {
  series: store.Table<Name, Series> = store.Table(),
  puzzles: store.Table<(Name, Number), Puzzle> = store.Table(),
  // The SHA-256 of every body that a puzzle has had, so that none is queued a second time.
  fingerprints: store.Table<[u8; 32], PuzzleId> = store.Table(),
  papers: store.Table<Name, Paper> = store.Table(),
}

pub State is store.Tables

pub const database = saved_state.Database<State>.new()

pub State is saved_state.Stored {
  fn rules(_before: State, _after: State, edit _tx: saved_state.Tx) {}
}

pub fn State.series_named(self, name: Name) -> Series {
  @series.get(name) else fail Rejection.missing("series")
}

pub fn State.paper_named(self, name: Name) -> Paper {
  @papers.get(name) else fail Rejection.missing("paper")
}
