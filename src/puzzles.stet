// Puzzles, and the series that they're queued in.
import json { Json }
import time
import server/store
import ./rejection { Rejection }

pub const max_puzzles_per_series = 20_000  // That's over 50 years of daily puzzles.
pub const max_content_size = 32 << 10

// A puzzle's place in its series.
pub type Number = Int where 1 <= it <= max_puzzles_per_series
pub type Difficulty = Int where 1 <= it <= 5

// How many calendar days before its holiday a puzzle may run.
pub type EarlyDays = Int where 1 <= it <= 14

// The text of a puzzle or a solution, in whatever format the desk and its papers use.
pub type Content = Text where is_content(it), "must be 1 to 32768 bytes of printable text"

// What an editor says about a correction.
pub type Note = Text
  where is_content(it) and it.size <= 500, "must be 1 to 500 bytes of printable text"

fn is_content(text: Str) -> Bool {
  not text.is_blank()
    and text.size <= max_content_size
    and text.bytes.all(c => c >= ' ' or c is '\n' | '\r' | '\t')
}

// All that decides when a puzzle runs. It's kept apart from the text, so that choosing is cheap.
pub data Entry { difficulty: Difficulty, holiday: time.Date? = none, early_days: EarlyDays? = none }

// Whether this is a holiday's puzzle that some paper could run between two dates, inclusive.
pub fn Entry.may_run_between(self, first: time.Date, last: time.Date) -> Bool {
  @holiday is some(day)
    and first <= day
    and (day <= last or (@early_days is some(early) and time.days_between(last, day) <= early))
}

// Puzzle n is at `queue[n - 1]`. An entry never changes or moves once it's queued.
pub type Series { pub readonly queue: List<Entry> = [] } where queue.size <= max_puzzles_per_series
pub Series is store.Row

pub fn Series.new() -> Series { Series {} }

pub fn Series.add(edit self, entry: Entry) -> Number {
  claim succeeds == (old @queue.size < max_puzzles_per_series)
  claim if succeeds { @queue == old @queue + [entry] and result == @queue.size }

  if @queue.size >= max_puzzles_per_series { fail Rejection.full("puzzles") }
  @queue.push(entry)
  @queue.size
}

pub fn Series.entry(self, number: Number) -> Entry { @queue[number - 1] }

pub type Part is Json = body | solution

// The current text of one part of a puzzle. A faulty text isn't kept, so it can't be sent again.
pub data Edition is Json { text: Content, version: Int = 1, note: Note? = none }

// Takes the text that an editor gave, if it's a new one, and returns whether it was.
pub fn Edition.revise(edit self, text: Content?, note: Note?) -> Bool {
  claim result == (text is not none and text != old @text)
  claim if result {
    text == @text and @version == old @version + 1 and @note == note
  } else {
    self == old self
  }

  new_text = text else return false
  if new_text == @text { return false }
  self = Edition { text: new_text, version: @version + 1, note }
  true
}

pub data Puzzle { body: Edition, solution: Edition }

pub fn Puzzle.edition(self, part: Part) -> edit Edition {
  match part {
    :body => @body
    :solution => @solution
  }
}
