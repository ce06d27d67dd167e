// One paper's run of one series: what each of its issues carries, and what comes next.
part forecasts

import time { Date }
import server/store
import ./names { Name }
import ./papers { Paper, Subscription }
import ./puzzles { Entry, max_puzzles_per_series, Number, Part, Series }

type Position = Int where 0 <= it <= max_puzzles_per_series

// What one issue carries of the series.
pub data Slot {
  issue: Date,
  puzzle: Number?,     // This is none if the series has run dry, or the paper has dropped it.
  solution: Number?,   // The puzzle whose solution is printed.
  position: Position,  // The latest ordinary puzzle up to this issue. A holiday leaves it alone.
}

pub fn Slot.is_empty(self) -> Bool { @puzzle is none and @solution is none }

fn Slot.carries(self, number: Number, part: Part) -> Bool {
  match part {
    :body => @puzzle == number
    :solution => @solution == number
  }
}

pub type Run {
  pub readonly slots: List<Slot> = [],  // those that have been sent, and still stand
  withdrawn: List<Slot> = [],  // those that were taken back, though the paper may have seen them
}
  // An issue has one slot at most.
  claim every i in 1..@slots.size { @slots[i - 1].issue < @slots[i].issue }

  // **Solutions.** Each issue carries the solution to the puzzle before it, and no other.
  claim @slots.is_empty() or @slots[0].solution is none
  claim every i in 1..@slots.size { @slots[i].solution == @slots[i - 1].puzzle }

  // **No repeats.** This is a claim on each method, since one on the value would be tested for
  // every pair of slots at each start.
  claim every method {
    if has_no_repeats((old self).slots) { has_no_repeats(@slots) }
  }

  // **Corrections.** Whatever was sent is remembered, so that its correction can follow.
  claim every method {
    every number: Number {
      every part: Part {
        if (old self).was_sent(number, part) { @was_sent(number, part) }
      }
    }
  }

pub Run is store.Row

pub spec fn has_no_repeats(slots: [Slot]) -> Bool {
  every j in 0..slots.size {
    every i in 0..j {
      slots[i].puzzle is none or slots[i].puzzle != slots[j].puzzle
    }
  }
}

spec fn has_text(slots: [Slot], number: Number, part: Part) -> Bool {
  any slot in slots {
    number == if part is :body { slot.puzzle } else { slot.solution }
  }
}

pub fn Run.new() -> Run {
  claim has_no_repeats(result.slots)
  claim result.slots.is_empty() and result.withdrawn.is_empty()

  Run {}
}

pub fn Run.was_sent(self, number: Number, part: Part) -> Bool {
  claim result == (has_text(@slots, number, part) or has_text(@withdrawn, number, part))

  @slots.any(slot => slot.carries(number, part))
    or @withdrawn.any(slot => slot.carries(number, part))
}

// The issue that stands with this text, if any.
pub fn Run.issue_with(self, number: Number, part: Part) -> Date? {
  @slots.first_where(slot => slot.carries(number, part))?.issue
}

pub fn Run.issues_from(self, first: Date) -> List<Date> {
  claim every issue: Date {
    result.has(issue) == (issue >= first and any slot in @slots { slot.issue == issue })
  }

  @slots.filter(slot => slot.issue >= first).map(slot => slot.issue)
}

pub fn Run.issue_before(self, first: Date) -> Date? {
  claim if result is some(issue) {
    issue < first and any slot in @slots { slot.issue == issue }
  }

  claim every slot in @slots {
    slot.issue >= first or (result is some(last) and slot.issue <= last)
  }

  @slots.last_where(slot => slot.issue < first)?.issue
}

fn Run.position(self) -> Position { @slots.last()?.position else 0 }

fn Run.has_run(self, number: Int) -> Bool {
  @slots.any(slot => slot.puzzle is some(n) and n == number)
}

// Whether the puzzle is in the paper's range, and hasn't run.
fn Run.can_take(self, entry: Entry, number: Int, wanted: Subscription) -> Bool {
  wanted.allows(entry.difficulty) and not @has_run(number)
}

fn Run.can_take_ordinary(self, entry: Entry, number: Int, wanted: Subscription) -> Bool {
  entry.holiday is none and @can_take(entry, number, wanted)
}

// Finds the first ordinary puzzle after `position` that the paper can take.
fn Run.first_after(self, position: Position, series: Series, wanted: Subscription) -> Number? {
  claim if result is some(n) {
    position < n <= series.queue.size and @can_take_ordinary(series.queue[n - 1], n, wanted)
  }

  claim every i in position..series.queue.size {
    if @can_take_ordinary(series.queue[i], i + 1, wanted) { result is some(n) and n <= i + 1 }
  }

  for i in position..series.queue.size {
    if @can_take_ordinary(series.queue[i], i + 1, wanted) { return i + 1 }
  }

  none
}

// Of the holidays' puzzles that suit the issue, finds the first of the earliest holiday.
fn Run.holiday_puzzle(
  self,
  series: Series,
  wanted: Subscription,
  paper: Paper,
  issue: Date,
) -> Number? {
  claim if result is some(n) {
    n <= series.queue.size
      and paper.day_for(series.queue[n - 1]) == issue
      and @can_take(series.queue[n - 1], n, wanted)
  }

  claim every i, entry in series.queue {
    if paper.day_for(entry) == issue and @can_take(entry, i + 1, wanted) {
      result is some(n) and comes_first(series, n, i + 1)
    }
  }

  var best: Number? = none
  for i, entry in series.queue {
    invariant if best is some(n) {
      n <= i
        and paper.day_for(series.queue[n - 1]) == issue
        and @can_take(series.queue[n - 1], n, wanted)
    }

    invariant every k in 0..i {
      if paper.day_for(series.queue[k]) == issue and @can_take(series.queue[k], k + 1, wanted) {
        best is some(n) and comes_first(series, n, k + 1)
      }
    }

    if entry.may_run_between(issue, issue)
        and displaces(entry, best, series)
        and paper.day_for(entry) == issue
        and @can_take(entry, i + 1, wanted) {
      best = i + 1
    }
  }

  best
}

// Whether a holiday's puzzle takes an issue from the best of those that were queued before it.
fn displaces(entry: Entry, best: Number?, series: Series) -> Bool {
  number = best else return true
  entry.holiday is some(day) and series.entry(number).holiday is some(other) and day < other
}

// What an issue would carry, or none if there's nothing for it. A holiday's puzzle comes before the
// ordinary ones. `wanted` is none if the paper no longer takes the series.
pub fn Run.next_slot(
  self,
  series: Series,
  wanted: Subscription?,
  paper: Paper,
  issue: Date,
) -> Slot? {
  claim if result is some(slot) {
    slot.issue == issue and slot.solution == @slots.last()?.puzzle
  }

  // A solution that's owed is never left out.
  claim if @slots.last()?.puzzle is not none { result is not none }

  // A paper gets only what it asked for, and a holiday's puzzle only on its day for that.
  claim if result?.puzzle is some(n) {
    n <= series.queue.size
      and not @has_run(n)
      and wanted is some(range)
      and range.easiest <= series.queue[n - 1].difficulty <= range.hardest
      and (series.queue[n - 1].holiday is none or paper.day_for(series.queue[n - 1]) == issue)
  }

  // No reader sees a holiday's puzzle after the holiday, or sooner than its editor allowed.
  claim if result?.puzzle is some(n)
      and series.queue.get(n - 1) is some(entry)
      and entry.holiday is some(day) {
    0 <= time.days_between(issue, day) <= (entry.early_days else 0)
  }

  // **Holidays.** If any holiday's puzzle suits the issue, it gets the one that comes first.
  claim if wanted is some(range) {
    every i, entry in series.queue {
      if paper.day_for(entry) == issue and @can_take(entry, i + 1, range) {
        result?.puzzle is some(n) and comes_first(series, n, i + 1)
      }
    }
  }

  // **No gaps.** Unless it gets a holiday's puzzle, it gets the next ordinary one that suits it.
  claim if wanted is some(range) {
    every i in @position()..series.queue.size {
      if @can_take_ordinary(series.queue[i], i + 1, range) {
        result?.puzzle is some(n) and (paper.day_for(series.queue[n - 1]) == issue or n <= i + 1)
      }
    }
  }

  // Only an ordinary puzzle moves the paper on, so a holiday doesn't cost it one.
  claim if result is some(slot) {
    if slot.puzzle is some(n) and series.queue[n - 1].holiday is none {
      slot.position == n and n > @position()
    } else {
      slot.position == @position()
    }
  }

  solution = @slots.last()?.puzzle
  position = @position()
  if wanted is some(range) {
    if @holiday_puzzle(series, range, paper, issue) is some(number) {
      return Slot { issue, puzzle: number, solution, position }
    }

    if @first_after(position, series, range) is some(number) {
      return Slot { issue, puzzle: number, solution, position: number }
    }
  }

  if solution is none { none } else { Slot { issue, puzzle: none, solution, position } }
}

// Whether both puzzles are for holidays, and `a` is for an earlier one, or for the same one and was
// queued no later.
spec fn comes_first(series: Series, a: Int, b: Int) -> Bool {
  series.queue.get(a - 1)?.holiday is some(day)
    and series.queue.get(b - 1)?.holiday is some(other)
    and (day < other or (day == other and a <= b))
}

// Those of `issues` that would carry something if they came next. It reads the queue twice at most,
// where asking `next_slot` would read it for each issue.
pub fn Run.fillable(
  self,
  series: Series,
  wanted: Subscription?,
  paper: Paper,
  issues: [Date],
) -> Set<Date> {
  claim every issue: Date {
    result.has(issue)
      == (issues.has(issue) and @next_slot(series, wanted, paper, issue) is not none)
  }

  earliest = issues.min() else return Set()
  latest = issues.max() else return Set()
  if @slots.last()?.puzzle is not none { return Set.of(issues) }
  range = wanted else return Set()
  if @first_after(@position(), series, range) is not none { return Set.of(issues) }

  var holidays = Set<Date>()
  for i, entry in series.queue {
    invariant every issue in holidays {
      issues.has(issue) and @holiday_puzzle(series, range, paper, issue) is not none
    }

    invariant every k in 0..i {
      if paper.day_for(series.queue[k]) is some(day) and issues.has(day) {
        if @can_take(series.queue[k], k + 1, range) { holidays.has(day) }
      }
    }

    if not entry.may_run_between(earliest, latest) { continue }  // Most are ordinary, or past.
    day = paper.day_for(entry) else continue
    if issues.has(day) and @can_take(entry, i + 1, range) { holidays.add(day) }
  }

  holidays
}

pub fn Run.assign(
  edit self,
  series: Series,
  wanted: Subscription?,
  paper: Paper,
  issue: Date,
) -> Slot? {
  require @slots.last()?.issue is none or @slots[@slots.size - 1].issue < issue
  claim result == (old self).next_slot(series, wanted, paper, issue)
  claim @slots == if result is some(slot) { old @slots + [slot] } else { old @slots }
  claim if result?.puzzle is some(n) { @was_sent(n, :body) }
  claim if result?.solution is some(n) { @was_sent(n, :solution) }
  claim if result is none { identical(self, old self) } else { @slot_added_to(old self) == result }

  // No other text comes to count as sent, since a notice of it would give it away.
  claim every n: Number {
    @was_sent(n, :body) == ((old self).was_sent(n, :body) or result?.puzzle == n)
      and @was_sent(n, :solution) == ((old self).was_sent(n, :solution) or result?.solution == n)
  }

  slot = try @next_slot(series, wanted, paper, issue)
  @slots.push(slot)
  slot
}

// Takes back the slots of this issue and the later ones. What comes next depends only on the slots
// that stand, so the paper's sequence goes on as if those had never been sent.
pub fn Run.withdraw_from(edit self, issue: Date) {
  claim @slots.size <= old @slots.size and @slots == (old @slots)[..@slots.size]
  claim every slot in @slots { slot.issue < issue }
  claim every i in @slots.size..old @slots.size { (old @slots)[i].issue >= issue }
  claim @is_withdrawn_from(old self, issue)
  claim every n: Number {
    every part: Part { @was_sent(n, part) == (old self).was_sent(n, part) }
  }

  first = @slots.find_where(slot => slot.issue >= issue) else return
  @withdrawn.append(@slots.split_off(first))
}

// **Shifting.** A withdrawn slot costs the paper nothing, since what comes next ignores it.
pub proof fn withdrawn_slots_are_ignored(
  a: Run,
  b: Run,
  series: Series,
  wanted: Subscription?,
  paper: Paper,
  issue: Date,
) {
  require a.slots == b.slots

  claim a.next_slot(series, wanted, paper, issue) == b.next_slot(series, wanted, paper, issue)
}

// **Waking.** If an issue has nothing, and one more puzzle is queued, it still has nothing unless
// `can_use` accepts that puzzle. So a follower that sleeps through the others misses nothing.
pub proof fn only_a_usable_puzzle_fills_an_issue(
  run: Run,
  name: Name,
  before: Series,
  after: Series,
  entry: Entry,
  paper: Paper,
  issues: [Date],
) {
  require after.queue == before.queue + [entry]
  require every issue in issues {
    run.next_slot(before, paper.terms.series.get(name), paper, issue) is none
  }

  claim every issue in issues {
    run.next_slot(after, paper.terms.series.get(name), paper, issue) is none
      or paper.can_use(name, entry, issues)
  }
}

// ## Comparing a run with an earlier one
// The stored rules allow a run just these two kinds of change.

// If this run is `earlier` with one more slot, whose puzzle hasn't run yet, returns that slot.
pub fn Run.slot_added_to(self, earlier: Run) -> Slot? {
  claim if result is some(slot) {
    @slots == earlier.slots + [slot] and @withdrawn == earlier.withdrawn
  }

  claim if result is not none and has_no_repeats(earlier.slots) { has_no_repeats(@slots) }
  claim if result is some(slot) {
    every n: Number {
      @was_sent(n, :body) == (earlier.was_sent(n, :body) or slot.puzzle == n)
        and @was_sent(n, :solution) == (earlier.was_sent(n, :solution) or slot.solution == n)
    }
  }

  added = try @slots.last()
  if @slots[..@slots.size - 1] != earlier.slots or @withdrawn != earlier.withdrawn { return none }
  if added.puzzle is not none and earlier.slots.any(slot => slot.puzzle == added.puzzle) {
    return none
  }

  added
}

// Whether this run is `earlier` with the slots of `first` and the later issues withdrawn.
pub fn Run.is_withdrawn_from(self, earlier: Run, first: Date) -> Bool {
  claim if result and has_no_repeats(earlier.slots) { has_no_repeats(@slots) }
  claim if result {
    every n: Number {
      every part: Part { @was_sent(n, part) == earlier.was_sent(n, part) }
    }
  }

  kept = @slots.size
  kept <= earlier.slots.size
    and @slots == earlier.slots[..kept]
    and @slots.all(slot => slot.issue < first)
    and earlier.slots[kept..].all(slot => slot.issue >= first)
    and @withdrawn.size == earlier.withdrawn.size + earlier.slots.size - kept
    and @withdrawn[..earlier.withdrawn.size] == earlier.withdrawn
    and @withdrawn[earlier.withdrawn.size..] == earlier.slots[kept..]
}

pub proof fn withdrawal_has_one_result(earlier: Run, first: Date, a: Run, b: Run) {
  require a.is_withdrawn_from(earlier, first), b.is_withdrawn_from(earlier, first)

  claim identical(a, b)
}
