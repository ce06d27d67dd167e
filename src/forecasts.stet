// What a run's next issues would carry. Assigning them to a copy of the run would say the same, but
// would read the whole queue and the whole run for each issue.
part of runs

// A slot for each of `issues`, which are in order. It's empty if that issue would carry nothing.
pub fn Run.forecast(
  self,
  series: Series,
  wanted: Subscription?,
  paper: Paper,
  issues: [Date],
) -> List<Slot> {
  proved require issues.strictly_sorted((a, b) => a < b)
  claim result.size == issues.size and @is_forecast(series, wanted, paper, issues, result)

  stock = Stock { series, wanted, has_run: @puzzles_run() }
  holidays = stock.holidays_for(paper, issues)
  var position = @position(), solution = @slots.last()?.puzzle
  var ordinary = stock.ordinary_after(position)
  var planned = List<Slot>()
  prove every issue in issues {
    holidays.get(issue) == @holiday_choice(series, wanted, paper, issue)
  }

  for done, issue in issues {
    invariant planned.size == done and @is_forecast(series, wanted, paper, issues, planned)
    invariant position == @position_before(planned, done)
    invariant solution == @puzzle_before(planned, done)
    invariant ordinary == @choice(position, series, wanted)

    var puzzle = holidays.get(issue)
    if puzzle is none and ordinary is some(number) {
      puzzle = number
      position = number
      ordinary = stock.ordinary_after(number)
    }

    planned.push(Slot { issue, puzzle, solution, position })
    solution = puzzle
  }

  planned
}

// Whether each puzzle has run, by its number.
fn Run.puzzles_run(self) -> List<Bool> {
  claim result.size == max_puzzles_per_series + 1
  claim every n in 0..result.size { result[n] == @has_run(n) }

  var has_run = List.filled(max_puzzles_per_series + 1, false)
  for slot in @slots {
    if slot.puzzle is some(number) { has_run[number] = true }
  }

  has_run
}

// The puzzles of a series that a paper could still be given.
data Stock { series: read Series, wanted: Subscription?, has_run: List<Bool> }

fn Stock.has(self, number: Number) -> Bool {
  @series.queue.get(number - 1) is some(entry)
    and @wanted is some(range)
    and range.allows(entry.difficulty)
    and @has_run.get(number) == false
}

fn Stock.has_ordinary(self, number: Number) -> Bool {
  @series.queue.get(number - 1) is some(entry) and entry.holiday is none and @has(number)
}

fn Stock.ordinary_after(self, position: Position) -> Number? {
  claim if result is some(n) { position < n <= @series.queue.size and @has_ordinary(n) }
  claim every i in position..@series.queue.size {
    if @has_ordinary(i + 1) { result is some(n) and n <= i + 1 }
  }

  for i in position..@series.queue.size {
    if @has_ordinary(i + 1) { return i + 1 }
  }

  none
}

// The holiday's puzzle for each day that has one, from the first of `issues` to the last.
fn Stock.holidays_for(self, paper: Paper, issues: [Date]) -> Map<Date, Number> {
  claim every day, n in result {
    n <= @series.queue.size and @has(n) and paper.day_for(@series.queue[n - 1]) == day
  }

  claim every i, entry in @series.queue {
    if paper.day_for(entry) is some(day) and is_within(issues, day) and @has(i + 1) {
      result.get(day) is some(n) and comes_first(@series, n, i + 1)
    }
  }

  var holidays = Map<Date, Number>()
  first = issues.first() else return holidays
  last = issues[issues.size - 1]
  for i, entry in @series.queue {
    invariant every day, n in holidays {
      n <= i and @has(n) and paper.day_for(@series.queue[n - 1]) == day
    }

    invariant every k in 0..i {
      if paper.day_for(@series.queue[k]) is some(day) and is_within(issues, day) and @has(k + 1) {
        holidays.get(day) is some(n) and comes_first(@series, n, k + 1)
      }
    }

    if not (entry.may_run_between(first, last) and @has(i + 1)) { continue }
    day = paper.day_for(entry) else continue
    if displaces(entry, holidays.get(day), @series) { holidays[day] = i + 1 }
  }

  holidays
}

spec fn is_within(issues: [Date], day: Date) -> Bool {
  not issues.is_empty() and issues[0] <= day <= issues[issues.size - 1]
}

// ## Proofs

// **The forecast comes true.** Assigning the issues in turn gives each just what was forecast.
// Nothing calls this.
pub fn Run.follows_forecast(
  take self,
  series: Series,
  wanted: Subscription?,
  paper: Paper,
  issues: [Date],
) -> Bool {
  proved require issues.strictly_sorted((a, b) => a < b)
  claim result

  planned = @forecast(series, wanted, paper, issues)
  var run = copy self
  for done, issue in issues {
    invariant run.position() == @position_before(planned, done)
    invariant run.slots.last()?.puzzle == @puzzle_before(planned, done)
    invariant every n in 1..=series.queue.size {
      run.has_run(n) == @has_run(n)
        or if series.queue[n - 1].holiday is none {
          n <= run.position()
        } else {
          done > 0 and paper.day_for(series.queue[n - 1]) is some(day) and day <= issues[done - 1]
        }
    }

    // What has been assigned so far was for earlier days, so this day's puzzles are all still
    // there.
    prove run.holiday_choice(series, wanted, paper, issue)
      == @holiday_choice(series, wanted, paper, issue)
    expected = if planned[done].is_empty() { none } else { planned[done] }
    if run.assign(series, wanted, paper, issue) != expected { return false }
  }

  true
}

// **Shortages.** One more ordinary puzzle in the paper's range for each issue that would have none
// leaves no issue without. Nothing calls this.
pub fn Run.is_supplied_by(
  self,
  series: Series,
  longer: Series,
  wanted: Subscription,
  paper: Paper,
  issues: [Date],
) -> Bool {
  proved require issues.strictly_sorted((a, b) => a < b)
  proved require @has_only_puzzles_of(series) and adds_suitable_puzzles(series, longer, wanted)
  claim result

  short = @forecast(series, wanted, paper, issues)
  if longer.queue.size < series.queue.size + short.count(slot => slot.puzzle is none) {
    return true
  }

  supplied = @forecast(longer, wanted, paper, issues)
  var missing = 0
  for done, issue in issues {
    invariant missing == short[..done].count(slot => slot.puzzle is none)
    invariant @position_before(short, done) <= series.queue.size
    invariant if missing == 0 {
      @position_before(supplied, done) == @position_before(short, done)
    } else {
      @position_before(supplied, done) == series.queue.size + missing
        and @choice(@position_before(short, done), series, wanted) is none
    }

    prove @holiday_choice(longer, wanted, paper, issue)
      == @holiday_choice(series, wanted, paper, issue)
    if short[done].puzzle is none {
      missing += 1
      prove series.queue.size + missing <= longer.queue.size
      prove @can_take_ordinary(
        longer.queue[series.queue.size + missing - 1],
        series.queue.size + missing,
        wanted,
      )
      prove supplied[done].puzzle is some(n) and n == series.queue.size + missing
    }

    if supplied[done].puzzle is none { return false }
  }

  true
}

spec fn Run.has_only_puzzles_of(self, series: Series) -> Bool {
  every slot in @slots {
    slot.position <= series.queue.size and not (slot.puzzle is some(n) and n > series.queue.size)
  }
}

spec fn adds_suitable_puzzles(series: Series, longer: Series, wanted: Subscription) -> Bool {
  series.queue.size <= longer.queue.size and every i, entry in longer.queue {
    if i < series.queue.size {
      entry == series.queue[i]
    } else {
      entry.holiday is none and wanted.easiest <= entry.difficulty <= wanted.hardest
    }
  }
}

// Each of `planned` is chosen as `next_slot` would choose it, from where the one before left off.
spec fn Run.is_forecast(
  self,
  series: Series,
  wanted: Subscription?,
  paper: Paper,
  issues: [Date],
  planned: [Slot],
) -> Bool {
  planned.size <= issues.size and every i in 0..planned.size {
    position = @position_before(planned, i)
    holiday = @holiday_choice(series, wanted, paper, issues[i])
    ordinary = @choice(position, series, wanted)
    planned[i].issue == issues[i]
      and planned[i].solution == @puzzle_before(planned, i)
      and planned[i].puzzle == (holiday else ordinary)
      and planned[i].position == if holiday is none { ordinary else position } else { position }
  }
}

spec fn Run.choice(self, position: Position, series: Series, wanted: Subscription?) -> Number? {
  @first_after(position, series, try wanted)
}

spec fn Run.holiday_choice(
  self,
  series: Series,
  wanted: Subscription?,
  paper: Paper,
  issue: Date,
) -> Number? {
  @holiday_puzzle(series, try wanted, paper, issue)
}

spec fn Run.position_before(self, planned: [Slot], at: Int) -> Position {
  planned.get(at - 1)?.position else @position()
}

spec fn Run.puzzle_before(self, planned: [Slot], at: Int) -> Number? {
  (planned.get(at - 1) else @slots.last())?.puzzle
}
