// A model of the feed, from a newsroom's side. It reads the lines that a paper is sent, and checks
// each against what the paper has on its pages. It shares none of the server's logic. Time is in
// minutes and days since the start of 2030, in UTC.
import json { Json }
import time { Date }

pub data Queued { difficulty: Int, holiday: Int?, body: Text, solution: Text }

// The puzzles in each series, with their latest texts.
pub type Catalog = Map<Text, List<Queued>>

data Copy { number: Int, text: Text }
data Item { series: Text, puzzle: Copy?, solution: Copy? }
data Package is Json { issue: Date, items: List<Item> }
data Withdrawal is Json { issues: List<Date> }
data Correction is Json { series: Text, number: Int, part: Text, text: Text }

// The puzzle and the solution that an issue has for each series, by number.
data Page { day: Int, series: Map<Text, (Int?, Int?)> }

pub table Clocks | zone: Str            | minutes_ahead: Int {
  utc            | "UTC"                | 0
  kiritimati     | "Pacific/Kiritimati" | 840
  kolkata        | "Asia/Kolkata"       | 330
  new_york       | "America/New_York"   | -300
  pago_pago      | "Pacific/Pago_Pago"  | -660
}

pub data Newsroom {
  clocks: Clocks = :utc,
  weekdays: List<Int> = [],  // Monday is 0.
  lead_hours: Int = 1,
  ranges: Map<Text, (Int, Int)> = Map(),
  canceled: Set<Int> = Set(),
  pages: List<Page> = [],
  texts: Map<(Text, Int, Text), Text> = Map(),  // by series, number and part
}

pub const minutes_per_day = 24 * 60

const new_year = Date { year: 2030, month: 1, day: 1 }

fn day_of(date: Date) -> Int { time.days_between(new_year, date) }

pub fn date_of(day: Int) -> Date { new_year.plus_days(day) else panic("not a date") }

pub fn moment_of(minute: Int) -> Moment { new_year.start_of_day() + 1m * minute }

pub fn Newsroom.press_minute(self, day: Int) -> Int {
  summer_minutes = if @clocks is :new_york and ends_in_summer_time(date_of(day - 1)) {
    60
  } else {
    0
  }

  day * minutes_per_day - @clocks.minutes_ahead - summer_minutes
}

// In the United States, that runs from the second Sunday in March to the first in November.
fn ends_in_summer_time(date: Date) -> Bool {
  last_sunday = date.day - date.weekday() % 7
  match date.month {
    3 => last_sunday >= 8
    4..=10 => true
    11 => last_sunday < 1
    else => false
  }
}

// The first day that hasn't begun for the paper.
pub fn Newsroom.tomorrow(self, now: Int) -> Int {
  var day = now / minutes_per_day - 1
  while @press_minute(day) <= now { day += 1 }

  day
}

fn Newsroom.publishes_on(self, day: Int) -> Bool { @weekdays.has((day + 1) % 7) }

pub fn Newsroom.read(edit self, kind: Str, object: Str, catalog: Catalog, now: Int) {
  match kind {
    "PACKAGE" => {
      package = json.decode<Package>(object)
      series = Map.of(package.items, it => (it.series, (it.puzzle?.number, it.solution?.number)))
      page = Page { day: day_of(package.issue), series }
      expect @due_page(catalog, now) == page
      @pages.push(page)
      for item in package.items {
        if item.puzzle is some(it) { @texts[(item.series, it.number, "body")] = it.text }
        if item.solution is some(it) { @texts[(item.series, it.number, "solution")] = it.text }
      }
    }
    "WITHDRAWN" => {
      days = json.decode<Withdrawal>(object).issues.map(issue => day_of(issue))
      expect @canceled.has(days[0])
      expect days == @pages.map(page => page.day).filter(day => day >= days[0])
      @pages.retain(page => page.day < days[0])
    }
    else => {
      expect kind == "CORRECTION"
      correction = json.decode<Correction>(object)
      key = (correction.series, correction.number, correction.part)
      expect @texts.has(key)
      @texts[key] = correction.text
    }
  }
}

// The first issue after the paper's last that has been released, and has something to carry.
pub fn Newsroom.due_page(self, catalog: Catalog, now: Int) -> Page? {
  for day in max(@tomorrow(now), (@pages.last()?.day else 0) + 1)..@tomorrow(
    now + 60 * @lead_hours
  ) {
    if @canceled.has(day) or not @publishes_on(day) { continue }
    var page = Page { day, series: Map() }
    for name, queue in catalog {
      previous = @pages.last()?.series.get(name)?.0
      puzzle = @next_puzzle(name, queue, day)
      if puzzle is not none or previous is not none { page.series[name] = (puzzle, previous) }
    }

    if not page.series.is_empty() { return page }
  }

  none
}

fn Newsroom.next_puzzle(self, name: Str, queue: [Queued], day: Int) -> Int? {
  (easiest, hardest) = try @ranges.get(name)
  suitable = List
    .filled_by(queue.size, i => i + 1)
    .filter(n => easiest <= queue[n - 1].difficulty <= hardest)
  latest = @puzzles_run(name).filter(n => queue[n - 1].holiday is none).max() else 0
  suitable.first_where(n => queue[n - 1].holiday == day)
    else suitable.first_where(n => queue[n - 1].holiday is none and n > latest)
}

fn Newsroom.puzzles_run(self, name: Str) -> List<Int> {
  @pages.filter_map(page => page.series.get(name)?.0)
}

// The days whose packages stand, which leaves out any whose withdrawal the paper hasn't read yet.
fn Newsroom.standing_days(self) -> List<Int> {
  days = @pages.map(page => page.day)
  copy days[..days.find_where(day => @canceled.has(day)) else days.size]
}

// Cancels an issue if NOTES.md allows that, and returns the reply that's expected.
pub fn Newsroom.cancel(edit self, day: Int, by_editor: Bool, now: Int) -> Text {
  if @canceled.has(day) { return "OK" }
  if @standing_days().has(day) {
    later = @standing_days().filter(other => other > day)
    if later.any(other => other < @tomorrow(now)) { return "ERR too_late" }
    if by_editor and not later.is_empty() { return "ERR ask_paper" }
  } else {
    if not @publishes_on(day) { return "ERR missing issue" }
    if day < @tomorrow(now) { return "ERR too_late" }
  }

  @canceled.add(day)
  "OK"
}

// What a reader would notice, once the paper has read all that it was sent.
pub fn Newsroom.expect_no_harm(self, catalog: Catalog) {
  expect not @pages.any(page => @canceled.has(page.day))
  for name in catalog.keys() {
    puzzles = @puzzles_run(name)
    expect Set.of(puzzles).size == puzzles.size
    solutions = @pages.filter_map(page => page.series.get(name)?.1)
    expect solutions == puzzles[..solutions.size] and puzzles.size <= solutions.size + 1
  }

  for (name, number, part), text in @texts {
    latest = catalog[name][number - 1]
    expect text == if part == "body" { latest.body } else { latest.solution }
  }
}
