// A model of the feed, from a newsroom's side. It reads the lines that a paper is sent, and checks
// each against what the paper has on its pages. It shares none of the server's logic. Time is in
// minutes and days since the start of 2030, in UTC.
import json { Json }
import time { Date }

pub data Wording { text: Text, version: Int = 1, note: Text? = none }

pub data Queued {
  difficulty: Int,
  holiday: Int?,
  early_days: Int,
  body: Wording,
  solution: Wording,
}

// The puzzles in each series, with their latest texts.
pub type Catalog = Map<Text, List<Queued>>

pub type TextId = (Text, Int, Text)  // the series, the number and the part

fn latest(catalog: Catalog, id: TextId) -> Wording {
  queued = catalog[id.0][id.1 - 1]
  if id.2 == "body" { queued.body } else { queued.solution }
}

// The lines that a paper is sent. They're decoded strictly, so they can have no other fields.
data Copy { number: Int, version: Int, difficulty: Int?, text: Text }
data Item { series: Text, puzzle: Copy?, solution: Copy? }
data Package is Json { issue: Date, late: Bool, items: List<Item> }
data Withdrawal is Json { issues: List<Date> }

data Correction is Json {
  series: Text,
  number: Int,
  part: Text,
  version: Int,
  text: Text,
  note: Text?,
}

data Status is Json {
  canceled: List<Date>,
  next_issue: Date,
  release_time: time.Timestamp,
  unconfirmed: List<Int>,
}

// The puzzle and the solution that an issue has for each series, by number.
data Page { day: Int, series: Map<Text, (Int?, Int?)> }

type Owed = package(Page) | withdrawal(days: List<Int>) | notice(TextId)

pub table Clocks | zone: Str            | minutes_ahead: Int {
  utc            | "UTC"                | 0
  kiritimati     | "Pacific/Kiritimati" | 840
  kolkata        | "Asia/Kolkata"       | 330
  new_york       | "America/New_York"   | -300
  pago_pago      | "Pacific/Pago_Pago"  | -660
}

pub data Newsroom {
  clocks: Clocks = :utc,
  weekdays: List<Int> = [],  // Monday is 0.
  lead_hours: Int = 1,
  ranges: Map<Text, (Int, Int)> = Map(),
  canceled: Set<Int> = Set(),
  pages: List<Page> = [],
  texts: Map<TextId, Text> = Map(),
  unconfirmed: Map<Int, Owed> = Map(),  // by id, oldest first
  last_id: Int = 0,
  last_read: Int = 0,
}

pub const minutes_per_day = 24 * 60

const new_year = Date { year: 2030, month: 1, day: 1 }

fn day_of(date: Date) -> Int { time.days_between(new_year, date) }

pub fn date_of(day: Int) -> Date { new_year.plus_days(day) else panic("not a date") }

pub fn moment_of(minute: Int) -> Moment { new_year.start_of_day() + 1m * minute }

pub fn Newsroom.press_minute(self, day: Int) -> Int {
  summer_minutes = if @clocks is :new_york and ends_in_summer_time(date_of(day - 1)) {
    60
  } else {
    0
  }

  day * minutes_per_day - @clocks.minutes_ahead - summer_minutes
}

pub fn Newsroom.release_minute(self, day: Int) -> Int { @press_minute(day) - 60 * @lead_hours }

// In the United States, that runs from the second Sunday in March to the first in November.
fn ends_in_summer_time(date: Date) -> Bool {
  last_sunday = date.day - date.weekday() % 7
  match date.month {
    3 => last_sunday >= 8
    4..=10 => true
    11 => last_sunday < 1
    else => false
  }
}

// The first day that hasn't begun for the paper.
pub fn Newsroom.tomorrow(self, now: Int) -> Int {
  var day = now / minutes_per_day - 1
  while @press_minute(day) <= now { day += 1 }

  day
}

fn Newsroom.publishes_on(self, day: Int) -> Bool { @weekdays.has((day + 1) % 7) }

fn Newsroom.owe(edit self, owed: Owed) {
  @last_id += 1
  @unconfirmed[@last_id] = owed
}

pub fn Newsroom.follow(edit self, catalog: Catalog, now: Int) {
  if @unconfirmed.is_empty() and @due_page(catalog, now) is some(page) { @owe(:package(page)) }
}

pub fn Newsroom.confirm(edit self, id: Int) { @unconfirmed.retain((other, _) => other != id) }

// Returns whether the paper should get a notice.
pub fn Newsroom.correct(edit self, id: TextId) -> Bool {
  if not @texts.has(id) { return false }
  @unconfirmed.retain((_, owed) => owed != :notice(id))
  @owe(:notice(id))
  true
}

// Every line is checked, even one that's sent again, but the paper acts only on a new id.
pub fn Newsroom.read(edit self, line: Str, catalog: Catalog, now: Int) {
  (head, _) = line.cut('{')
  [kind, digits] = head.words().list() else panic("not a delivery")
  id = digits.to_int() else panic("not an id")
  object = line[head.size..]
  is_new = id > @last_read
  @last_read = max(@last_read, id)
  match copy @unconfirmed[id] {
    :package(page) => {
      expect kind == "PACKAGE"
      package = json.decode_strict<Package>(object)
      expect package == Package {
        issue: date_of(page.day),
        late: page.day < @tomorrow(now),
        items: page.series.keys().sorted().map(name => item_of(page, name, catalog)),
      }

      if is_new { @print(package) }
    }
    :withdrawal(days) => {
      expect kind == "WITHDRAWN"
      expect json.decode_strict<Withdrawal>(object).issues == days.map(day => date_of(day))
      if is_new {
        expect @canceled.has(days[0])
        expect days == @pages.map(page => page.day).filter(day => day >= days[0])
        @pages.retain(page => page.day < days[0])
      }
    }
    :notice((series, number, part)) => {
      expect kind == "CORRECTION"
      correction = json.decode_strict<Correction>(object)
      Wording { text, version, note } = latest(catalog, (series, number, part))
      expect correction == Correction { series, number, part, version, text, note }
      if is_new { @texts[(series, number, part)] = correction.text }
    }
  }
}

fn item_of(page: Page, series: Text, catalog: Catalog) -> Item {
  (puzzle, solution) = page.series[series]
  Item {
    series,
    puzzle: puzzle.map(number => {
      Queued { difficulty, body, .. } = catalog[series][number - 1]
      Copy { number, version: body.version, difficulty, text: body.text }
    }),
    solution: solution.map(number => {
      wording = catalog[series][number - 1].solution
      Copy { number, version: wording.version, difficulty: none, text: wording.text }
    }),
  }
}

fn Newsroom.print(edit self, package: Package) {
  series = Map.of(package.items, it => (it.series, (it.puzzle?.number, it.solution?.number)))
  @pages.push(Page { day: day_of(package.issue), series })
  for item in package.items {
    if item.puzzle is some(it) { @texts[(item.series, it.number, "body")] = it.text }
    if item.solution is some(it) { @texts[(item.series, it.number, "solution")] = it.text }
  }
}

pub fn Newsroom.expect_status(self, object: Str, now: Int) {
  var day = max(@tomorrow(now), (@standing_days().last() else 0) + 1)
  while @canceled.has(day) or not @publishes_on(day) { day += 1 }

  expect json.decode<Status>(object) == Status {
    canceled: @canceled.keys().filter(it => it >= @tomorrow(now)).sorted().map(it => date_of(it)),
    next_issue: date_of(day),
    release_time: time.Timestamp.of(moment_of(@release_minute(day))),
    unconfirmed: @unconfirmed.keys(),
  }
}

// The first issue after the paper's last that has been released, and has something to carry.
fn Newsroom.due_page(self, catalog: Catalog, now: Int) -> Page? {
  for day in max(@tomorrow(now), (@pages.last()?.day else 0) + 1)..@tomorrow(
    now + 60 * @lead_hours
  ) {
    if @canceled.has(day) or not @publishes_on(day) { continue }
    var page = Page { day, series: Map() }
    for name, queue in catalog {
      previous = @pages.last()?.series.get(name)?.0
      puzzle = @next_puzzle(name, queue, day)
      if puzzle is not none or previous is not none { page.series[name] = (puzzle, previous) }
    }

    if not page.series.is_empty() { return page }
  }

  none
}

fn Newsroom.next_puzzle(self, name: Str, queue: [Queued], day: Int) -> Int? {
  (easiest, hardest) = try @ranges.get(name)
  suitable = List
    .filled_by(queue.size, i => i + 1)
    .filter(n => easiest <= queue[n - 1].difficulty <= hardest)
  furthest = @puzzles_run(name).filter(n => queue[n - 1].holiday is none).max() else 0
  festive = suitable.filter(n => @is_issue_for(queue[n - 1], day) and not @puzzles_run(name).has(n))
  festive.min_by(n => (queue[n - 1].holiday else panic("not a holiday's"), n))
    else suitable.first_where(n => queue[n - 1].holiday is none and n > furthest)
}

// Whether the issue of `day` is near enough to the puzzle's holiday, with no other up to that.
fn Newsroom.is_issue_for(self, queued: Queued, day: Int) -> Bool {
  holiday = queued.holiday else return false
  day <= holiday <= day + queued.early_days
    and every later in day + 1..=holiday { @canceled.has(later) or not @publishes_on(later) }
}

pub fn Newsroom.puzzles_run(self, name: Str) -> List<Int> {
  @pages.filter_map(page => page.series.get(name)?.0)
}

// The days whose packages stand, which leaves out any whose withdrawal the paper hasn't read yet.
fn Newsroom.standing_days(self) -> List<Int> {
  days = @pages.map(page => page.day)
  copy days[..days.find_where(day => @canceled.has(day)) else days.size]
}

// Cancels an issue if NOTES.md and README.md allow that, and returns the reply that's expected.
pub fn Newsroom.cancel(edit self, day: Int, by_editor: Bool, now: Int) -> Text {
  if @canceled.has(day) { return "OK" }
  if @standing_days().has(day) {
    later = @standing_days().filter(other => other > day)
    if later.any(other => other < @tomorrow(now)) { return "ERR too_late" }
    if by_editor and not later.is_empty() { return "ERR ask_paper" }
    is_confirmed = not @unconfirmed.any((_, owed) => owed is :package(page) and page.day == day)
    if by_editor and is_confirmed and day < @tomorrow(now) { return "ERR ask_paper" }
    @unconfirmed.retain((_, owed) => not (owed is :package(page) and page.day >= day))
    @owe(:withdrawal([day] + later))
  } else {
    if not @publishes_on(day) { return "ERR missing issue" }
    if day < @tomorrow(now) { return "ERR too_late" }
  }

  @canceled.add(day)
  "OK"
}

// What a reader would notice, once the paper has read all that it was sent.
pub fn Newsroom.expect_no_harm(self, catalog: Catalog) {
  expect not @pages.any(page => @canceled.has(page.day))
  for name in catalog.keys() {
    puzzles = @puzzles_run(name)
    expect Set.of(puzzles).size == puzzles.size
    solutions = @pages.filter_map(page => page.series.get(name)?.1)
    expect solutions == puzzles[..solutions.size] and puzzles.size <= solutions.size + 1
    for page in @pages {
      queued = catalog[name][(page.series.get(name)?.0 else continue) - 1]
      if queued.holiday is some(day) { expect day - queued.early_days <= page.day <= day }
    }
  }

  for id, text in @texts { expect text == latest(catalog, id).text }
}

// ## What the desk's reports should say of this paper

pub data Holder is Json {
  paper: Text,
  issue: Date?,
  solution_issue: Date?,
  unconfirmed: List<Text>,
}

fn Newsroom.standing_pages(self) -> List<Page> {
  // A package is read as soon as it's made, so `pages` has them all.
  copy @pages[..@standing_days().size]
}

pub fn Newsroom.as_holder(self, paper: Str, series: Str, number: Int) -> Holder? {
  parts: List<Text> = ["body", "solution"]
  if not parts.any(part => @texts.has((series, number, part))) { return none }
  pages = @standing_pages()
  with_body = pages.first_where(page => page.series.get(series)?.0 == number)
  with_solution = pages.first_where(page => page.series.get(series)?.1 == number)
  Holder {
    paper,
    issue: with_body.map(page => date_of(page.day)),
    solution_issue: with_solution.map(page => date_of(page.day)),
    unconfirmed: parts.filter(part => {
      @unconfirmed.any((_, owed) => owed == :notice((series, number, part)))
    }),
  }
}

pub data Numbers { series: Text, puzzle: Int?, solution: Int? }
pub data Issue is Json { issue: Date, state: Text, items: List<Numbers> }

// The pages that stand, and then those that the paper would get if all were released up to `last`.
fn Newsroom.pages_through(self, catalog: Catalog, now: Int, last: Int) -> List<Page> {
  var eager = Newsroom {
    ..self,
    pages: @standing_pages(),
    lead_hours: 24 * (last - @tomorrow(now) + 2),
  }

  while eager.due_page(catalog, now) is some(page) { eager.pages.push(page) }

  eager.pages
}

pub fn Newsroom.schedule(self, catalog: Catalog, now: Int, first: Int, last: Int) -> List<Issue> {
  pages = @pages_through(catalog, now, last)
  var issues = List<Issue>()
  for day in first..=last {
    series = pages.first_where(page => page.day == day)?.series else Map()
    state = if @canceled.has(day) {
      "canceled"
    } else if @standing_days().has(day) {
      is_held = @unconfirmed.any((_, owed) => owed is :package(page) and page.day == day)
      if is_held { "sent" } else { "confirmed" }
    } else if not series.is_empty() {
      "planned"
    } else if @publishes_on(day) and day >= @tomorrow(now) {
      "empty"
    } else {
      continue
    }

    issues.push(Issue { issue: date_of(day), state, items: numbers_of(series) })
  }

  issues
}

// What the paper has read for each issue up to `last`.
pub fn Newsroom.printed_through(self, last: Int) -> List<(Date, List<Numbers>)> {
  @pages.filter(page => page.day <= last).map(page => (date_of(page.day), numbers_of(page.series)))
}

fn numbers_of(series: Map<Text, (Int?, Int?)>) -> List<Numbers> {
  series.keys().sorted().map(name => {
    Numbers { series: name, puzzle: series[name].0, solution: series[name].1 }
  })
}

pub data Shortage is Json {
  paper: Text,
  series: Text,
  issue: Date,
  deadline: time.Timestamp,
  needed: Int,
  easiest: Int,
  hardest: Int,
}

// Reads the shortages off a schedule, in the issues that are released by the minute `cutoff`.
pub fn Newsroom.shortages(self, paper: Str, schedule: [Issue], cutoff: Int) -> List<Shortage> {
  awaited = schedule.filter(it => {
    it.state is "planned" | "empty"
      and @standing_days().all(day => day < day_of(it.issue))
      and @release_minute(day_of(it.issue)) <= cutoff
  })

  @ranges.filter_map((series, (easiest, hardest)) => {
    short = awaited.filter(
      it => not it.items.any(item => item.series == series and item.puzzle is not none)
    )
    issue = try short.first()?.issue
    deadline = time.Timestamp.of(moment_of(@release_minute(day_of(issue))))
    Shortage { paper, series, issue, deadline, needed: short.size, easiest, hardest }
  })
}
