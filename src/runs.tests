import ./calendar { Calendar, Weekday, Weekdays }
import ./fixtures { day }
import ./papers { Terms }

fn series_of(entries: [Entry]) -> Series {
  var series = Series.new()
  for entry in entries { _ = series.add(entry) }

  series
}

const easy = Entry { difficulty: 1 }
const hard = Entry { difficulty: 5 }

fn paper_on(days: [Weekday], canceled: [Int] = []) -> Paper {
  calendar = Calendar { zone: "UTC", days: Weekdays(copy days), lead_hours: 1 }
  Paper { terms: Terms { calendar, series: Map() }, canceled: Set.of(canceled.map(n => day(n))) }
}

// Assigns an issue for each of the days, and describes each as "puzzle/solution", or "-".
fn assign_days(
  edit run: Run,
  series: Series,
  wanted: Subscription?,
  days: [Int],
  weekdays: [Weekday] = Weekday.all,
) -> Text {
  var described = List<Text>()
  for n in days {
    described.push(match run.assign(series, wanted, paper_on(weekdays), day(n)) {
      some(slot) => "{slot.puzzle else 0}/{slot.solution else 0}"
      none => "-"
    })
  }

  described.join(" ")
}

test "puzzles run in order, and the last solution follows when the series runs dry" {
  var run = Run.new()
  expect assign_days(edit run, series_of([easy, hard]), Subscription {}, [1, 2, 5, 6])
    == "1/0 2/1 0/2 -"
  expect assign_days(edit run, series_of([easy, hard, easy]), Subscription {}, [7]) == "3/0"
}

test "puzzles outside a paper's range are passed over, even if it widens the range later" {
  var run = Run.new()
  series = series_of([easy, hard, easy, hard])
  expect assign_days(edit run, series, Subscription { hardest: 2 }, [1, 2]) == "1/0 3/1"
  expect assign_days(edit run, series, Subscription {}, [3, 4]) == "4/3 0/4"
}

test "a holiday's puzzle runs on its day alone, and the ordinary ones resume after it" {
  series = series_of([easy, easy, easy, Entry { difficulty: 3, holiday: day(2) }])
  var daily = Run.new(), closed = Run.new(), gentle = Run.new()
  expect assign_days(edit daily, series, Subscription {}, [1, 2, 3]) == "1/0 4/1 2/4"
  expect assign_days(edit closed, series, Subscription {}, [1, 3, 4, 5]) == "1/0 2/1 3/2 0/3"
  expect assign_days(edit gentle, series, Subscription { hardest: 2 }, [1, 2]) == "1/0 2/1"
}

test "of two puzzles for one holiday, a paper gets the first that suits it" {
  series = series_of([Entry { ..hard, holiday: day(1) }, Entry { ..easy, holiday: day(1) }])
  var any_level = Run.new(), gentle = Run.new()
  expect assign_days(edit any_level, series, Subscription {}, [1, 2]) == "1/0 0/1"
  expect assign_days(edit gentle, series, Subscription { hardest: 2 }, [1, 2]) == "2/0 0/2"
}

// January 12 is a Saturday.
const early = Entry { difficulty: 3, holiday: day(12), early_days: 3 }

test "a puzzle's day is the paper's last issue on or before its holiday, if that's near enough" {
  expect paper_on([:fri, :sat]).day_for(early) == day(12)
  expect paper_on([:wed, :sun]).day_for(early) == day(9)
  expect paper_on([:tue]).day_for(early) is none
  expect paper_on([:thu, :fri, :sat], canceled: [12]).day_for(early) == day(11)
  expect paper_on([:sat], canceled: [12]).day_for(early) is none

  earliest = Entry { ..easy, holiday: day(15), early_days: 14 }
  expect paper_on([:tue], canceled: [8, 15]).day_for(earliest) == day(1)
  expect paper_on([:mon], canceled: [7, 14]).day_for(earliest) is none
}

test "early days are counted across the end of a year, and up to the last date that there is" {
  expect paper_on([:sun]).day_for(Entry { ..early, holiday: day(1) }) == Date.of(2029, 12, 30)
  expect paper_on([:wed]).day_for(Entry { ..early, holiday: Date.of(9999, 12, 31) })
    == Date.of(9999, 12, 29)
}

test "an issue takes the first puzzle of the earliest holiday, and the others aren't moved" {
  friday = Entry { ..early, holiday: day(11) }
  series = series_of([easy, easy, early, friday, friday])
  var run = Run.new()
  expect assign_days(edit run, series, Subscription {}, [8, 9, 13], [:tue, :wed, :sun])
    == "1/0 4/1 2/4"
}

test "a paper that has run a puzzle early doesn't get it again if it adds the holiday to its days" {
  series = series_of([easy, early])
  var run = Run.new()
  expect assign_days(edit run, series, Subscription {}, [9], [:wed]) == "2/0"
  var with_second = copy run
  expect assign_days(edit run, series, Subscription {}, [12], [:wed, :sat]) == "1/2"

  // It does get a second puzzle for that holiday, if there is one.
  longer = series_of([easy, early, early])
  expect assign_days(edit with_second, longer, Subscription {}, [12], [:wed, :sat]) == "3/2"
}

test "a paper that drops a series still gets its last solution" {
  var run = Run.new()
  series = series_of([easy, easy])
  expect assign_days(edit run, series, Subscription {}, [1]) == "1/0"
  expect assign_days(edit run, series, none, [2, 3]) == "0/1 -"
}

test "a slot doesn't count as added if its puzzle has run before" {
  var earlier = Run.new()
  expect assign_days(edit earlier, series_of([easy, easy]), Subscription {}, [1, 2]) == "1/0 2/1"
  for (number, is_allowed) in [(1, false), (2, false), (3, true)] {
    slot = Slot { issue: day(3), puzzle: Number(number), solution: 2, position: 2 }
    expect (Run { slots: earlier.slots + [slot] }.slot_added_to(earlier) == slot) == is_allowed
  }
}

type Day = Int where 1 <= it <= 12

test "a forecast is what assigning each issue in turn would give" (
  queued: List<(puzzles.Difficulty, Day?, puzzles.EarlyDays?)>,
  weekdays: Weekdays,
  canceled: List<Day>,
  days: Set<Day>,
  first_unsent: Day,
  wanted_before: Subscription,
  wanted: Subscription?,
) {
  series = series_of(queued.map(((difficulty, holiday, early_days)) => {
    Entry { difficulty, holiday: holiday.map(n => day(n)), early_days }
  }))

  var run = Run.new()
  for n in 1..first_unsent {
    _ = run.assign(series, wanted_before, paper_on(Weekday.all), day(n))
  }

  issues = days.keys().filter(n => n >= first_unsent).sorted().map(n => day(n))
  paper = paper_on(weekdays, canceled)
  planned = run.forecast(series, wanted, paper, issues)
  expect planned.map(slot => if slot.is_empty() { none } else { slot })
    == issues.map(issue => run.assign(series, wanted, paper, issue))
}
