fn day(n: Int) -> Date { Date.of(2030, 1, n) else panic("not a day in January") }

fn series_of(entries: [Entry]) -> Series {
  var series = Series.new()
  for entry in entries { _ = series.add(entry) }

  series
}

const easy = Entry { difficulty: 1 }
const hard = Entry { difficulty: 5 }

// Assigns an issue for each of the days, and describes each as "puzzle/solution", or "-".
fn assign_days(edit run: Run, series: Series, wanted: Subscription?, days: [Int]) -> Text {
  var described = List<Text>()
  for n in days {
    described.push(match run.assign(series, wanted, day(n)) {
      some(slot) => "{slot.puzzle else 0}/{slot.solution else 0}"
      none => "-"
    })
  }

  described.join(" ")
}

test "puzzles run in order, and the last solution follows when the series runs dry" {
  var run = Run.new()
  expect assign_days(edit run, series_of([easy, hard]), Subscription {}, [1, 2, 5, 6])
    == "1/0 2/1 0/2 -"
  expect assign_days(edit run, series_of([easy, hard, easy]), Subscription {}, [7]) == "3/0"
}

test "puzzles outside a paper's range are passed over, even if it widens the range later" {
  var run = Run.new()
  series = series_of([easy, hard, easy, hard])
  expect assign_days(edit run, series, Subscription { hardest: 2 }, [1, 2]) == "1/0 3/1"
  expect assign_days(edit run, series, Subscription {}, [3, 4]) == "4/3 0/4"
}

test "a holiday's puzzle runs on its day alone, and the ordinary ones resume after it" {
  series = series_of([easy, easy, easy, Entry { difficulty: 3, holiday: day(2) }])
  var daily = Run.new(), closed = Run.new(), gentle = Run.new()
  expect assign_days(edit daily, series, Subscription {}, [1, 2, 3]) == "1/0 4/1 2/4"
  expect assign_days(edit closed, series, Subscription {}, [1, 3, 4, 5]) == "1/0 2/1 3/2 0/3"
  expect assign_days(edit gentle, series, Subscription { hardest: 2 }, [1, 2]) == "1/0 2/1"
}

test "of two puzzles for one holiday, a paper gets the first that suits it" {
  series = series_of([Entry { ..hard, holiday: day(1) }, Entry { ..easy, holiday: day(1) }])
  var any_level = Run.new(), gentle = Run.new()
  expect assign_days(edit any_level, series, Subscription {}, [1, 2]) == "1/0 0/1"
  expect assign_days(edit gentle, series, Subscription { hardest: 2 }, [1, 2]) == "2/0 0/2"
}

test "a paper that drops a series still gets its last solution" {
  var run = Run.new()
  series = series_of([easy, easy])
  expect assign_days(edit run, series, Subscription {}, [1]) == "1/0"
  expect assign_days(edit run, series, none, [2, 3]) == "0/1 -"
}

test "a slot doesn't count as added if its puzzle has run before" {
  var earlier = Run.new()
  expect assign_days(edit earlier, series_of([easy, easy]), Subscription {}, [1, 2]) == "1/0 2/1"
  for (number, is_allowed) in [(1, false), (2, false), (3, true)] {
    slot = Slot { issue: day(3), puzzle: Number(number), solution: 2, position: 2 }
    expect (Run { slots: earlier.slots + [slot] }.slot_added_to(earlier) == slot) == is_allowed
  }
}

type Day = Int where 1 <= it <= 12

test "a forecast is what assigning each issue in turn would give" (
  queued: List<(puzzles.Difficulty, Day?)>,
  days: Set<Day>,
  first_unsent: Day,
  wanted_before: Subscription,
  wanted: Subscription?,
) {
  series = series_of(queued.map(((difficulty, holiday)) => {
    Entry { difficulty, holiday: holiday.map(n => day(n)) }
  }))

  var run = Run.new()
  for n in 1..first_unsent { _ = run.assign(series, wanted_before, day(n)) }

  issues = days.keys().filter(n => n >= first_unsent).sorted().map(n => day(n))
  planned = run.forecast(series, wanted, issues)
  expect planned.map(slot => if slot.is_empty() { none } else { slot })
    == issues.map(issue => run.assign(series, wanted, issue))
}
