import ./fixtures { day, noon }

test "the desk takes 200 series, and a request for one that it has still succeeds" {
  var state = State {}
  for i in 0..200 { add_series(edit state, Name("s{i}")) }

  expect add_series(edit state, "another") fails Rejection.full("series")
  expect add_series(edit state, "s0") succeeds
}

test "the desk takes 5,000 papers, and those can still change their terms" {
  var state = State {}
  for i in 0..5_000 { fixtures.enroll(edit state, Name("p{i}"), 24, []) }

  expect fixtures.enroll(edit state, "another", 24, []) fails Rejection.full("papers")
  expect fixtures.enroll(edit state, "p0", 48, []) succeeds
}

const for_the_second = Submission { difficulty: 1, holiday: day(2), body: "h", solution: "s" }

test "a holiday can be queued until its day ends in UTC" {
  var state = State {}
  add_series(edit state, "a")
  midnight = day(3).start_of_day()
  expect queue(edit state, "a", for_the_second, midnight) fails Rejection.bad("holiday")
  expect queue(edit state, "a", for_the_second, midnight - 1us) == 1
}

test "a full series is refused as full, even for a past holiday" {
  var series = Series.new(), state = State {}
  for _ in 0..20_000 { _ = series.add(Entry { difficulty: 1 }) }

  state.series.put("a", series)
  expect queue(edit state, "a", for_the_second, noon(3)) fails Rejection.full("puzzles")
}
