import ./fixtures

test "the desk takes 200 series, and a request for one that it has still succeeds" {
  var state = State {}
  for i in 0..200 { add_series(edit state, Name("s{i}")) }

  expect add_series(edit state, "another") fails Rejection.full("series")
  expect add_series(edit state, "s0") succeeds
}

test "the desk takes 5,000 papers, and those can still change their terms" {
  var state = State {}
  for i in 0..5_000 { fixtures.enroll(edit state, Name("p{i}"), 24, []) }

  expect fixtures.enroll(edit state, "another", 24, []) fails Rejection.full("papers")
  expect fixtures.enroll(edit state, "p0", 48, []) succeeds
}
