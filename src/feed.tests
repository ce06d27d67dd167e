import ./fixtures { drain, enroll, noon, one_paper, peek, queue }

test "a package is released at its time, and not a moment sooner" {
  var state = one_paper(lead_hours: 12)
  expect drain(edit state, "times", noon(1) - 1us).is_empty()
  expect drain(edit state, "times", noon(1)) == ["2: a 1/0"]
  expect drain(edit state, "times", noon(2) - 1us).is_empty()
  expect drain(edit state, "times", noon(2)) == ["3: a 2/1"]
}

test "a package is held until it's confirmed, even past its day, and the next waits for it" {
  var state = one_paper(lead_hours: 48)
  expect peek(edit state, "times", noon(1)) == ["2: a 1/0"]
  expect peek(edit state, "times", noon(5)) == ["2: a 1/0"]
  expect confirm(edit state, "times", 2) fails Rejection.missing("delivery")
  confirm(edit state, "times", 1)
  expect peek(edit state, "times", noon(5)) == ["6: a 2/1"]
  confirm(edit state, "times", 1)
  expect drain(edit state, "times", noon(5)) == ["6: a 2/1", "7: a 3/2"]
}

test "each paper has its own place in each series" {
  var state = one_paper(lead_hours: 48)
  queue(edit state, "b", 1)
  enroll(edit state, "post", 24, ["b", "a"])
  expect drain(edit state, "times", noon(1)) == ["2: a 1/0", "3: a 2/1"]
  expect drain(edit state, "post", noon(2)) == ["3: a 1/0, b 1/0"]
  expect drain(edit state, "post", noon(3)) == ["4: a 2/1, b 0/1"]
  expect drain(edit state, "post", noon(4)) == ["5: a 3/2"]
}

test "an issue with nothing to carry waits for the editors until it goes to press" {
  var state = State {}
  queue(edit state, "a", 0)
  enroll(edit state, "times", 24, ["a"])
  expect drain(edit state, "times", noon(1)).is_empty()
  queue(edit state, "a", 1)
  expect drain(edit state, "times", noon(1) + 11h) == ["2: a 1/0"]
}

test "new terms apply from the first issue that hasn't been sent" {
  var state = one_paper(lead_hours: 48)
  expect drain(edit state, "times", noon(1)) == ["2: a 1/0", "3: a 2/1"]
  queue(edit state, "b", 2)
  enroll(edit state, "times", 96, ["b"])
  expect drain(edit state, "times", noon(1)) == ["4: a 0/2, b 1/0", "5: b 2/1"]
}

test "a clock that's set back sends no issue twice" {
  var state = one_paper(lead_hours: 24)
  expect drain(edit state, "times", noon(5)) == ["6: a 1/0"]
  for n in 1..=5 { expect drain(edit state, "times", noon(n)).is_empty() }
}
