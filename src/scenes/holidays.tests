// Holidays' puzzles that may run early.
import json
import server/scenarios { close, power_loss, start }
import ./client {
  enroll, january, queue, receive, send, set_clock, sign_in, sign_in_editor, terms, visit,
  wed_and_sun,
}
import ./setups { with_series }
import ./summaries { describe_package, schedule_to }

with scenarios

const thu_to_sat: List<Text> = ["thu", "fri", "sat"]

// As `with_series`, with six ordinary puzzles, and a seventh for Saturday 01-12, which may run
// three days early.
fn with_early_holiday(scenario: fn()) {
  with_series(puzzles: 6, () => {
    expect queue(7, difficulty: 3, holiday: "2030-01-12", early_days: 3) == "OK 7"
    scenario()
  })
}

// The paper p follows at noon on each of those days of January, and confirms at once. Returns its
// packages, as "day puzzle/solution".
fn follow_from(token: Str, first: Int, last: Int) -> List<Text> {
  var received = List<Text>()
  for day in first..=last {
    set_clock("{january(day)}T12:00:00Z")
    connection = "day {day}"
    sign_in(connection, "p", token)
    var reply = send(connection, "FOLLOW")
    while reply != "OK" {
      (id, object) = reply.trim_prefix("OK\nPACKAGE ").cut(' ')
      package = json.parse(object else panic("not a package"))
      received.push(describe_package(package.root()))
      reply = send(connection, "CONFIRM {id}")
    }

    close(connection)
  }

  received
}

// Expects the paper to be sent these packages by noon on 01-15, as its schedule says beforehand.
fn expect_packages(token: Str, packages: Str) {
  last = packages.split(',').last()?.words().first() else panic("no packages")
  expect schedule_to("p", last)
      .filter(it => not it.ends_with("canceled"))
      .join(", ")
      .replace(" planned", "")
    == packages
  expect follow_from(token, 4, 15).join(", ") == packages
}

test "a holiday's puzzle runs in the last issue on or before its day, if that's near enough" {
  (days, packages) = each(
    (wed_and_sun, "01-06 1/-, 01-09 7/1, 01-13 2/7, 01-16 3/2"),
    (["tue"], "01-08 1/-, 01-15 2/1"),
    (thu_to_sat, "01-05 1/-, 01-10 2/1, 01-11 3/2, 01-12 7/3, 01-17 4/7"),
  )
  with_early_holiday(
    () => expect_packages(enroll("p", terms(lead_hours: 48, days: days)), packages)
  )
}

test "a paper that cancels the holiday's issue gets its puzzle in the one before" {
  with_early_holiday(() => {
    token = enroll("p", terms(lead_hours: 48, days: thu_to_sat))
    expect visit("p", token, "CANCEL 2030-01-12") == "OK"
    expect_packages(token, "01-05 1/-, 01-10 2/1, 01-11 7/2, 01-17 3/7")
  })
}

test "a package that has been made stays as it is when the holiday's issue is canceled" {
  with_early_holiday(() => {
    token = enroll("p", terms(lead_hours: 48, days: thu_to_sat))
    expect follow_from(token, 4, 9) == ["01-05 1/-", "01-10 2/1", "01-11 3/2"]
    expect visit("p", token, "FOLLOW\nCANCEL 2030-01-12\nPING") == "OK\nOK\nOK"
    expect follow_from(token, 10, 15) == ["01-17 4/3"]
  })
}

test "a paper that adds a day may get a second puzzle for one holiday" {
  with_early_holiday(() => {
    expect queue(8, holiday: "2030-01-12", early_days: 3) == "OK 8"
    token = enroll("p", terms(lead_hours: 48, days: wed_and_sun))
    expect follow_from(token, 4, 7) == ["01-06 1/-", "01-09 7/1"]
    new_token = enroll("p", terms(lead_hours: 48, days: ["wed", "sun", "sat"]))
    expect follow_from(new_token, 8, 11) == ["01-12 8/7", "01-13 2/8"]
  })
}

test "of the puzzles in a paper's range, an issue takes the first of the earliest holiday" {
  (hardest, packages) = each(
    (5, "01-06 1/-, 01-09 8/1, 01-13 2/8, 01-16 3/2"),
    (4, "01-06 1/-, 01-09 9/1, 01-13 2/9, 01-16 3/2"),
    (3, "01-06 1/-, 01-09 7/1, 01-13 2/7, 01-16 3/2"),
    (2, "01-06 1/-, 01-09 2/1, 01-13 3/2, 01-16 4/3"),
  )
  with_early_holiday(() => {
    expect queue(8, difficulty: 5, holiday: "2030-01-11", early_days: 5) == "OK 8"
    expect queue(9, difficulty: 4, holiday: "2030-01-11", early_days: 2) == "OK 9"
    expect_packages(
      enroll("p", terms(lead_hours: 48, days: wed_and_sun, hardest: hardest)),
      packages,
    )
  })
}

test "a puzzle with no early days runs on its day alone, ahead of a later holiday's" {
  (holiday, packages) = each(
    ("2030-01-09", "01-06 1/-, 01-09 8/1, 01-13 2/8, 01-16 3/2"),
    ("2030-01-08", "01-06 1/-, 01-09 7/1, 01-13 2/7, 01-16 3/2"),
  )
  with_early_holiday(() => {
    expect queue(8, holiday: holiday) == "OK 8"
    expect_packages(enroll("p", terms(lead_hours: 48, days: wed_and_sun)), packages)
  })
}

test "a schedule that ends before a holiday still knows which issue is the last" {
  with_early_holiday(() => {
    _ = enroll("p", terms(lead_hours: 48, days: thu_to_sat))
    expect schedule_to("p", "01-11").last() == "01-11 planned 3/2"
    expect send("desk", "CANCEL p 2030-01-12") == "OK"
    expect schedule_to("p", "01-11").last() == "01-11 planned 7/2"
  })
}

test "a waiting follower is sent a holiday's puzzle once a cancellation makes its issue the last" {
  with_early_holiday(() => {
    token = enroll("p", terms(lead_hours: 48, days: thu_to_sat, easiest: 3))
    set_clock("2030-01-09T12:00:00Z")
    expect send("p", "PAPER p {token}\nFOLLOW") == "OK\nOK"
    expect send("desk", "CANCEL p 2030-01-12") == "OK"
    expect receive("p")
      == `PACKAGE 1 {"issue":"2030-01-11","late":false,"items":[{"series":"x",`
        + `"puzzle":{"number":7,"version":1,"difficulty":3,"text":"b7"}}]}`
  })
}

test "SHOW gives early days just for a puzzle that has them, after a restart too" {
  with_early_holiday(() => {
    seventh = `OK {"difficulty":3,"holiday":"2030-01-12","early_days":3,`
      + `"body":{"text":"b7","version":1},"solution":{"text":"s7","version":1}}`
    expect send("desk", "SHOW x 7") == seventh
    power_loss()
    start([])
    sign_in_editor("after")
    expect send("after", "SHOW x 7") == seventh
    expect send("after", "SHOW x 1")
      == `OK {"difficulty":1,"body":{"text":"b1","version":1},"solution":{"text":"s1","version":1}}`
  })
}

test "early days have to be a whole number from 1 to 14, and need a holiday" {
  with_early_holiday(() => {
    for days in ["0", "15", "1.5", "-1", `"3"`] {
      object = `{"difficulty":1,"body":"b8","solution":"s8","holiday":"2030-01-12","early_days":`
      expect send("desk", "QUEUE x {object}{days}}").starts_with("ERR bad json ")
    }

    expect queue(8, early_days: 3) == "ERR bad holiday"
    expect queue(7, early_days: 3) == "ERR duplicate x 7"
    expect queue(8, holiday: "2030-01-12", early_days: 14) == "OK 8"
    expect queue(9, holiday: "2030-01-12", early_days: 1) == "OK 9"
    expect send("desk", `QUEUE x {"difficulty":1,"body":"b10","solution":"s10","early_days":null}`)
      == "OK 10"
  })
}
