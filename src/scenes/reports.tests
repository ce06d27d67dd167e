// SCHEDULE, SHORTAGES and TRACE.
import json
import tasks
import server/scenarios { power_loss, start, wait }
import ./client {
  enroll, expect_cut_off, january, queue, receive, send, set_clock, sign_in, sign_in_editor, terms,
  visit, wed_and_sun,
}
import ./lines { first_sunday_package }
import ./setups { with_series }
import ./summaries { describe_package, schedule_to }

with scenarios

// As `with_series`, with the token of the paper p, which takes x on Wednesdays and Sundays and
// hasn't followed yet. There are four ordinary puzzles, of which the second is harder, and a fifth
// for 01-13.
fn with_twice_weekly_paper(scenario: fn(Str)) {
  with_series(puzzles: 1, () => {
    expect queue(2, difficulty: 3) == "OK 2"
    expect queue(3) == "OK 3" and queue(4) == "OK 4"
    expect queue(5, holiday: "2030-01-13") == "OK 5"
    scenario(enroll("p", terms(lead_hours: 48, days: wed_and_sun)))
  })
}

test "a schedule shows what a paper will be sent, and looking sends nothing" {
  with_twice_weekly_paper(token => {
    planned: List<Text> = [
      "01-06 planned 1/-",
      "01-09 planned 2/1",
      "01-13 planned 5/2",
      "01-16 planned 3/5",
      "01-20 planned 4/3",
      "01-23 planned -/4",
    ]

    expect schedule_to("p", "01-27") == planned + ["01-27 empty"]
    expect send("desk", "SCHEDULE p 2030-01-23 2030-01-27")
      == `OK [{"issue":"2030-01-23","state":"planned","items":[{"series":"x","solution":4}]},`
        + `{"issue":"2030-01-27","state":"empty","items":[]}]`
    expect send("desk", "TRACE x 1") == "OK []"
    expect send("desk", `CORRECT x 1 {"body":"b"}`) == "OK 0"

    sign_in("p", "p", token)
    var received = List<Text>()
    for day in 4..=28 {
      set_clock("{january(day)}T13:00:00Z")
      wait(1m)
      line = if day == 4 { send("p", "FOLLOW").trim_prefix("OK\n") } else { receive("p") }
      id = received.size + 1
      if line.is_empty() { continue }
      package = json.parse(line.trim_prefix("PACKAGE {id} "))
      received.push(describe_package(package.root(), "planned"))
      expect send("p", "CONFIRM {id}") == "OK"
    }

    expect received == planned
  })
}

test "a schedule follows confirmations and cancellations, and is the same after a restart" {
  with_twice_weekly_paper(token => {
    expect visit("p", token, "FOLLOW").starts_with("OK\nPACKAGE 1 ")
    expect schedule_to("p", "01-09") == ["01-06 sent 1/-", "01-09 planned 2/1"]
    expect visit("p", token, "CONFIRM 1\nCANCEL 2030-01-09") == "OK\nOK"
    expect schedule_to("p", "01-16")
      == ["01-06 confirmed 1/-", "01-09 canceled", "01-13 planned 5/1", "01-16 planned 2/5"]

    expect visit("p", token, "CANCEL 2030-01-06") == "OK"
    shifted: List<Text> = [
      "01-06 canceled", "01-09 canceled", "01-13 planned 5/-", "01-16 planned 1/5",
    ]
    expect schedule_to("p", "01-16") == shifted
    power_loss()
    start([])
    sign_in_editor("after")
    expect schedule_to("p", "01-16", "after") == shifted
  })
}

test "a schedule leaves out an issue that went to press with no package" {
  with_twice_weekly_paper(_ => {
    set_clock("2030-01-06T00:00:00Z")
    expect schedule_to("p", "01-09") == ["01-09 planned 1/-"]
  })
}

test "a schedule has the last solution of a series that the paper has dropped" {
  with_twice_weekly_paper(token => {
    expect visit("p", token, "FOLLOW\nCONFIRM 1").count("PACKAGE") == 1
    _ = enroll("p", terms(lead_hours: 48, days: wed_and_sun, series: []))
    expect schedule_to("p", "01-13") == ["01-06 confirmed 1/-", "01-09 planned -/1", "01-13 empty"]
    expect send("desk", "SHORTAGES 30") == "OK []"
  })
}

test "issues stay empty when a later one is sent ahead of them, and are then no shortage" {
  with_twice_weekly_paper(_ => {
    expect send("desk", "SERIES y") == "OK"
    expect queue(6, holiday: "2030-01-13", series: "y") == "OK 1"
    token = enroll("r", terms(lead_hours: 240, days: wed_and_sun, series: ["y"]))
    expect schedule_to("r", "01-16")
      == ["01-06 empty", "01-09 empty", "01-13 planned 1/-", "01-16 planned -/1"]
    expect send("desk", "SHORTAGES 7")
      == `OK [{"paper":"r","series":"y","issue":"2030-01-06","deadline":"2029-12-27T00:00:00Z",`
        + `"needed":4,"easiest":1,"hardest":5}]`

    expect visit("r", token, "FOLLOW\nCONFIRM 1").count("PACKAGE") == 1
    expect schedule_to("r", "01-16")
      == ["01-06 empty", "01-09 empty", "01-13 confirmed 1/-", "01-16 planned -/1"]
    expect send("desk", "SHORTAGES 7")
      == `OK [{"paper":"r","series":"y","issue":"2030-01-16","deadline":"2030-01-06T00:00:00Z",`
        + `"needed":2,"easiest":1,"hardest":5}]`
  })
}

test "a schedule may start at any date, and end up to 366 days ahead" {
  with_twice_weekly_paper(_ => {
    for first in ["1900-01-01", "0000-01-01"] {
      expect send("desk", "SCHEDULE p {first} 2031-01-05").count(`"issue"`) == 105
      expect send("desk", "SCHEDULE p {first} {first}") == "OK []"
    }

    expect send("desk", "SCHEDULE p 2030-01-01 2031-01-06") == "ERR bad date"
    expect send("desk", "SCHEDULE p 2030-01-01 2030-02-30") == "ERR bad date"
    expect send("desk", "SCHEDULE nobody 2030-01-09 2030-01-06") == "ERR bad date"
    expect send("desk", "SCHEDULE nobody 2030-01-06 2030-01-06") == "ERR missing paper"
    expect send("desk", "SCHEDULE p 2030-01-06") == "ERR bad arguments"
  })
}

test "shortages are listed by deadline, and only puzzles in a paper's range clear them" {
  with_twice_weekly_paper(_ => {
    _ = enroll("q", terms(lead_hours: 48, days: wed_and_sun, zone: "America/Chicago", hardest: 1))
    expect send("desk", "SHORTAGES 13") == "OK []"
    of_q = `{"paper":"q","series":"x","issue":"2030-01-20","deadline":"2030-01-18T06:00:00Z",`
      + `"needed":3,"easiest":1,"hardest":1}`
    of_p = `{"paper":"p","series":"x","issue":"2030-01-23","deadline":"2030-01-21T00:00:00Z",`
      + `"needed":2,"easiest":1,"hardest":5}`
    expect send("desk", "SHORTAGES 21") == "OK [{of_q},{of_p}]"

    for n in 6..=7 { expect queue(n, difficulty: 3) == "OK {n}" }

    expect send("desk", "SHORTAGES 21") == "OK [{of_q}]"
  })
}

test "a follower is sent its overdue issues as puzzles are queued, which also clears its shortage" {
  with_twice_weekly_paper(_ => {
    token = enroll("r", terms(lead_hours: 120, days: wed_and_sun, easiest: 4))
    expect send("r", "PAPER r {token}\nFOLLOW") == "OK\nOK"
    expect send("desk", "SHORTAGES 1").contains(`"needed":2,`)
    expect queue(6, difficulty: 4) == "OK 6"
    expect send("r", "CONFIRM 1").count("PACKAGE") == 2
    expect queue(7, difficulty: 4) == "OK 7"
    expect send("desk", "SHORTAGES 1") == "OK []"
    expect schedule_to("r", "01-13")
      == ["01-06 confirmed 6/-", "01-09 sent -/6", "01-13 planned 7/-"]
  })
}

test "shortages look 1 to 366 days ahead, to the very moment" {
  with_twice_weekly_paper(_ => {
    expect send("desk", "SHORTAGES 0") == "ERR bad number"
    expect send("desk", "SHORTAGES -1") == "ERR bad number"
    expect send("desk", "SHORTAGES 367") == "ERR bad number"
    expect send("desk", "SHORTAGES") == "ERR bad arguments"
    expect send("desk", "SHORTAGES 1") == "OK []"
    expect send("desk", "SHORTAGES 366").contains(`"needed":100,`)

    // The first issue with no puzzle is released as 01-21 begins.
    set_clock("2030-01-04T23:59:59Z")
    expect send("desk", "SHORTAGES 16") == "OK []"
    set_clock("2030-01-05T00:00:00Z")
    expect send("desk", "SHORTAGES 16").contains(`"deadline":"2030-01-21T00:00:00Z","needed":1,`)
  })
}

test "a trace says who was sent a puzzle, in which issues, and who hasn't confirmed a notice" {
  with_twice_weekly_paper(p => {
    q = enroll("q", terms(lead_hours: 120, days: wed_and_sun))
    expect send("desk", "TRACE x 1") == "OK []"
    expect visit("p", p, "FOLLOW\nCONFIRM 1").count("PACKAGE") == 1
    expect visit("q", q, "FOLLOW\nCONFIRM 1\nCONFIRM 2").count("PACKAGE") == 2
    expect send("desk", `CORRECT x 1 {"body":"b","solution":"s"}`) == "OK 2"
    q_issues = `{"paper":"q","issue":"2030-01-06","solution_issue":"2030-01-09",`
    expect send("desk", "TRACE x 1")
      == `OK [{"paper":"p","issue":"2030-01-06","unconfirmed":["body"]},`
        + q_issues
        + `"unconfirmed":["body","solution"]}]`

    expect visit("q", q, "CONFIRM 3") == "OK"
    expect visit("p", p, "CANCEL 2030-01-06") == "OK"
    expect send("desk", "TRACE x 1")
      == `OK [{"paper":"p","unconfirmed":["body"]},` + q_issues + `"unconfirmed":["solution"]}]`
  })
}

test "a trace is refused just as SHOW is" {
  with_twice_weekly_paper(_ => {
    for (arguments, reply) in [
      ("x 6", "ERR missing puzzle"),
      ("y 1", "ERR missing puzzle"),
      ("x 0", "ERR bad number"),
      ("x 20001", "ERR bad number"),
      ("X 1", "ERR bad name"),
      ("x", "ERR bad arguments"),
      (`x 1 {}`, "ERR bad arguments"),
    ] {
      expect send("desk", "TRACE {arguments}") == reply
      expect send("desk", "SHOW {arguments}") == reply
    }
  })
}

test "reports that race a release each show the desk before it, or after it" {
  with_twice_weekly_paper(token => {
    for editor in ["second", "third"] { sign_in_editor(editor) }

    sign_in("p", "p", token)
    planned = send("desk", "SCHEDULE p 2030-01-06 2030-01-06")
    short = send("desk", "SHORTAGES 21")
    (feed, schedule, shortages, holders) = simulate(
      only: [],
      () => tasks.all(
        () => send("p", "FOLLOW"),
        () => send("desk", "SCHEDULE p 2030-01-06 2030-01-06"),
        () => send("second", "SHORTAGES 21"),
        () => send("third", "TRACE x 1"),
      ),
    )

    expect feed == "OK\n{first_sunday_package}"
    expect schedule == planned or schedule == planned.replace("planned", "sent")
    expect shortages == short
    expect holders is "OK []" | `OK [{"paper":"p","issue":"2030-01-06","unconfirmed":[]}]`
  })
}

test "a paper can't ask for a report" {
  with_twice_weekly_paper(token => {
    sign_in("p", "p", token)
    expect_cut_off(
      "p",
      each("SCHEDULE p 2030-01-01 2030-01-27", "SHORTAGES 21", "TRACE x 1"),
      "ERR unknown",
    )
  })
}
