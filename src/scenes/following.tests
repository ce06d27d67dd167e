// What a follower is sent, and when.
import sim
import tasks
import server/scenarios {
  close, power_loss, set_disk_fault, start, wait, write_bytes, write_bytes_until,
}
import ./client {
  enroll, every_day, follow_again, follow_and_confirm, january, queue, receive, send, set_clock,
  sign_in, terms,
}
import ./lines { first_daily_package, package_line, second_daily_package }
import ./setups { with_daily, with_series, with_two_dailies }

with scenarios

test "a waiting paper is sent its package at the release time, and not before" {
  with_daily(lead_hours: 11, _ => {
    expect send("p", "STATUS").ends_with(
      `"next_issue":"2030-01-05","release_time":"2030-01-04T13:00:00Z","unconfirmed":[]}`
    )
    set_clock("2030-01-04T12:49:30Z")
    expect send("p", "FOLLOW") == "OK"
    wait(10m + 27s)  // That's longer than a connection that isn't following may be idle.
    expect receive("p") == ""
    wait(2s)
    expect receive("p") == first_daily_package
    expect send("p", "STATUS").ends_with(`"2030-01-05T13:00:00Z","unconfirmed":[1]}`)
  })
}

test "a waiting paper notices within a minute that the clock has been set forward" {
  with_daily(lead_hours: 1, _ => {
    expect send("p", "FOLLOW") == "OK"
    set_clock("2030-01-04T23:30:00Z")
    wait(1m)
    expect receive("p") == first_daily_package
  })
}

test "a follower keeps its connection when a slow save runs into the next minute" {
  with_daily(lead_hours: 24, _ => {
    set_clock("2030-01-04T12:30:59Z")
    set_disk_fault(:slow(2s))
    reply = send("p", "FOLLOW")
    wait(10s)
    expect "{reply}\n{receive("p")}".trim_end() == "OK\n{first_daily_package}"
    expect send("p", "PING") == "OK"
  })
}

test "a new follower is sent a package that's being saved once it's on disk, and no sooner" {
  with_daily(lead_hours: 48, token => {
    expect send("p", "FOLLOW") == "OK\n{first_daily_package}"
    set_disk_fault(:slow(700ms))
    expect send("p", "CONFIRM 1") == "OK"
    expect follow_again("again", token) == ""
    expect send("again", "PING") == "{second_daily_package}\nOK"
  })
}

test "a delivery is sent again until its confirmation is on disk" {
  with_daily(lead_hours: 48, token => {
    expect send("p", "FOLLOW") == "OK\n{first_daily_package}"
    set_disk_fault(:slow(700ms))
    expect write_bytes("p", "CONFIRM 1\n", 1ms).bytes().is_empty()
    close("p")
    expect follow_again("again", token) == first_daily_package
    wait(2s)
    expect receive("again") == second_daily_package
  })
}

test "a puzzle that's queued after the release time is sent at once" {
  with_daily(lead_hours: 24, puzzles: 0, _ => {
    expect send("p", "FOLLOW") == "OK"
    expect queue(1) == "OK 1"
    expect receive("p") == first_daily_package
  })
}

test "a package is sent again on each new connection until it's confirmed" {
  with_daily(lead_hours: 48, token => {
    expect send("p", "FOLLOW") == "OK\n{first_daily_package}"
    close("p")
    expect follow_again("second", token) == first_daily_package
    power_loss()
    start([])
    expect follow_again("third", token) == first_daily_package
    expect send("third", "CONFIRM 2") == "ERR missing delivery"
    expect send("third", "CONFIRM 1\nPING") == "OK\n{second_daily_package}\nOK"
    expect send("third", "CONFIRM 2") == "OK"
    expect follow_again("fourth", token) == ""
  })
}

test "a package that's still unconfirmed at press time is marked late" {
  with_daily(lead_hours: 24, token => {
    expect send("p", "FOLLOW") == "OK\n{first_daily_package}"
    set_clock("2030-01-05T00:00:00Z")
    expect follow_again("again", token) == package_line(1, "2030-01-05", puzzle: 1, late: true)
  })
}

test "two connections of one paper share one feed" {
  with_daily(lead_hours: 48, token => {
    sign_in("backup", "p", token)
    simulate(only: [], () => {
      replies = tasks.map(["p", "backup"], connection => send(connection, "FOLLOW"))
      expect replies.all(reply => reply == "OK\n{first_daily_package}")
      confirmed = tasks.map(["p", "backup"], connection => send(connection, "CONFIRM 1"))
      expect confirmed.all(reply => reply.lines().sorted() == ["OK", second_daily_package])
    })
  })
}

test "a follower whose token is replaced is cut off without another package" {
  with_daily(lead_hours: 24, puzzles: 0, _ => {
    expect send("p", "FOLLOW") == "OK"
    expect send("desk", "TOKEN p").starts_with("OK ")
    expect queue(1) == "OK 1"
    expect receive("p") == "ERR denied"
  })
}

test "a package that can't be saved isn't sent" {
  with_daily(lead_hours: 24, token => {
    set_disk_fault(:full)
    expect send("p", "FOLLOW") == "OK\nERR down"
    set_disk_fault(:ok)
    expect follow_again("again", token) == first_daily_package
  })
}

// ## PING

// Setting the clock leaves a follower's timer to run on. That's how a busy server sees a release
// time: a PING is there to be read before the timer has had its turn.
test "a PING at the release time is answered after the package, and one before it has none" {
  (now, is_due) = each(
    ("2030-01-04T23:59:59Z", false),
    ("2030-01-05T00:00:00Z", true),
    ("2030-01-05T23:59:59Z", true),
  )

  with_two_dailies(_ => {
    set_clock(now)
    expect send("p", "PING") == if is_due { "{second_daily_package}\nOK" } else { "OK" }
  })
}

test "whatever comes due while a PING is on its way is sent before the reply" {
  (start, rest) = each(("", "PING"), ("PI", "NG"), ("PING", ""))
  cause = each("a release", "a slow release", "a correction", "a cancellation", "new terms")
  with_two_dailies(token => {
    expect send("twin", "PAPER p {token}\nFOLLOW") == "OK\nOK"
    expect write_bytes("p", start, 1ms).bytes().is_empty()
    if cause == "a slow release" { set_disk_fault(:slow(2s)) }
    match cause {
      "a correction" => _ = send("desk", `CORRECT x 1 {"body":"B1"}`)
      "a cancellation" => _ = send("desk", "CANCEL p 2030-01-05")
      "new terms" => _ = send("desk", "ENROLL p {terms(lead_hours: 48)}")
      else => set_clock("2030-01-05T00:00:00Z")
    }

    // The paper's other connection gets there first, and may be the one that makes the package.
    _ = write_bytes("twin", "PING\n", 1ms)
    heard = write_bytes_until("p", "{rest}\n", 10s, it => it.bytes().contains("OK\n"))
    expect heard.bytes().utf8_lossy().lines().map(line => line.words().get(1) else line)
      == ["2", "OK"]
  })
}

test "papers that send PING together each get the package first" {
  with_two_dailies(_ => {
    papers = List.filled_by(200, i => "daily{i}")
    for paper in papers {
      follow_and_confirm(paper, enroll(paper, terms(lead_hours: 24)), packages: 1)
    }

    set_clock("2030-01-05T00:00:00.2Z")
    replies = tasks.map(papers, paper => send(paper, "PING"))
    expect replies.all(reply => reply == "{second_daily_package}\nOK")
  })
}

// ## Waiting for puzzles

type Level = Int where 1 <= it <= 5
type DayOfMonth = Int where 4 <= it <= 12
type Earliness = Int where 1 <= it <= 4
data Arrival { difficulty: Level, holiday: (DayOfMonth, Earliness?)? }

// Whatever the server does allocates, so bytes stand in for its work here.
fn cost_of_queuing(n: Int, arrival: Arrival, series: Str) -> Int {
  holiday = arrival.holiday.map(((day, _)) => january(day))
  early_days = arrival.holiday?.1
  sim.bytes_allocated(() => {
    expect queue(n, arrival.difficulty, holiday, early_days, series).starts_with("OK ")
  })
}

// The paper has three or four issues open, and follows on eight connections. Nobody takes y.
test "a puzzle is sent at once to followers that it suits, and the others cost its editor nothing" (
  arrivals: [Arrival; 4],
  is_daily: Bool,
  canceled: DayOfMonth,
) {
  with_series(puzzles: 0, () => {
    expect send("desk", "SERIES y") == "OK"
    days: List<Text> = if is_daily { every_day } else { ["sat", "mon", "tue", "fri"] }
    token = enroll("p", terms(lead_hours: 96, days: days, easiest: 2, hardest: 4))
    for i in 0..8 { expect send("p{i}", "PAPER p {token}\nFOLLOW") == "OK\nOK" }

    _ = send("desk", "CANCEL p {january(canceled)}")
    for i, arrival in arrivals {
      unwatched = cost_of_queuing(2 * i, arrival, "y")
      watched = cost_of_queuing(2 * i + 1, arrival, "x")
      if receive("p0").starts_with("PACKAGE 1 ") { return }
      expect watched <= unwatched + 8_000  // One follower that looks at its feed takes about 3,000.
      expect send("p1", "PING") == "OK"
    }
  })
}
