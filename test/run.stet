// Checks the built server for what a simulation can't show: real sockets, a real kill, the largest
// package, many papers at once, what a waiting paper costs, a client that leaks connections, and
// the reports of a large desk.
import exec
import json
import net
import tasks
import time
import ./harness { check, Client, connect, connect_editor, enroll, first_series, start_server }

const paper_count = 200
const series_count = 20
const text_size = 32 << 10
const max_open_files = 600  // That gives the server few enough slots for a test to fill.

// The largest text, in its longest spelling in JSON. Its first character is `mark`, from 0 to 63.
fn largest_text(mark: Int) -> Text {
  `"\u` + (48 + mark).hex(4) + `\u0022`.repeat(text_size - 1) + `"`
}

fn fill_every_series(edit desk: Client) {
  for i in 0..series_count {
    check(desk.ask("SERIES s{i}") == "OK", "a series wasn't added")
    for n in 1..=2 {
      text = largest_text(2 * i + n)
      reply =
        desk.ask("QUEUE s{i} " + `{"difficulty":3,"body":` + text + `,"solution":` + text + "}")
      check(reply == "OK {n}", "the largest puzzle wasn't queued")
    }
  }
}

// Returns the largest package, which is left unconfirmed.
fn take_largest_package(edit paper: Client) -> Text {
  check(paper.ask("FOLLOW") == "OK" and paper.read().starts_with("PACKAGE 1 "), "no first package")
  check(paper.ask("CONFIRM 1") == "OK", "a package wasn't confirmed")
  line = paper.read()
  package = json.parse(line.trim_prefix("PACKAGE 2 "))
  for i in 0..series_count {
    for part in ["puzzle", "solution"] {
      text = package.at("items").item(i).at(part).at("text").text()
      check(text.size == text_size, "a text was cut short")
    }
  }

  line
}

fn correct_for_many_papers(edit desk: Client, port: net.Port) {
  var papers = List<Client>()
  for i in 0..paper_count {
    papers.push(connect(port, enroll(edit desk, "p{i}", first_series(1))))
  }

  for edit paper in papers {
    check(paper.ask("FOLLOW") == "OK" and paper.read().starts_with("PACKAGE 1 "), "no package")
  }

  reply = desk.ask(`CORRECT s0 1 {"body":"mended"}`)
  check(reply == "OK {paper_count + 1}", "the wrong number of papers were told")
  for edit paper in papers {
    check(paper.read().contains(`"text":"mended"`), "no correction")
  }
}

// The server asks what's due to each follower every minute, and after each of its requests. So
// 2,000 PINGs are the work of a minute with 2,000 followers. This paper is the costliest kind: it
// has 90 open issues, and a long queue that has nothing for any of them.
fn wait_with_nothing_due(edit desk: Client, port: net.Port) {
  check(desk.ask("SERIES hard") == "OK", "a series wasn't added")
  for n in 1..=5_000 {
    reply = desk.ask(`QUEUE hard {"difficulty":5,"solution":"s","body":"` + "hard {n}" + `"}`)
    check(reply == "OK {n}", "a puzzle wasn't queued")
  }

  var paper = connect(port, enroll(edit desk, "gentle", `"hard":{"hardest":2}`))
  check(paper.ask("FOLLOW") == "OK", "a paper couldn't follow")
  start = Clock.monotonic()
  for _ in 0..2_000 { check(paper.ask("PING") == "OK", "something was due") }

  spent = Clock.monotonic() - start
  check(spent < 5s, "it took {spent} to find 2,000 times that nothing was due")
}

// One paper leaves more followers open than the server has slots, each with its package unread.
fn leak_followers(edit desk: Client, port: net.Port, name: Str, series: Int) -> List<Client> {
  sign_in = enroll(edit desk, name, first_series(series))
  var leaked = List<Client>()
  for _ in 0..max_open_files + 100 {
    var paper = connect(port, sign_in)
    check(paper.ask("FOLLOW") == "OK", "a paper couldn't follow")
    leaked.push(paper)
  }

  _ = connect_editor(port)
  _ = connect(port, enroll(edit desk, "other", first_series(1)))
  leaked
}

fn survive_leaks(edit desk: Client, port: net.Port) {
  // These packages are more than a client's socket holds, so a gentle close would wait for each.
  _ = leak_followers(edit desk, port, "stalled", 4)

  var leaked = leak_followers(edit desk, port, "leaky", 1)
  for i in 0..leaked.size - 16 {
    check(leaked[i].read().starts_with("PACKAGE 1 "), "no package")
    check(leaked[i].read() == "ERR busy", "a leak wasn't closed")
  }
}

// Gives each of the first ten series 4,000 puzzles. An editor for each lets them share their syncs.
fn fill_long_queues(port: net.Port) {
  tasks.each_index(10, i => {
    var desk = connect_editor(port)
    for n in 3..=4_000 {
      reply = desk.ask("QUEUE s{i} " + `{"difficulty":3,"solution":"s","body":"` + "{i} {n}" + `"}`)
      check(reply == "OK {n}", "a puzzle wasn't queued")
    }
  })
}

// Every other paper finds nothing that suits it, which takes the longest.
fn find_shortages_quickly(edit desk: Client) {
  for i in 0..500 {
    range = if i % 2 == 0 { `{}` } else { `{"hardest":2}` }
    _ = enroll(edit desk, "daily{i}", first_series(10).replace(`{}`, range))
  }

  start = Clock.monotonic()
  reply = desk.ask("SHORTAGES 90")
  spent = Clock.monotonic() - start
  check(reply.count(`"paper":"daily`) == 250 * 10, "the wrong papers were short")
  check(spent < 2s, "it took {spent} to find the shortages")
}

// Each of these papers is short of the ten series that have two puzzles.
fn serve_others_during_shortages(edit desk: Client, port: net.Port) {
  for i in 0..4_000 { _ = enroll(edit desk, "wide{i}", first_series(series_count)) }

  var other = connect_editor(port)
  start = Clock.monotonic()
  desk.connection.send("SHORTAGES 366\n")
  for _ in 0..10 { check(other.ask("PING") == "OK", "an editor wasn't served") }

  waited = Clock.monotonic() - start
  check(desk.read().count(`"paper":"wide`) == 4_000 * 10, "the shortages were cut short")
  check(waited < (Clock.monotonic() - start) / 2, "an editor waited {waited} for another's report")
}

// Ten puzzles for each of the next 400 days, and all may run 14 days early. So each issue of a
// weekly paper has 70 to choose from, and takes the first for its own day.
fn choose_among_early_holidays(edit desk: Client, port: net.Port) {
  check(desk.ask("SERIES feasts") == "OK", "a series wasn't added")
  request =
    `QUEUE feasts {"difficulty":3,"holiday":"%","early_days":14,"body":"feast #","solution":"s"}`
  start = Clock.now()
  for i in 0..4_000 {
    holiday = time.date(start + 24h * (400 - i % 400))
    reply = desk.ask(request.replace("%", "{holiday}").replace("#", "{i}"))
    check(reply == "OK {i + 1}", "a holiday's puzzle wasn't queued")
  }

  terms = `{"calendar":{"zone":"UTC","lead_hours":2160,"days":["wed"]},"series":{"feasts":{}}}`
  check(desk.ask("ENROLL weekly {terms}") == "OK", "a paper wasn't enrolled")
  reply = desk.ask("SCHEDULE weekly 0000-01-01 {time.date(start + 24h * 365)}")
  issues = json.parse(reply.trim_prefix("OK "))
  check(reply.count(`"state":"planned"`) >= 52, "a schedule was cut short")
  for issue in issues.root().items() {
    day = time.Date.parse(issue.at("issue").text()) else panic("not a date")
    number = issue.at("items").item(0).at("puzzle").opt_int()
    check(number == 401 - time.days_between(time.date(start), day), "{day} has the wrong puzzle")
  }

  var paper = connect(port, "PAPER weekly {desk.ask("TOKEN weekly").trim_prefix("OK ")}")
  check(paper.ask("FOLLOW") == "OK" and paper.read().contains(`"text":"feast `), "no package")
}

fn report_on_large_desk(port: net.Port) {
  fill_long_queues(port)
  var desk = connect_editor(port)
  find_shortages_quickly(edit desk)
  serve_others_during_shortages(edit desk, port)

  year_ahead = time.date(Clock.now() + 24h * 365)
  schedule = desk.ask("SCHEDULE wide0 0000-01-01 {year_ahead}")
  check(schedule.count(`"state":"planned"`) >= 363, "a schedule was cut short")
  holders = desk.ask("TRACE s0 1")
  check(holders.count(`"unconfirmed":["body"]`) == paper_count + 1, "a trace missed a notice")
  choose_among_early_holidays(edit desk, port)
}

fn main() {
  port = harness.free_port(0)
  first_server = start_server(port, max_open_files)
  var desk = connect_editor(port)
  fill_every_series(edit desk)
  sign_in = enroll(edit desk, "large", first_series(series_count))
  var paper = connect(port, sign_in)
  package = take_largest_package(edit paper)
  correct_for_many_papers(edit desk, port)
  wait_with_nothing_due(edit desk, port)
  survive_leaks(edit desk, port)

  _ = exec.stop(first_server, :kill, 10s)
  second_server = start_server(port, max_open_files)
  paper = connect(port, sign_in)
  check(paper.ask("FOLLOW") == "OK" and paper.read() == package, "the kill lost a package")
  check(paper.read().starts_with("CORRECTION 3 "), "the kill lost a correction")
  report_on_large_desk(port)
  harness.stop_server(second_server)
}
