// Checks the editors' reports on large desks. Each desk has a server of its own.
import json
import net
import tasks
import time
import ./harness {
  add_series, check, Client, connect_editor, enroll, first_series, follow, free_port, queue,
  start_server, stop_server,
}

const series_count = 20
const open_files = 600

// Adds the series s0 to s19. The first ten have 4,000 puzzles each, and the others two. An editor
// for each lets them share their syncs.
fn fill_queues(port: net.Port) {
  tasks.each_index(series_count, i => {
    var desk = connect_editor(port)
    add_series(edit desk, "s{i}")
    length = if i < 10 { 4_000 } else { 2 }
    for n in 1..=length { queue(edit desk, "s{i}", n, body: "\"{i} {n}\"") }
  })
}

// Every other one finds nothing that suits it, which takes the longest.
fn enroll_dailies(edit desk: Client) {
  for i in 0..500 {
    range = if i % 2 == 0 { `{}` } else { `{"hardest":2}` }
    _ = enroll(edit desk, "daily{i}", first_series(10).replace(`{}`, range))
  }
}

// Each takes every series, and is short of the ten that have two puzzles. Returns their sign-ins.
fn enroll_wide_papers(edit desk: Client) -> List<Text> {
  List.filled_by(4_000, i => enroll(edit desk, "wide{i}", first_series(series_count)))
}

fn find_shortages_quickly(edit desk: Client) {
  start = Clock.monotonic()
  reply = desk.ask("SHORTAGES 90")
  spent = Clock.monotonic() - start
  check(reply.count(`"paper":"daily`) == 250 * 10, "the wrong papers were short")
  check(spent < 2s, "it took {spent} to find the shortages")
}

fn serve_others_during_shortages(edit desk: Client, port: net.Port) {
  var other = connect_editor(port)
  start = Clock.monotonic()
  desk.connection.send("SHORTAGES 366\n")
  for _ in 0..10 { check(other.ask("PING") == "OK", "an editor wasn't served") }

  waited = Clock.monotonic() - start
  check(desk.read().count(`"paper":"wide`) == 4_000 * 10, "the shortages were cut short")
  check(waited < (Clock.monotonic() - start) / 2, "an editor waited {waited} for another's report")
}

fn trace_many_notices(edit desk: Client, port: net.Port, sign_ins: [Text]) {
  for sign_in in sign_ins {
    var paper = follow(port, sign_in)
    check(paper.read().starts_with("PACKAGE 1 "), "no package")
  }

  reply = desk.ask(`CORRECT s0 1 {"body":"mended"}`)
  check(reply == "OK {sign_ins.size}", "the wrong number of papers were told")
  holders = desk.ask("TRACE s0 1")
  check(holders.count(`"unconfirmed":["body"]`) == sign_ins.size, "a trace missed a notice")
}

// The desk has 500 papers for the timed report, and then grows to 4,500 for all three.
fn report_on_large_desk(port: net.Port) {
  server = start_server(port, open_files)
  fill_queues(port)
  var desk = connect_editor(port)
  enroll_dailies(edit desk)
  find_shortages_quickly(edit desk)

  sign_ins = enroll_wide_papers(edit desk)
  serve_others_during_shortages(edit desk, port)
  schedule = desk.ask("SCHEDULE wide0 0000-01-01 {time.date(Clock.now() + 24h * 365)}")
  check(schedule.count(`"state":"planned"`) >= 363, "a schedule was cut short")
  trace_many_notices(edit desk, port, sign_ins[..200])
  stop_server(server)
}

// Ten puzzles for each of the next 400 days, and all may run 14 days early. So each issue of a
// weekly paper has 70 to choose from, and takes the first for its own day.
fn choose_among_early_holidays(port: net.Port) {
  server = start_server(port, open_files)
  var desk = connect_editor(port)
  add_series(edit desk, "feasts")
  request =
    `QUEUE feasts {"difficulty":3,"holiday":"%","early_days":14,"body":"feast #","solution":"s"}`
  start = Clock.now()
  for i in 0..4_000 {
    holiday = time.date(start + 24h * (400 - i % 400))
    reply = desk.ask(request.replace("%", "{holiday}").replace("#", "{i}"))
    check(reply == "OK {i + 1}", "a holiday's puzzle wasn't queued")
  }

  terms = `{"calendar":{"zone":"UTC","lead_hours":2160,"days":["wed"]},"series":{"feasts":{}}}`
  check(desk.ask("ENROLL weekly {terms}") == "OK", "a paper wasn't enrolled")
  reply = desk.ask("SCHEDULE weekly 0000-01-01 {time.date(start + 24h * 365)}")
  issues = json.parse(reply.trim_prefix("OK "))
  check(reply.count(`"state":"planned"`) >= 52, "a schedule was cut short")
  for issue in issues.root().items() {
    day = time.Date.parse(issue.at("issue").text()) else panic("not a date")
    number = issue.at("items").item(0).at("puzzle").opt_int()
    check(number == 401 - time.days_between(time.date(start), day), "{day} has the wrong puzzle")
  }

  var paper = follow(port, "PAPER weekly {desk.ask("TOKEN weekly").trim_prefix("OK ")}")
  check(paper.read().contains(`"text":"feast `), "no package")
  stop_server(server)
}

fn main() {
  report_on_large_desk(free_port(0))
  choose_among_early_holidays(free_port(1))
}
