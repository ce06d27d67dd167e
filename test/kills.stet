// Checks that the built server sends the largest package, and a correction to many papers, and that
// a real kill loses neither. Each check has a server of its own.
import exec
import json
import net
import ./harness {
  add_largest_puzzles, check, Client, connect_editor, enroll, first_series, follow, free_port,
  start_server, stop_server,
}

const series_count = 20
const paper_count = 200
const open_files = 600

fn kill_and_restart(server: exec.Child, port: net.Port) -> exec.Child {
  _ = exec.stop(server, :kill, 10s)
  start_server(port, open_files)
}

// Returns the follower's second package, which is left unconfirmed.
fn take_largest_package(edit paper: Client) -> Text {
  check(paper.read().starts_with("PACKAGE 1 "), "no first package")
  check(paper.ask("CONFIRM 1") == "OK", "a package wasn't confirmed")
  line = paper.read()
  package = json.parse(line.trim_prefix("PACKAGE 2 "))
  for i in 0..series_count {
    for part in ["puzzle", "solution"] {
      text = package.at("items").item(i).at(part).at("text").text()
      check(text.size == harness.largest_text_size, "a text was cut short")
    }
  }

  line
}

fn keep_largest_package(port: net.Port) {
  server = start_server(port, open_files)
  var desk = connect_editor(port)
  add_largest_puzzles(edit desk, series_count)
  sign_in = enroll(edit desk, "large", first_series(series_count))
  var paper = follow(port, sign_in)
  package = take_largest_package(edit paper)
  check(desk.ask(`CORRECT s0 1 {"body":"mended"}`) == "OK 1", "the paper wasn't told")

  restarted = kill_and_restart(server, port)
  paper = follow(port, sign_in)
  check(paper.read() == package, "the kill lost a package")
  check(paper.read().starts_with("CORRECTION 3 "), "the kill lost a correction")
  stop_server(restarted)
}

fn keep_many_notices(port: net.Port) {
  server = start_server(port, open_files)
  var desk = connect_editor(port)
  add_largest_puzzles(edit desk, series_count: 1)
  var papers =
    List.filled_by(paper_count, i => follow(port, enroll(edit desk, "p{i}", first_series(1))))
  for edit paper in papers { check(paper.read().starts_with("PACKAGE 1 "), "no package") }

  reply = desk.ask(`CORRECT s0 1 {"body":"mended"}`)
  check(reply == "OK {paper_count}", "the wrong number of papers were told")
  for edit paper in papers {
    check(paper.read().contains(`"text":"mended"`), "no correction")
  }

  restarted = kill_and_restart(server, port)
  desk = connect_editor(port)
  holders = desk.ask("TRACE s0 1")
  check(holders.count(`"unconfirmed":["body"]`) == paper_count, "the kill lost a notice")
  stop_server(restarted)
}

fn main() {
  keep_largest_package(free_port(0))
  keep_many_notices(free_port(1))
}
