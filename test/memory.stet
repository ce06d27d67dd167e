// Checks that the built server still feeds its papers once editors have queued all that it takes.
import exec
import json
import net
import ./harness {
  check, Client, connect, connect_editor, enroll, first_series, free_port, start_server,
}

const series_count = 20

// Returns the papers' sign-ins. Five take the first series, and the sixth takes them all.
fn set_up(port: net.Port) -> List<Text> {
  var desk = connect_editor(port)
  for i in 0..series_count {
    check(desk.ask("SERIES s{i}") == "OK", "a series wasn't added")
  }

  List.filled_by(6, i => {
    enroll(edit desk, "p{i}", first_series(if i < 5 { 1 } else { series_count }), lead_hours: 168)
  })
}

fn queue_request(n: Int) -> Text {
  text = json.encode("{n}".pad_end(32_000, 'x'))
  "QUEUE s{n % series_count} " + `{"difficulty":1,"body":` + text + `,"solution":` + text + "}"
}

fn fill_queue(port: net.Port) {
  var desk = connect_editor(port), n = 0
  loop {
    reply = desk.ask(queue_request(n))
    if reply == "ERR down" { return }
    check(reply.starts_with("OK "), "a puzzle got {reply}")
    n += 1
  }
}

// The paper takes a week's packages, and cancels the last.
fn take_week(edit paper: Client) {
  check(paper.ask("FOLLOW") == "OK", "a paper couldn't follow")
  var package = ""
  for id in 1..=7 {
    package = paper.read()
    check(package.starts_with("PACKAGE {id} "), "a paper got {package.first_bytes(30)}")
    check(paper.ask("CONFIRM {id}") == "OK", "a package wasn't confirmed")
  }

  issue = json.parse(package.trim_prefix("PACKAGE 7 ")).at("issue").text()
  check(paper.ask("CANCEL {issue}") == "OK", "an issue wasn't canceled")
  check(paper.read().starts_with("WITHDRAWN 8 "), "no withdrawal")
  check(paper.ask("CONFIRM 8") == "OK", "a withdrawal wasn't confirmed")
}

fn main() {
  port = free_port(0)
  server = start_server(port, open_files: 512, memory: "256M")
  sign_ins = set_up(port)
  fill_queue(port)
  for sign_in in sign_ins {
    var paper = connect(port, sign_in)
    take_week(edit paper)
  }

  check(exec.stop(server, :term, 10s) is :exited(0), "the server didn't stop cleanly")
}
