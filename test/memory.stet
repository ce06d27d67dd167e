// Checks that the built server still feeds its papers once editors have queued all that it takes.
import json
import net
import tasks
import ./harness {
  check, Client, connect, connect_editor, enroll, first_series, free_port, start_server,
}

const series_count = 20

// A small paper takes the first series, and a large one takes them all.
data Desk { memory: Setting, editors: Size, small_papers: Size, large_papers: Size }

// Returns the papers' sign-ins.
fn set_up(port: net.Port, desk: Desk) -> List<Text> {
  var editor = connect_editor(port)
  for i in 0..series_count { harness.add_series(edit editor, "s{i}") }

  List.filled_by(desk.small_papers + desk.large_papers, i => {
    taken = first_series(if i < desk.small_papers { 1 } else { series_count })
    enroll(edit editor, "p{i}", taken, lead_hours: 168)
  })
}

fn queue_request(n: Int) -> Text {
  text = json.encode("{n}".pad_end(32_000, 'x'))
  "QUEUE s{n % series_count} " + `{"difficulty":1,"body":` + text + `,"solution":` + text + "}"
}

// The editors queue at once, until each has been refused.
fn fill_queue(port: net.Port, editors: Size) {
  tasks.each_index(editors, first => {
    var editor = connect_editor(port), n = first
    loop {
      reply = editor.ask(queue_request(n))
      if reply == "ERR down" { return }
      check(reply.starts_with("OK "), "a puzzle got {reply}")
      n += editors
    }
  })
}

// The paper takes a week's packages, and cancels the last.
fn take_week(edit paper: Client) {
  check(paper.ask("FOLLOW") == "OK", "a paper couldn't follow")
  var package = ""
  for id in 1..=7 {
    package = paper.read()
    check(package.starts_with("PACKAGE {id} "), "a paper got {package.first_bytes(30)}")
    check(paper.ask("CONFIRM {id}") == "OK", "a package wasn't confirmed")
  }

  issue = json.parse(package.trim_prefix("PACKAGE 7 ")).at("issue").text()
  check(paper.ask("CANCEL {issue}") == "OK", "an issue wasn't canceled")
  check(paper.read().starts_with("WITHDRAWN 8 "), "no withdrawal")
  check(paper.ask("CONFIRM 8") == "OK", "a withdrawal wasn't confirmed")
}

fn feed_papers_when_full(port: net.Port, desk: Desk) {
  server = start_server(port, open_files: 4_000, memory: desk.memory)
  sign_ins = set_up(port, desk)
  fill_queue(port, desk.editors)

  var papers = sign_ins.map(sign_in => connect(port, sign_in))
  tasks.each(edit papers, max_tasks: 8, (_, paper) => take_week(edit paper))

  var editor = connect_editor(port)
  check(editor.ask(queue_request(0)).starts_with("ERR duplicate s0 "), "a repeat wasn't known")
  reply = editor.ask(`CORRECT s0 1 {"body":"mended"}`)
  check(reply == "OK {papers.size}", "a correction got {reply}")
  for edit paper in papers {
    check(paper.read().starts_with("CORRECTION 9 "), "no correction")
  }

  harness.stop_server(server)
}

fn main() {
  for i, desk in [
    Desk { memory: "64M", editors: 1, small_papers: 0, large_papers: 3 },
    Desk { memory: "128M", editors: 20, small_papers: 5, large_papers: 8 },
    Desk { memory: "64M", editors: 1, small_papers: 600, large_papers: 1 },
    Desk { memory: "256M", editors: 1, small_papers: 5, large_papers: 1 },
  ] {
    feed_papers_when_full(free_port(i), desk)
  }
}
