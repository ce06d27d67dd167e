// Checks what it costs the built server to keep a follower for which nothing is due.
//
// The server asks what's due to each follower every minute, and after each of its requests. So
// 2,000 PINGs are the work of a minute with 2,000 followers. This paper is the costliest kind: it
// has 90 open issues, and a long queue that has nothing for any of them.
import ./harness { add_series, check, connect_editor, enroll, follow, queue, start_server }

fn main() {
  port = harness.free_port(0)
  server = start_server(port, open_files: 600)
  var desk = connect_editor(port)
  add_series(edit desk, "hard")
  for n in 1..=5_000 {
    queue(edit desk, "hard", n, body: "\"hard {n}\"", difficulty: 5)
  }

  var paper = follow(port, enroll(edit desk, "gentle", `"hard":{"hardest":2}`))
  start = Clock.monotonic()
  for _ in 0..2_000 { check(paper.ask("PING") == "OK", "something was due") }

  spent = Clock.monotonic() - start
  check(spent < 5s, "it took {spent} to find 2,000 times that nothing was due")
  harness.stop_server(server)
}
