// Checks that followers who wait for puzzles don't slow down a batch that has none for them.
import ./harness { check, Client, connect, connect_editor, enroll, follow, free_port, start_server }

fn queue(edit desk: Client, number: Int, difficulty: Int) {
  harness.queue(edit desk, "x", number, body: "\"b{number}\"", difficulty: difficulty)
}

// Queues 3,000 hard puzzles, and returns the sign-ins of 500 papers that want easy ones.
fn set_up(edit desk: Client) -> List<Text> {
  harness.add_series(edit desk, "x")
  for number in 1..=3_000 { queue(edit desk, number, difficulty: 5) }

  List.filled_by(500, i => enroll(edit desk, "p{i}", `"x":{"hardest":2}`, lead_hours: 48))
}

fn time_hundred(edit desk: Client, first: Int) -> Duration {
  start = Clock.monotonic()
  for number in first..first + 100 { queue(edit desk, number, difficulty: 5) }

  Clock.monotonic() - start
}

// Two servers take turns at the batch, so that other work on the machine slows both alike.
fn main() {
  servers = [free_port(0), free_port(1)].map(port => start_server(port, open_files: 1_000))
  var quiet_desk = connect_editor(free_port(0)), followed_desk = connect_editor(free_port(1))
  _ = set_up(edit quiet_desk)
  var papers = set_up(edit followed_desk).map(sign_in => follow(free_port(1), sign_in))

  var quiet = 0s, followed = 0s
  for first in 3_001..=4_000 by 100 {
    quiet += time_hundred(edit quiet_desk, first)
    followed += time_hundred(edit followed_desk, first)
  }

  check(followed <= quiet * 3, "the batch took {followed} with followers, and {quiet} without")

  queue(edit followed_desk, 4_001, difficulty: 2)
  start = Clock.monotonic()
  for edit paper in papers {
    package = paper.read()
    check(package.starts_with("PACKAGE 1 ") and package.contains("b4001"), "a paper got {package}")
  }

  check(Clock.monotonic() - start < 10s, "a puzzle that suits the papers was held up")
  for server in servers { harness.stop_server(server) }
}
