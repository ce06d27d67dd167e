// Checks that a paper that leaks connections keeps nobody else out of the built server.
import net
import ./harness {
  check, Client, connect, connect_editor, enroll, first_series, follow, start_server,
}

const max_open_files = 600  // That gives the server few enough slots for a test to fill.

// One paper leaves more followers open than the server has slots, each with its package unread.
fn leak_followers(edit desk: Client, port: net.Port, name: Str, taken: Str) -> List<Client> {
  sign_in = enroll(edit desk, name, taken)
  leaked = List.filled_by(max_open_files + 100, _ => follow(port, sign_in))
  _ = connect_editor(port)
  _ = connect(port, enroll(edit desk, "other", taken))
  leaked
}

// These packages are more than a client's socket holds, so a gentle close would wait for each.
fn leak_stalled_followers(edit desk: Client, port: net.Port) {
  harness.add_largest_puzzles(edit desk, series_count: 4)
  _ = leak_followers(edit desk, port, "stalled", first_series(4))
}

// This package is small, so each follower that makes way can be told.
fn leak_idle_followers(edit desk: Client, port: net.Port) {
  harness.add_series(edit desk, "small")
  harness.queue(edit desk, "small", 1, body: `"b"`)
  var leaked = leak_followers(edit desk, port, "leaky", `"small":{}`)
  for i in 0..leaked.size - 16 {
    check(leaked[i].read().starts_with("PACKAGE 1 "), "no package")
    check(leaked[i].read() == "ERR busy", "a leak wasn't closed")
  }
}

fn main() {
  port = harness.free_port(0)
  server = start_server(port, max_open_files)
  var desk = connect_editor(port)
  leak_stalled_followers(edit desk, port)
  leak_idle_followers(edit desk, port)
  harness.stop_server(server)
}
