// Checks that the built server's refused connections keep nobody out, though they go on writing.
import net
import tasks
import ./harness { check, connect, connect_editor, enroll, free_port, start_server }

// Adds a connection that has sent `opening`.
fn open_another(edit flood: List<net.Conn>, port: net.Port, opening: Str) {
  socket = net.connect("127.0.0.1", port)
  _ = Net.write(socket, opening)
  flood.push(socket)
}

// Writes on each connection, and drops those that have been reset.
fn keep_writing(edit flood: List<net.Conn>, more: Str) {
  flood.retain(socket => Net.write_some(socket, more) is :sent(_))
}

// For 12 seconds, p opens 300 connections a second, and writes on each every half second. In the
// last six, an editor and q sign in once a second. An "@" in `opening` is p's sign-in.
fn sign_in_during_flood(port: net.Port, opening: Str) {
  _server = start_server(port, open_files: 512)
  var desk = connect_editor(port)
  p = enroll(edit desk, "p", "")
  q = enroll(edit desk, "q", "")
  var flood = List<net.Conn>()
  start = Clock.monotonic()
  for tick in 1..=120 {
    for _ in 0..30 { open_another(edit flood, port, opening.replace("@", p)) }

    if tick % 5 == 0 { keep_writing(edit flood, "PING\n") }
    if tick > 60 and tick % 10 == 0 {
      _ = connect_editor(port)
      _ = connect(port, q)
    }

    _ = tasks.sleep(start + 100ms * tick - Clock.monotonic())
  }
}

fn main() {
  openings: List<Text> = ["@\nHELLO\n", "@\n\n", "@\n{"x".repeat(300)}\n", "PAPER p wrong\n"]
  tasks.each_index(openings.size, i => sign_in_during_flood(free_port(i), openings[i]))
}
