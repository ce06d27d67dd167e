// Checks that the built server's refused connections keep nobody out, though they go on writing.
import net
import tasks
import ./harness { check, connect, connect_editor, enroll, free_port, start_server, stop_server }

// Adds a connection that has sent `opening`.
fn open_another(edit flood: List<net.Conn>, port: net.Port, opening: Str) {
  socket = net.connect("127.0.0.1", port)
  _ = Net.write(socket, opening)
  flood.push(socket)
}

// Writes on each connection, and drops those that have been reset.
fn keep_writing(edit flood: List<net.Conn>, more: Str) {
  flood.retain(socket => Net.write_some(socket, more) is :sent(_))
}

// For 12 seconds, p opens 300 connections a second, and writes on each every half second. In the
// last six, an editor and q sign in once a second. An "@" in `opening` is p's sign-in.
fn sign_in_during_flood(port: net.Port, opening: Str) {
  server = start_server(port, open_files: 512)
  var desk = connect_editor(port)
  p = enroll(edit desk, "p", "")
  q = enroll(edit desk, "q", "")
  var flood = List<net.Conn>()
  start = Clock.monotonic()
  for tick in 1..=120 {
    for _ in 0..30 { open_another(edit flood, port, opening.replace("@", p)) }

    if tick % 5 == 0 { keep_writing(edit flood, "PING\n") }
    if tick > 60 and tick % 10 == 0 {
      _ = connect_editor(port)
      _ = connect(port, q)
    }

    _ = tasks.sleep(start + 100ms * tick - Clock.monotonic())
  }

  stop_server(server)
}

const long_line: Text = "x".repeat(600)

// Each way to be refused that a client can bring about alone, and all that it's sent.
const refusals: List<(Text, Text)> = [
  ("HELLO\n", "ERR unknown\n"),
  ("\n", "ERR unknown\n"),
  ("{long_line}\n", "ERR too_long\n"),
  (long_line, "ERR too_long\n"),
  ("PAPER p wrong\n", "ERR denied\n"),
  ("PAPER nobody wrong\n", "ERR denied\n"),
  ("EDITOR not-the-editors-token\n", "ERR denied\n"),
  ("GET / HTTP/1.1\r\n", ""),
  ("@\nPING\nHELLO\n", "OK\nOK\nERR unknown\n"),
  ("@\nFOLLOW\nPAPERS\n", "OK\nOK\nERR unknown\n"),
  ("@\n{long_line}\n", "OK\nERR too_long\n"),
  ("@\n{long_line}", "OK\nERR too_long\n"),
]

fn read_to_end(socket: net.Conn) -> Text {
  var heard = List<u8>()
  while tasks.limit_waits(30s, () => socket.next()) is some(bytes) { heard.append(bytes) }

  heard.utf8_lossy()
}

// More connections than the server has slots are refused in each way, and then write without end.
// None may be told that the server is full, and p's follower has to keep its place.
fn refuse_in_every_way(port: net.Port) {
  server = start_server(port, open_files: 256)
  var desk = connect_editor(port)
  p = enroll(edit desk, "p", "")
  var follower = connect(port, p)
  check(follower.ask("FOLLOW") == "OK", "a paper couldn't follow")
  for (opening, expected) in refusals {
    var flood = List<net.Conn>()
    for _ in 0..300 {
      open_another(edit flood, port, opening.replace("@", p))
      heard = read_to_end(flood[flood.size - 1])
      check(heard == expected, "{opening.first_bytes(30)} got {heard}")
      keep_writing(edit flood, "x")
    }

    _ = connect_editor(port)
    check(follower.ask("PING") == "OK", "a follower was cut off")
  }

  // This is more than the sockets hold, so the server has to read on if the client is to finish.
  socket = net.connect("127.0.0.1", port)
  socket.add("{p}\nPING\n{"x".repeat(16 << 20)}\n")
  check(read_to_end(socket) == "OK\nOK\nERR too_long\n", "a huge line lost its replies")
  stop_server(server)
}

fn main() {
  refuse_in_every_way(free_port(0))
  openings: List<Text> = ["@\nHELLO\n", "@\n\n", "@\n{"x".repeat(300)}\n", "PAPER p wrong\n"]
  tasks.each_index(openings.size, i => sign_in_during_flood(free_port(i + 1), openings[i]))
}
