// What the scripts share: starting the built server, and talking to it. The runner gives a script
// the server's path in PROGRAM, and the first of a few free ports in PORT.
import exec
import net
import settings
import server/listener { Connection }

const editor_token: Literal = "an-editors-test-token"

pub fn check(holds: Bool, problem: Str) {
  if not holds { panic("{problem}") }
}

pub fn free_port(index: Int) -> net.Port {
  first = settings.port("PORT") else panic("PORT isn't set")
  net.Port.of(first.number() + index) else panic("PORT is too high")
}

// Each port has a data folder of its own.
pub fn start_server(port: net.Port, open_files: Int, memory: Setting = "8G") -> exec.Child {
  server = launch(port, data_of: port, open_files, memory)
  check(Exec.stream(server, :output)?.next() is not none, "the server didn't listen")
  server
}

// Starts a server on the data folder of any port, and doesn't wait for it to listen.
pub fn launch(
  port: net.Port,
  data_of: net.Port,
  open_files: Int,
  memory: Setting = "8G",
) -> exec.Child {
  program = Env.get("PROGRAM") else panic("PROGRAM isn't set")
  script = "ulimit -n {open_files} && exec \"$0\" --listen 127.0.0.1:{port} --data data{data_of}"
  command = exec.any_program("/bin/sh", ["-c", script, "{program}"])
  tokens = exec.EnvVar { name: "EDITOR_TOKENS", value: "eve:{editor_token}" }
  :started(server) = exec.start(command, exec.Start {
    output: :pipe,
    error: :inherit,
    settings: [tokens, exec.EnvVar { name: "STET_MEMORY", value: memory }],
  }) else panic("the server didn't start")

  server
}

pub fn stop_server(server: exec.Child) {
  check(exec.stop(server, :term, 10s) is :exited(0), "the server didn't stop cleanly")
}

pub unique type Client { socket: net.Conn, pub connection: Connection }

pub fn connect(port: net.Port, sign_in: Str) -> Client {
  socket = net.connect("127.0.0.1", port)
  connection = listener.wrap_outgoing(socket.id(), 30s)
  var client = Client { socket, connection }
  reply = client.ask(sign_in)
  check(reply == "OK", "a sign-in got {reply}")
  client
}

pub fn connect_editor(port: net.Port) -> Client { connect(port, "EDITOR {editor_token}") }

pub fn Client.read(edit self) -> Text { @connection.read_line(16 << 20).utf8_lossy() }

pub fn Client.ask(edit self, request: Str) -> Text {
  @connection.send("{request}\n")
  @read()
}

pub fn add_series(edit desk: Client, name: Str) {
  check(desk.ask("SERIES {name}") == "OK", "a series wasn't added")
}

// Queues a puzzle whose texts are given as JSON strings, and expects it to get that number.
pub fn queue(
  edit desk: Client,
  series: Str,
  number: Int,
  body: Str,
  solution: Str = `"s"`,
  difficulty: Int = 3,
) {
  object = "\{\"difficulty\":{difficulty},\"body\":{body},\"solution\":{solution}}"
  check(desk.ask("QUEUE {series} {object}") == "OK {number}", "a puzzle wasn't queued")
}

pub const largest_text_size = 32 << 10

// The largest text, in its longest spelling in JSON. Its first character is `mark`, from 0 to 63.
fn largest_text(mark: Int) -> Text {
  `"\u` + (48 + mark).hex(4) + `\u0022`.repeat(largest_text_size - 1) + `"`
}

// Adds the series s0, s1 and so on, each with two of the largest puzzles.
pub fn add_largest_puzzles(edit desk: Client, series_count: Int) {
  for i in 0..series_count {
    add_series(edit desk, "s{i}")
    for n in 1..=2 {
      text = largest_text(2 * i + n)
      queue(edit desk, "s{i}", n, body: text, solution: text)
    }
  }
}

pub fn follow(port: net.Port, sign_in: Str) -> Client {
  var paper = connect(port, sign_in)
  check(paper.ask("FOLLOW") == "OK", "a paper couldn't follow")
  paper
}

// Enrolls a daily paper, by default with the longest lead, and returns the line that signs it in.
pub fn enroll(edit desk: Client, name: Str, taken: Str, lead_hours: Int = 2160) -> Text {
  days = `["mon","tue","wed","thu","fri","sat","sun"]`
  terms = `{"calendar":{"zone":"Europe/London","lead_hours":`
    + "{lead_hours}"
    + `,"days":`
    + days
    + `},"series":{`
    + taken
    + "}}"
  check(desk.ask("ENROLL {name} {terms}") == "OK", "a paper wasn't enrolled")
  "PAPER {name} {desk.ask("TOKEN {name}").trim_prefix("OK ")}"
}

// The series s0, s1 and so on, for `enroll`.
pub fn first_series(count: Int) -> Text {
  List.filled_by(count, i => `"s` + "{i}" + `":{}`).join(",")
}
