// These tests run the real main on a simulated network, disk and clock.
import tasks
import server/scenarios { checkpoint, power_loss, send_sigterm, start, write_bytes }

with scenarios

const editor_token = "an-editors-test-token"

// Runs `scenario` against a new server, with an editor signed in on the connection "desk".
fn with_server(scenario: fn()) {
  settings = ["--listen", "127.0.0.1:8090", "EDITOR_TOKENS=eve:{editor_token}"]
  scenarios.run(main, settings: settings, () => {
    sign_in_editor("desk")
    scenario()
  })
}

fn sign_in_editor(connection: Str) { expect send(connection, "EDITOR {editor_token}") == "OK" }

// Sends a line on the named connection, which stays open, and returns the lines that come back.
fn send(connection: Str, request: Str) -> Text {
  write_bytes(connection, "{request}\n", 10s).bytes().utf8_lossy().trim_end()
}

// Expects one last reply, after which the server closes the connection and runs no more lines.
fn expect_cut_off(connection: Str, request: Str, reply: Str) {
  last = write_bytes(connection, "{request}\nPING\n", 10s)
  expect last.bytes().utf8_lossy() == "{reply}\n"
  expect last.is_closed()
}

// ## Connections

test "nothing works before a good sign-in" {
  with_server(() => {
    expect_cut_off("stranger", "SERIES crossword", "ERR unknown")
    expect_cut_off("guesser", "EDITOR not-the-editors-token", "ERR denied")
    expect_cut_off("flooder", "EDITOR {"x".repeat(600)}", "ERR too_long")
  })
}

test "a bad argument keeps the connection, and a line that isn't a command closes it" {
  with_server(() => {
    expect send("desk", "SERIES Crossword") == "ERR bad name"
    expect send("desk", "SERIES") == "ERR bad arguments"
    expect send("desk", "SERIES crossword\r\nSERIES crossword") == "OK\nOK"
    expect_cut_off("desk", "HELLO", "ERR unknown")
  })
}

test "a shutdown doesn't wait for an idle client" {
  with_server(() => {
    since = checkpoint()
    send_sigterm()
    expect since.exit_codes() == [0]
    expect checkpoint().at - since.at < 1000
  })
}

// ## Queuing

// Queues an easy puzzle whose body is `name` and whose solution is `name` with a "!".
fn queue(connection: Str, name: Str) -> Text {
  send(
    connection,
    `QUEUE crossword {"difficulty":1,"body":"` + name + `","solution":"` + name + `!"}`,
  )
}

test "puzzles are numbered in the order that they're queued, and survive a power failure" {
  with_server(() => {
    expect queue("desk", "A") == "ERR missing series"
    expect send("desk", "SERIES crossword") == "OK"
    expect queue("desk", "A") == "OK 1"
    yule = `{"difficulty":5,"holiday":"2030-12-25","body":"é\n#","solution":"B!"}`
    expect send("desk", "QUEUE crossword {yule}") == "OK 2"

    power_loss()
    start([])
    sign_in_editor("after")
    expect send("after", "SHOW crossword 2")
      == `OK {"difficulty":5,"holiday":"2030-12-25","body":{"text":"é\n#","version":1},`
        + `"solution":{"text":"B!","version":1}}`
    expect send("after", "SHOW crossword 3") == "ERR missing puzzle"
  })
}

test "a malformed puzzle is refused with one line" {
  with_server(() => {
    expect send("desk", "SERIES crossword") == "OK"
    for object in [
      "",
      `{"difficulty":6,"body":"A","solution":"a"}`,
      `{"difficulty":1,"body":"A"}`,
      `{"difficulty":1,"body":" ","solution":"a"}`,
      `{"difficulty":1,"body":"A\u001b","solution":"a"}`,
      `{"difficulty":1,"body":"A","solution":"a","holiday":"2030-02-30"}`,
      `{"difficulty":1,"body":"A","solution":"a","holi\nday":"2030-12-25"}`,
    ] {
      reply = send("desk", "QUEUE crossword {object}")
      expect reply.starts_with("ERR bad json ") and reply.lines().size == 1
    }

    expect send("desk", "SHOW crossword 1") == "ERR missing puzzle"
  })
}

test "when two editors queue the same puzzle at once, it's queued once" {
  with_server(() => {
    sign_in_editor("other")
    expect send("desk", "SERIES crossword") == "OK"
    replies = simulate(only: [], () => tasks.map(["desk", "other"], editor => queue(editor, "A")))
    expect replies.sorted() == ["ERR duplicate crossword 1", "OK 1"]
  })
}

// ## Papers

const every_day = `["mon","tue","wed","thu","fri","sat","sun"]`

fn terms(lead_hours: Int, days: Str = every_day) -> Text {
  `{"calendar":{"zone":"UTC","days":`
    + days
    + `,"lead_hours":`
    + "{lead_hours}"
    + `},"series":{"crossword":{"easiest":1,"hardest":5}}}`
}

// Enrolls a daily paper, signs it in on a connection with its own name, and returns its token.
fn enroll(paper: Str, lead_hours: Int) -> Text {
  expect send("desk", "SERIES crossword") == "OK"
  expect send("desk", "ENROLL {paper} {terms(lead_hours)}") == "OK"
  token: Text = send("desk", "TOKEN {paper}").trim_prefix("OK ")
  expect send(paper, "PAPER {paper} {token}") == "OK"
  token
}

test "a paper signs in with its own token alone, and can't act as an editor" {
  with_server(() => {
    token = enroll("times", 24)
    _ = enroll("post", 24)
    expect send("desk", "ENROLL globe {terms(24)}") == "OK"
    expect send("desk", "PAPERS") == `OK ["globe","post","times"]`
    expect_cut_off("a", "PAPER post {token}", "ERR denied")
    expect_cut_off("b", "PAPER globe {token}", "ERR denied")
    expect_cut_off("c", "PAPER nobody {token}", "ERR denied")
    expect_cut_off("d", "EDITOR {token}", "ERR denied")
    expect send("times", "STATUS post") == "ERR bad arguments"
    expect_cut_off("times", "SHOW crossword 1", "ERR unknown")
  })
}

test "new terms keep a paper signed in, and a new token cuts it off" {
  with_server(() => {
    _ = enroll("times", 24)
    expect send("desk", "ENROLL times {terms(48, `["sun"]`)}") == "OK"
    expect send("times", "STATUS").contains(terms(48, `["sun"]`))
    expect send("desk", "TOKEN times").starts_with("OK ")
    expect_cut_off("times", "STATUS", "ERR denied")
  })
}

test "terms that can't be met are refused" {
  with_server(() => {
    expect send("desk", "ENROLL times {terms(24)}") == "ERR missing series"
    expect send("desk", "SERIES crossword") == "OK"
    for object in [
      terms(0),
      terms(2161),
      terms(24, "[]"),
      terms(24).replace("UTC", "Mars/Olympus"),
      terms(24).replace(`"easiest":1,"hardest":5`, `"easiest":3,"hardest":2`),
    ] {
      expect send("desk", "ENROLL times {object}").starts_with("ERR bad json ")
    }

    expect send("desk", "TOKEN times") == "ERR missing paper"
  })
}
