// These tests run the real main on a simulated network, disk and clock.
import tasks
import server/scenarios { checkpoint, power_loss, send_sigterm, start, write_bytes }

with scenarios

const editor_token = "an-editors-test-token"

// Runs `scenario` against a new server, with an editor signed in on the connection "desk".
fn with_server(scenario: fn()) {
  settings = ["--listen", "127.0.0.1:8090", "EDITOR_TOKENS=eve:{editor_token}"]
  scenarios.run(main, settings: settings, () => {
    sign_in_editor("desk")
    scenario()
  })
}

fn sign_in_editor(connection: Str) { expect send(connection, "EDITOR {editor_token}") == "OK" }

// Sends a line on the named connection, which stays open, and returns the lines that come back.
fn send(connection: Str, request: Str) -> Text {
  write_bytes(connection, "{request}\n", 10s).bytes().utf8_lossy().trim_end()
}

// Expects one last reply, after which the server closes the connection and runs no more lines.
fn expect_cut_off(connection: Str, request: Str, reply: Str) {
  last = write_bytes(connection, "{request}\nPING\n", 10s)
  expect last.bytes().utf8_lossy() == "{reply}\n"
  expect last.is_closed()
}

// ## Connections

test "nothing works before a good sign-in" {
  with_server(() => {
    expect_cut_off("stranger", "SERIES crossword", "ERR unknown")
    expect_cut_off("guesser", "EDITOR not-the-editors-token", "ERR denied")
    expect_cut_off("flooder", "EDITOR {"x".repeat(600)}", "ERR too_long")
  })
}

test "a bad argument keeps the connection, and a line that isn't a command closes it" {
  with_server(() => {
    expect send("desk", "SERIES Crossword") == "ERR bad name"
    expect send("desk", "SERIES") == "ERR bad arguments"
    expect send("desk", "SERIES crossword\r\nSERIES crossword") == "OK\nOK"
    expect_cut_off("desk", "HELLO", "ERR unknown")
  })
}

test "a shutdown doesn't wait for an idle client" {
  with_server(() => {
    since = checkpoint()
    send_sigterm()
    expect since.exit_codes() == [0]
    expect checkpoint().at - since.at < 1000
  })
}

// ## Queuing

// Queues an easy puzzle whose body is `name` and whose solution is `name` with a "!".
fn queue(connection: Str, name: Str) -> Text {
  send(
    connection,
    `QUEUE crossword {"difficulty":1,"body":"` + name + `","solution":"` + name + `!"}`,
  )
}

test "puzzles are numbered in the order that they're queued, and survive a power failure" {
  with_server(() => {
    expect queue("desk", "A") == "ERR missing series"
    expect send("desk", "SERIES crossword") == "OK"
    expect queue("desk", "A") == "OK 1"
    yule = `{"difficulty":5,"holiday":"2030-12-25","body":"é\n#","solution":"B!"}`
    expect send("desk", "QUEUE crossword {yule}") == "OK 2"

    power_loss()
    start([])
    sign_in_editor("after")
    expect send("after", "SHOW crossword 2")
      == `OK {"difficulty":5,"holiday":"2030-12-25","body":{"text":"é\n#","version":1},`
        + `"solution":{"text":"B!","version":1}}`
    expect send("after", "SHOW crossword 3") == "ERR missing puzzle"
  })
}

test "a malformed puzzle is refused with one line" {
  with_server(() => {
    expect send("desk", "SERIES crossword") == "OK"
    for object in [
      "",
      `{"difficulty":6,"body":"A","solution":"a"}`,
      `{"difficulty":1,"body":"A"}`,
      `{"difficulty":1,"body":" ","solution":"a"}`,
      `{"difficulty":1,"body":"A\u001b","solution":"a"}`,
      `{"difficulty":1,"body":"A","solution":"a","holiday":"2030-02-30"}`,
      `{"difficulty":1,"body":"A","solution":"a","holi\nday":"2030-12-25"}`,
    ] {
      reply = send("desk", "QUEUE crossword {object}")
      expect reply.starts_with("ERR bad json ") and reply.lines().size == 1
    }

    expect send("desk", "SHOW crossword 1") == "ERR missing puzzle"
  })
}

test "when two editors queue the same puzzle at once, it's queued once" {
  with_server(() => {
    sign_in_editor("other")
    expect send("desk", "SERIES crossword") == "OK"
    replies = simulate(only: [], () => tasks.map(["desk", "other"], editor => queue(editor, "A")))
    expect replies.sorted() == ["ERR duplicate crossword 1", "OK 1"]
  })
}
