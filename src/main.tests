// These tests run the real main on a simulated network, disk and clock.
import server/scenarios { checkpoint, send_sigterm, write_bytes }

with scenarios

const editor_token = "an-editors-test-token"

// Runs `scenario` against a new server, with an editor signed in on the connection "desk".
fn with_server(scenario: fn()) {
  settings = ["--listen", "127.0.0.1:8090", "EDITOR_TOKENS=eve:{editor_token}"]
  scenarios.run(main, settings: settings, () => {
    sign_in_editor("desk")
    scenario()
  })
}

fn sign_in_editor(connection: Str) { expect send(connection, "EDITOR {editor_token}") == "OK" }

// Sends a line on the named connection, which stays open, and returns the lines that come back.
fn send(connection: Str, request: Str) -> Text {
  write_bytes(connection, "{request}\n", 10s).bytes().utf8_lossy().trim_end()
}

// Expects one last reply, after which the server closes the connection and runs no more lines.
fn expect_cut_off(connection: Str, request: Str, reply: Str) {
  last = write_bytes(connection, "{request}\nPING\n", 10s)
  expect last.bytes().utf8_lossy() == "{reply}\n"
  expect last.is_closed()
}

// ## Connections

test "nothing works before a good sign-in" {
  with_server(() => {
    expect_cut_off("stranger", "SERIES crossword", "ERR unknown")
    expect_cut_off("guesser", "EDITOR not-the-editors-token", "ERR denied")
    expect_cut_off("flooder", "EDITOR {"x".repeat(600)}", "ERR too_long")
  })
}

test "a bad argument keeps the connection, and a line that isn't a command closes it" {
  with_server(() => {
    expect send("desk", "SERIES Crossword") == "ERR bad name"
    expect send("desk", "SERIES") == "ERR bad arguments"
    expect send("desk", "SERIES crossword\r\nSERIES crossword") == "OK\nOK"
    expect_cut_off("desk", "HELLO", "ERR unknown")
  })
}

test "a shutdown doesn't wait for an idle client" {
  with_server(() => {
    since = checkpoint()
    send_sigterm()
    expect since.exit_codes() == [0]
    expect checkpoint().at - since.at < 1000
  })
}
