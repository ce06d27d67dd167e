// Signing in, and starting and stopping the server. These are scenes, which run the real main on a
// simulated network, disk and clock. The rest are in scenes/, by subject, with their helpers.
import server/scenarios { checkpoint, send_sigterm }
import ./scenes/client { expect_cut_off, send }
import ./scenes/setups { with_server }

with scenarios

test "nothing works before a good sign-in" {
  with_server(() => {
    expect_cut_off("stranger", "SERIES x", "ERR unknown")
    expect_cut_off("guesser", "EDITOR not-the-editors-token", "ERR denied")
    expect_cut_off("flooder", "EDITOR {"x".repeat(600)}", "ERR too_long")
  })
}

test "a bad argument keeps the connection, and a line that isn't a command closes it" {
  with_server(() => {
    expect send("desk", "SERIES Crossword") == "ERR bad name"
    expect send("desk", "SERIES") == "ERR bad arguments"
    expect send("desk", "SERIES crossword\r\nSERIES crossword") == "OK\nOK"
    expect_cut_off("desk", "HELLO", "ERR unknown")
  })
}

test "a shutdown doesn't wait for an idle client" {
  with_server(() => {
    since = checkpoint()
    send_sigterm()
    expect since.exit_codes() == [0]
    expect checkpoint().at - since.at < 1000
  })
}
