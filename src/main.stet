// syndicate --listen HOST:PORT [--data DIR]
//
// A puzzle desk's feed to its newspapers. README.md describes the protocol.
import cli
import net
import system
import tasks
import server/config
import server/listener
import server/saved_state
import ./cancellations
import ./endings
import ./feed
import ./paper_session
import ./privacy  // Nothing calls it. This makes its proofs part of the server's own.
import ./roster
import ./runs
import ./state { database }
import ./talk
import ./waiting

// A delivery is confirmed only in reply to a paper's request.
claim never uses feed.confirm except [paper_session.serve]

// Only a cancellation takes an issue back, so its claims cover every command.
claim never uses runs.Run.withdraw_from except [cancellations.cancel]

data Options is cli.Cli {
  listen: net.Address,  // where editors and papers connect
  data: cli.File?,      // the folder that holds the desk's data (data by default)
}

fn run_listener(address: net.Address, editors: config.Tokens) {
  has_listened = listener.serve(
    address.host,
    address.port,
    talk.options,
    port => Console.line("listening on {address.line_with_port(port)}"),
    connection => talk.handle_connection(edit connection, editors),
    endings.send_goodbye,
  )
  if not has_listened { tasks.quit(1) }
}

// The exit code is 2 for a bad setting, 3 if the data is in use, 4 if it's damaged, and 1 for any
// other failure.
fn main() {
  system.private_file_modes()  // The data holds puzzles that are still under embargo.
  options = cli.read<Options>("syndicate")
  editors = config.tokens_from_env("EDITOR_TOKENS")
  data: Path = options.data?.path() else "data"
  with saved_state.Store = database.open_in(data, saved_state.Options {}),
      roster.Roster = roster.Places.new(),
      waiting.Waiting = waiting.Waiters.new() {
    database.upkeep().run(() => run_listener(options.listen, editors))
  }
}
