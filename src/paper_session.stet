// A paper's connection, after sign-in. A change gets its reply only once it's on disk.
import server/listener
import ./messages
import ./names { Name }
import ./papers { TokenHash }
import ./protocol { PaperRequest }
import ./rejection { Rejection }
import ./state { database, State }

const max_line_size = 256

// Who a connection says that it is. A token can be replaced while a connection is open, so it's
// checked each time that it's used.
data Caller { name: Name, token_hash: TokenHash }

fn Caller.is_valid(self, state: State) -> Bool {
  state.papers.get(@name) is some(paper) and paper.accepts(@token_hash)
}

// Returns the name of the paper that the caller may act for.
fn Caller.paper(self, state: State) -> Name {
  if not @is_valid(state) { fail Rejection.denied }
  @name
}

pub fn serve(edit connection: listener.Connection, name: Name, token: Str) {
  caller = Caller { name, token_hash: papers.hash_token(token) }
  _ = caller.paper(database.state())
  connection.send("OK\n")
  loop {
    connection.mark_idle()
    line = connection.read_line(max_line_size)
    reply = respond(caller, protocol.parse_paper_request(line)) catch Rejection(reason) {
      if reason.ends_connection() { fail reason }
      reason.reply()
    }

    connection.send("{reply}\n")
  }
}

fn respond(caller: Caller, request: PaperRequest) -> Text {
  state = database.state()
  name = caller.paper(state)
  match request {
    :ping => "OK"
    :status => "OK {messages.status(state, name)}"
  }
}
