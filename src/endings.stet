// How a connection ends. There are three ways:
//
// - **We refuse it.** `refuse` sends the line that says why, and then `close` gives the peer time
//   to read that.
// - **It's displaced** by a newer one of the same paper. Its session fails with `roster.Displaced`,
//   and `hang_up` closes it at once.
// - **The listener ends it,** because the peer has gone or is silent, or the server is full or
//   stopping. The `EndReason` passes up to the listener, which calls `send_goodbye`.
import error
import net
import tasks
import server/listener { Connection, EndReason }
import ./names { Name }
import ./rejection { Rejection }
import ./roster

const max_close_wait = 8s
const busy_line = "ERR busy\n"

// ## Running a session

// The reply to a request that was rejected, unless the rejection ends the session. After `unknown`,
// the client may be speaking another protocol, so its later lines mustn't run.
pub fn reply_or_end(reason: Rejection) -> Text {
  if reason is :unknown | :denied { fail reason }
  reason.reply()
}

pub fn run_editor_session(
  edit connection: Connection,
  session: fn(edit Connection) -> never fails EndReason | Rejection | error.Error,
) {
  refusal = run_until_refused(() => session(edit connection))
  refuse(edit connection, refusal)
}

// The paper keeps its place while it's told of a refusal, since that waits for a peer that's
// behind.
pub fn run_paper_session(
  edit connection: Connection,
  paper: Name,
  session: fn(edit Connection) -> never fails EndReason | Rejection | error.Error,
) {
  roster.hold_place(:paper(paper), place => {
    refusal = run_until_refused(() => session(edit connection))
    place.check_is_held()  // Losing it cancels a change, which then fails though nothing is down.
    refuse(edit connection, refusal)
  })
}

fn run_until_refused(session: fn() -> never fails EndReason | Rejection | error.Error) -> Refusal {
  claim never fails :too_long

  session() catch e {
    match e {
      Rejection(reason) => :rejected(reason)
      error.Error(failure) => :down(failure)
      EndReason(:too_long) => :too_long
      EndReason(reason) => fail reason
    }
  }
}

// ## Refusals

pub type Refusal =
  | rejected(Rejection)
  | too_long           // A line is over its limit.
  | down(error.Error)  // A change wasn't saved, or may not have been.

pub fn refuse(edit connection: Connection, refusal: Refusal) {
  claim never fails :too_long

  match refusal {
    :rejected(reason) => connection.send("{reason.reply()}\n")
    :too_long => connection.send("ERR too_long\n")
    :down(failure) => {
      Log.line("can't save a change: {failure}")
      connection.send("ERR down\n")
    }
  }

  connection.flush()
}

// Tells the peer to try again later.
pub fn refuse_as_busy(edit connection: Connection) {
  connection.send(busy_line)
  connection.flush()
}

// ## Closing

// Closing with input unread resets the peer, which may then lose its last lines. So this discards
// input until the peer closes too, or newer refusals need the place.
pub fn close(edit connection: Connection) {
  claim Net.close called

  Net.shutdown(connection.socket)
  roster.hold_place(:refused, _ => tasks.limit_waits(max_close_wait, () => {
    loop {
      connection.mark_idle()
      _ = connection.read_some(64 << 10)
    }
  })) catch _ {}  // However the wait ends, there's nothing more to say.

  Net.close(connection.socket)
}

// Frees the slot of a connection that has to make way, with no wait for its peer.
pub fn hang_up(edit connection: Connection) {
  claim if succeeds { Net.close called }

  connection.write_timeout = 0s
  refuse_as_busy(edit connection) catch :aborted {}  // A peer that's too far behind can't be told.
  Net.shutdown(connection.socket)
  Net.close(connection.socket)
}

pub fn send_goodbye(socket: net.Conn, reason: EndReason) {
  match reason {
    :full => _ = Net.write(socket, busy_line)
    :too_long | :draining | :idle | :stopped(_) | :closed | :aborted => {}
  }
}
