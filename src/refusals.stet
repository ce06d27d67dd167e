// Ends a connection that the server has refused, so that it can't keep others out.
import error
import tasks
import server/listener { Connection, EndReason }
import ./rejection { Rejection }
import ./roster

const max_close_wait = 8s

// Runs a session, and if that's refused, sends the line that says why. That waits for a peer that's
// behind, so a paper's session calls this while it still has its place.
pub fn explain(
  edit connection: Connection,
  session: fn(edit Connection) fails EndReason | Rejection | error.Error | roster.Displaced,
) {
  claim never fails :too_long

  session(edit connection) catch e {
    // Losing its place cancels a session, and a change then fails though nothing is down.
    if tasks.cancel_reason() is some(:by_sibling) { fail roster.Displaced {} }
    match e {
      EndReason(:too_long) => connection.send("ERR too_long\n")
      EndReason(reason) => fail reason
      roster.Displaced(displaced) => fail displaced
      Rejection(reason) => connection.send("{reason.reply()}\n")
      error.Error(failure) => {
        Log.line("can't save a change: {failure}")
        connection.send("ERR down\n")
      }
    }
  }

  connection.flush()
}

// Closing with input unread resets the peer, which may then lose its last lines. So this discards
// input until the peer closes too, or newer refusals need the place.
pub fn close(edit connection: Connection) {
  claim Net.close called

  Net.shutdown(connection.socket)
  roster.hold_place(:refused, () => tasks.limit_waits(max_close_wait, () => {
    loop {
      connection.mark_idle()
      _ = connection.read_some(64 << 10)
    }
  })) catch _ {}  // However the wait ends, there's nothing more to say.

  Net.close(connection.socket)
}

// Frees the slot of a connection that has to make way, with no wait for its peer.
pub fn hang_up(edit connection: Connection) {
  claim if succeeds { Net.close called }

  connection.write_timeout = 0s
  {
    connection.send("ERR busy\n")
    connection.flush()
  } catch :aborted {}  // A peer that's too far behind can't be told.

  Net.shutdown(connection.socket)
  Net.close(connection.socket)
}
