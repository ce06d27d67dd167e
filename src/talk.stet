// Handles one connection: it signs the caller in, and then answers each of their lines.
import error
import net
import server/auth_throttle
import server/config
import server/listener
import ./editor_session
import ./paper_session
import ./protocol
import ./rejection { Rejection }
import ./roster

const max_sign_in_size = 512

pub const options: listener.Options = listener.Options {
  files_per_connection: 0,
  idle_timeout: 5m,
  read_timeout: 30s,
  request_read_timeout: 1m,
  shutdown_timeout: 4s,
}

pub fn handle_connection(edit connection: listener.Connection, editors: config.Tokens) {
  // The listener lets a refused peer keep its slot for as long as it goes on writing, up to several
  // seconds, and doesn't limit how many do. So no refused connection is left for it to close.
  claim if succeeds { Net.close called }
  claim never fails :too_long

  serve(edit connection, editors) catch e {
    match e {
      listener.EndReason(reason) => fail reason
      Rejection(reason) => connection.send("{reason.reply()}\n")
      roster.Displaced(_) => hang_up(edit connection)
      error.Error(failure) => {
        Log.line("can't save a change: {failure}")
        connection.send("ERR down\n")
      }
    }
  }
}

fn serve(edit connection: listener.Connection, editors: config.Tokens) {
  claim before editor_session.serve(_) {
    last auth_throttle.verify_token_text(_, _, known) returned :valid(_)
      and identical(known, editors)
  }

  connection.mark_idle()
  match protocol.parse_sign_in(connection.read_line(max_sign_in_size)) {
    :editor(token) => {
      match auth_throttle.verify_token_text(connection.socket, token, editors) {
        :valid(_) => editor_session.serve(edit connection)
        :invalid => fail Rejection.denied
        :try_later => connection.send("ERR busy\n")
      }
    }
    :paper(name, token) => paper_session.serve(edit connection, name, token)
  }
}

// Frees the connection's slot at once. The listener would wait some seconds for a peer that's still
// sending, or has output to read, and a paper could fill the server with those.
fn hang_up(edit connection: listener.Connection) {
  connection.write_timeout = 0s
  {
    connection.send("ERR busy\n")
    connection.flush()
  } catch :aborted {}  // A peer that's too far behind can't be told.

  Net.shutdown(connection.socket)
  Net.close(connection.socket)
}

pub fn send_goodbye(socket: net.Conn, reason: listener.EndReason) {
  match reason {
    :full => _ = Net.write(socket, "ERR busy\n")
    :too_long => _ = Net.write(socket, "ERR too_long\n")
    :draining | :idle | :stopped(_) | :closed | :aborted => {}
  }
}
