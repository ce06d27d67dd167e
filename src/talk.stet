// Handles one connection: it signs the caller in, and then answers each of their lines.
import net
import server/auth_throttle
import server/config
import server/listener
import ./editor_session
import ./paper_session
import ./protocol
import ./refusals
import ./rejection { Rejection }
import ./roster

const max_sign_in_size = 512

pub const options: listener.Options = listener.Options {
  files_per_connection: 0,
  idle_timeout: 5m,
  read_timeout: 30s,
  request_read_timeout: 1m,
  shutdown_timeout: 4s,
}

pub fn handle_connection(edit connection: listener.Connection, editors: config.Tokens) {
  // The listener lets a refused peer keep its slot for as long as it goes on writing, up to several
  // seconds, and doesn't limit how many do. So a connection that we refuse is never left to it.
  claim if succeeds { Net.close called }
  claim never fails :too_long

  refusals.explain(edit connection, it => serve(edit it, editors)) catch roster.Displaced(_) {
    return refusals.hang_up(edit connection)
  }

  refusals.close(edit connection)
}

fn serve(edit connection: listener.Connection, editors: config.Tokens) {
  claim before editor_session.serve(_) {
    last auth_throttle.verify_token_text(_, _, known) returned :valid(_)
      and identical(known, editors)
  }

  connection.mark_idle()

  // The listener refuses a peer that speaks HTTP with `:closed`, though it may still be writing.
  line = connection.read_line(max_sign_in_size) catch :closed { return }
  match protocol.parse_sign_in(line) {
    :editor(token) => {
      match auth_throttle.verify_token_text(connection.socket, token, editors) {
        :valid(_) => editor_session.serve(edit connection)
        :invalid => fail Rejection.denied
        :try_later => connection.send("ERR busy\n")
      }
    }
    :paper(name, token) => paper_session.serve(edit connection, name, token)
  }
}

pub fn send_goodbye(socket: net.Conn, reason: listener.EndReason) {
  match reason {
    :full => _ = Net.write(socket, "ERR busy\n")
    :too_long | :draining | :idle | :stopped(_) | :closed | :aborted => {}
  }
}
