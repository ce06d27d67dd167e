// Handles one connection: it signs the caller in, and hands over to their kind of session.
// endings.stet says how that ends.
import server/auth_throttle
import server/config
import server/listener { Connection, EndReason }
import ./editor_session
import ./endings
import ./paper_session
import ./protocol
import ./rejection { Rejection }
import ./roster

const max_sign_in_size = 512

pub const options: listener.Options = listener.Options {
  files_per_connection: 0,
  idle_timeout: 5m,
  read_timeout: 30s,
  request_read_timeout: 1m,
  shutdown_timeout: 4s,
}

pub fn handle_connection(edit connection: Connection, editors: config.Tokens) {
  // The listener lets a refused peer keep its slot for as long as it goes on writing, up to several
  // seconds, and doesn't limit how many do. So a connection that we refuse is never left to it.
  claim if succeeds { Net.close called }
  claim never fails :too_long

  serve(edit connection, editors) catch roster.Displaced(_) {
    return endings.hang_up(edit connection)
  }

  endings.close(edit connection)
}

// Returns once the caller has been refused, at sign-in or later.
fn serve(edit connection: Connection, editors: config.Tokens) {
  claim before editor_session.serve(_) {
    last auth_throttle.verify_token_text(_, _, known) returned :valid(_)
      and identical(known, editors)
  }

  connection.mark_idle()
  sign_in = protocol.parse_sign_in(connection.read_line(max_sign_in_size)) catch e {
    return match e {
      Rejection(reason) => endings.refuse(edit connection, :rejected(reason))
      EndReason(:too_long) => endings.refuse(edit connection, :too_long)
      EndReason(:closed) => {}  // That may be a peer that speaks HTTP, and is still writing.
      EndReason(reason) => fail reason
    }
  }

  match sign_in {
    :editor(token) => match auth_throttle.verify_token_text(connection.socket, token, editors) {
      :valid(_) => editor_session.serve(edit connection)
      :invalid => endings.refuse(edit connection, :rejected(:denied))
      :try_later => endings.refuse_as_busy(edit connection)
    }
    :paper(name, token) => paper_session.serve(edit connection, name, token)
  }
}
