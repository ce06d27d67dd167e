// An editor's connection, after sign-in. A change gets its reply only once it's on disk.
import server/listener
import server/rules
import ./desk
import ./protocol { EditorRequest }
import ./rejection { Rejection }
import ./state { database }

const max_line_size = 512

pub fn serve(edit connection: listener.Connection) {
  connection.send("OK\n")
  loop {
    connection.mark_idle()
    line = connection.read_line(max_line_size)
    reply = respond(protocol.parse_editor_request(line)) catch Rejection(reason) {
      if reason.ends_connection() { fail reason }
      reason.reply()
    }

    connection.send("{reply}\n")
  }
}

fn respond(request: EditorRequest) -> Text {
  match request {
    :ping => "OK"
    :add_series(name) => {
      database.change(rules.no_caller(), (state, _) => desk.add_series(edit state, name))
      "OK"
    }
  }
}
