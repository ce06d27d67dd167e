// An editor's connection, after sign-in. A change gets its reply only once it's on disk.
import codec
import cores
import json
import server/listener
import server/rules
import server/saved_state
import ./cancellations
import ./corrections
import ./desk
import ./endings
import ./memory
import ./messages
import ./names { Name }
import ./papers
import ./protocol { EditorRequest }
import ./puzzles { Number }
import ./rejection { Rejection }
import ./schedules
import ./shortages
import ./state { database }
import ./traces
import ./waiting

// A line has room for a body and a solution, even if JSON spends six bytes on each of theirs.
const max_line_size = 2 * 6 * puzzles.max_content_size + 4_096

pub fn serve(edit connection: listener.Connection) {
  // An editor never cancels with a paper's rights.
  claim before cancellations.cancel(_, _, _, by, _) { by is :editor }

  endings.run_editor_session(edit connection, it => converse(edit it))
}

fn converse(edit connection: listener.Connection) -> never {
  connection.send("OK\n")
  loop {
    connection.mark_idle()
    line = connection.read_line(max_line_size)
    reply = respond(protocol.parse_editor_request(line)) catch Rejection(reason) {
      endings.reply_or_end(reason)
    }

    connection.send("{reply}\n")
  }
}

fn respond(request: EditorRequest) -> Text {
  // Looking changes nothing.
  claim if request is :schedule(_, _, _) | :shortages(_) | :trace(_, _) {
    saved_state.Database.change never called
  }

  match request {
    :ping => "OK"
    :add_series(name) => {
      database.change(rules.no_caller(), (state, _) => desk.add_series(edit state, name))
      "OK"
    }
    :queue(series, submission) => "OK {queue(series, submission)}"
    :show(series, number) => "OK {messages.puzzle(database.state(), series, number)}"
    :correct(series, number, correction) => {
      notified = database.change(rules.no_caller(), (state, _) => {
        corrections.correct(edit state, series, number, correction)
      })

      "OK {notified}"
    }
    :enroll(paper, terms) => {
      database.change(rules.no_caller(), (state, _) => desk.enroll(edit state, paper, terms))
      "OK"
    }
    :new_token(paper) => {
      token = codec.hex(Random.bytes(16))
      hash = papers.hash_token(token)
      database.change(rules.no_caller(), (state, _) => desk.replace_token(edit state, paper, hash))
      "OK {token}"
    }
    :list_papers => "OK {json.encode(database.state().papers.all().keys())}"
    :status(paper) => "OK {messages.status(database.state(), paper, Clock.now())}"
    :cancel(paper, issue) => {
      database.change(rules.no_caller(), (state, tx) => {
        cancellations.cancel(edit state, paper, issue, :editor, tx.now)
      })

      "OK"
    }
    :schedule(paper, from, to) =>
      "OK {json.encode(schedules.schedule(database.state(), paper, from, to, Clock.now()))}"
    :shortages(days) => {
      // This takes seconds on the largest desk, so other connections are served meanwhile.
      state = database.state()
      now = Clock.now()
      cores.compute(() => "OK {json.encode(shortages.shortages(state, days, now))}")
        else fail listener.EndReason.aborted
    }
    :trace(series, number) => "OK {json.encode(traces.holders(database.state(), series, number))}"
  }
}

// Saves the puzzle, and wakes the followers that were waiting for one like it.
fn queue(series: Name, submission: desk.Submission) -> Number {
  has_room = memory.has_room_for_feeds(database.state().papers.size())
  number = database.change(rules.no_caller(), (state, tx) => {
    added = desk.queue(edit state, series, submission, tx.now)

    // This comes last, so that a repeated request still learns that it's a duplicate.
    if not has_room { fail memory.no_room_error() }
    added
  })

  waiting.announce(series, submission.entry())
  number
}
