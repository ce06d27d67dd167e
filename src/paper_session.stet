// A paper's connection, after sign-in. A change gets its reply only once it's on disk.
import server/listener
import server/rules
import server/saved_state
import ./cancellations
import ./deliveries { DeliveryId }
import ./endings
import ./feed
import ./memory
import ./messages
import ./names { Name }
import ./papers { TokenHash }
import ./protocol { PaperRequest }
import ./rejection { Rejection }
import ./state { database, State }
import ./waiting

const max_line_size = 256

// Who a connection says that it is. A token can be replaced while a connection is open, so it's
// checked each time that it's used.
data Caller { name: Name, token_hash: TokenHash }

fn Caller.is_valid(self, state: State) -> Bool {
  state.papers.get(@name) is some(paper) and paper.accepts(@token_hash)
}

// Returns the name of the paper that the caller may act for.
fn Caller.paper(self, state: State) -> Name {
  if not @is_valid(state) { fail Rejection.denied }
  @name
}

data Session {
  caller: Caller,
  is_following: Bool = false,
  last_sent: DeliveryId = 0,  // A new connection starts again from the oldest that's unconfirmed.
}

pub fn serve(edit connection: listener.Connection, name: Name, token: Str) {
  // A connection reads and changes only the feed of the paper that it signed in as, and only while
  // that paper's token is the one that it gave. privacy.stet proves the rest of those calls.
  claim before messages.status(state, paper, _) { is_signed_in(state, paper, name, token) }
  claim before feed.release(state, paper, _) { is_signed_in(state, paper, name, token) }
  claim before feed.confirm(state, paper, _) { is_signed_in(state, paper, name, token) }
  claim before cancellations.cancel(state, paper, _, _, _) {
    is_signed_in(state, paper, name, token)
  }

  claim before messages.delivery(state, paper, id, held, _) {
    is_signed_in(state, paper, name, token) and state.outbox.row((paper, id)) == held
  }

  // Only the paper's own CONFIRM counts as its confirmation.
  claim before feed.confirm(_, _, id) {
    any protocol.parse_paper_request returned request { request == :confirm(id) }
  }

  // It sends no other kind of line.
  claim before listener.Connection.send(_, line) {
    line == "OK\n"
      or line == "ERR too_long\n"
      or line == "ERR down\n"
      or any messages.delivery returned text { line == "{text}\n" }
      or any messages.status returned text { line == "OK {text}\n" }
      or any Rejection.reply returned text { line == "{text}\n" }
  }

  var session = Session { caller: Caller { name, token_hash: papers.hash_token(token) } }
  if not session.caller.is_valid(database.state()) {
    return endings.refuse(edit connection, :rejected(:denied))
  }

  endings.run_paper_session(edit connection, name, it => session.converse(edit it))
}

fn Session.converse(edit self, edit connection: listener.Connection) -> never {
  connection.send("OK\n")
  loop {
    if @is_following { @push_until_input(edit connection) }
    connection.mark_idle()
    line = connection.read_line(max_line_size)
    reply = @respond(edit connection, protocol.parse_paper_request(line)) catch Rejection(reason) {
      endings.reply_or_end(reason)
    }

    connection.send("{reply}\n")
  }
}

spec fn is_signed_in(state: State, paper: Name, name: Name, token: Str) -> Bool {
  paper == name and state.papers.row(name)?.token_hash == papers.hash_token(token)
}

fn Session.respond(edit self, edit connection: listener.Connection, request: PaperRequest) -> Text {
  // **PING.** A follower gets its reply only once nothing is due or unsent, by a clock that was
  // read after the PING was.
  claim if succeeds and request is :ping and old @is_following {
    last Session.release_if_due(_, now) returned false and Clock.now returned now
  }

  claim if succeeds and request is :ping and old @is_following {
    last feed.next_unsent(_, paper, sent) returned none
      and paper == @caller.name
      and sent == @last_sent
  }

  caller = @caller
  latest = database.state()
  name = caller.paper(latest)
  match request {
    :ping => if @is_following { @catch_up(edit connection) }
    :status => return "OK {messages.status(latest, name, Clock.now())}"
    :follow => @is_following = true
    :confirm(id) => database.change(rules.no_caller(), (state, _) => {
      feed.confirm(edit state, caller.paper(state), id)
    })
    :cancel(issue) => database.change(rules.no_caller(), (state, tx) => {
      cancellations.cancel(edit state, caller.paper(state), issue, :paper, tx.now)
    })
  }

  "OK"
}

// ## Following

// Sends all that's due now. What `push_until_input` last saw may be old by the time that a request
// has been read, since a release time can pass before a busy server gets to its timer.
fn Session.catch_up(edit self, edit connection: listener.Connection) {
  loop {
    @send_outbox(edit connection)
    if not @release_if_due(Clock.now()) { return }
  }
}

// Sends each delivery as it comes due, until there's a request to read.
fn Session.push_until_input(edit self, edit connection: listener.Connection) {
  name = @caller.name
  loop {
    @send_outbox(edit connection)
    was_caught_up = feed.is_caught_up(database.state(), name)
    news = database.watch(state => @has_news(state, was_caught_up))
    now = Clock.now()
    if @release_if_due(now) { continue }

    // Nothing has waited since that check, so no puzzle can have been queued unseen.
    paper = database.state().paper_named(name)
    issues = if was_caught_up { paper.open_issues(now) } else { [] }
    puzzle = waiting.for_puzzle(paper, issues, news.key)

    // Release times fall on whole minutes. Waking for each also catches a clock that has been set.
    next_minute = now.round_down(1m) + 1m
    connection.mark_idle()
    woken_by =
      connection.wait_for_input_or(news.key, next_minute - Clock.now(), () => is_due(news, puzzle))
    if woken_by is :input and not is_due(news, puzzle) { return }
  }
}

fn is_due(news: saved_state.Watch, puzzle: waiting.Wait?) -> Bool {
  news.is_due() or (puzzle is some(wait) and wait.is_over())
}

// A watch on this is due at any change to the paper's own row or outbox. It mustn't read a series,
// or each puzzle that's queued there would wake all of its followers.
fn Session.has_news(self, state: State, was_caught_up: Bool) -> Bool {
  not @caller.is_valid(state)
    or feed.next_unsent(state, @caller.name, @last_sent) is not none
    or feed.is_caught_up(state, @caller.name) != was_caught_up
}

// Returns whether a package was due. It's saved before it's sent, so the desk never forgets what a
// paper may have seen.
fn Session.release_if_due(self, now: Moment) -> Bool {
  claim if succeeds and not result { feed.due_issue(_, @caller.name, now) returned none }

  if feed.due_issue(database.state(), @caller.name, now) is none { return false }
  database.change(rules.no_caller(), (state, tx) => {
    feed.release(edit state, @caller.paper(state), tx.now)
  })

  true
}

// A send may wait, so each delivery is read from the latest state.
fn Session.send_outbox(edit self, edit connection: listener.Connection) {
  loop {
    state = database.state()
    name = @caller.paper(state)
    (id, delivery) = feed.next_unsent(state, name, @last_sent) else return
    connection.reserve_memory(memory.to_send(delivery))
    connection.send("{messages.delivery(state, name, id, delivery, Clock.now())}\n")
    @last_sent = id
  }
}
