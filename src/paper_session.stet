// A paper's connection, after sign-in. A change gets its reply only once it's on disk.
import tasks
import server/listener
import server/rules
import server/saved_state
import ./cancellations
import ./deliveries { DeliveryId }
import ./endings
import ./feed
import ./memory
import ./messages
import ./names { Name }
import ./papers { TokenHash }
import ./protocol { PaperRequest }
import ./rejection { Rejection }
import ./state { database, State }
import ./waiting

const max_line_size = 256

// Who a connection says that it is. A token can be replaced while a connection is open, so it's
// checked each time that it's used.
data Caller { name: Name, token_hash: TokenHash }

fn Caller.is_valid(self, state: State) -> Bool {
  state.papers.get(@name) is some(paper) and paper.accepts(@token_hash)
}

// Returns the name of the paper that the caller may act for.
fn Caller.paper(self, state: State) -> Name {
  if not @is_valid(state) { fail Rejection.denied }
  @name
}

data Session {
  caller: Caller,
  is_following: Bool = false,
  last_sent: DeliveryId = 0,  // A new connection starts again from the oldest that's unconfirmed.
}

pub fn serve(edit connection: listener.Connection, name: Name, token: Str) {
  // A connection reads and changes only the feed of the paper that it signed in as, and only while
  // that paper's token is the one that it gave. privacy.stet proves the rest of those calls.
  claim before messages.status(state, paper, _) { is_signed_in(state, paper, name, token) }
  claim before feed.release(state, paper, _) { is_signed_in(state, paper, name, token) }
  claim before feed.confirm(state, paper, _) { is_signed_in(state, paper, name, token) }
  claim before cancellations.cancel(state, paper, _, _, _) {
    is_signed_in(state, paper, name, token)
  }

  claim before messages.delivery(state, paper, id, held, _) {
    is_signed_in(state, paper, name, token) and state.outbox.row((paper, id)) == held
  }

  // Only the paper's own CONFIRM counts as its confirmation.
  claim before feed.confirm(_, _, id) {
    any protocol.parse_paper_request returned request { request == :confirm(id) }
  }

  // It sends no other kind of line.
  claim before listener.Connection.send(_, line) {
    line == "OK\n"
      or line == "ERR too_long\n"
      or line == "ERR down\n"
      or any messages.delivery returned text { line == "{text}\n" }
      or any messages.status returned text { line == "OK {text}\n" }
      or any Rejection.reply returned text { line == "{text}\n" }
  }

  var session = Session { caller: Caller { name, token_hash: papers.hash_token(token) } }
  if not session.caller.is_valid(database.state()) {
    return endings.refuse(edit connection, :rejected(:denied))
  }

  endings.run_paper_session(edit connection, name, it => session.converse(edit it))
}

fn Session.converse(edit self, edit connection: listener.Connection) -> never {
  connection.send("OK\n")
  loop {
    if @is_following { @push_until_input(edit connection) }
    connection.mark_idle()
    line = connection.read_line(max_line_size)
    reply = @respond(edit connection, protocol.parse_paper_request(line)) catch Rejection(reason) {
      endings.reply_or_end(reason)
    }

    connection.send("{reply}\n")
  }
}

spec fn is_signed_in(state: State, paper: Name, name: Name, token: Str) -> Bool {
  paper == name and state.papers.row(name)?.token_hash == papers.hash_token(token)
}

fn Session.respond(edit self, edit connection: listener.Connection, request: PaperRequest) -> Text {
  // **PING.** A follower gets its reply only once nothing is due or unsent, by a clock that was
  // read after the PING was.
  claim if succeeds and request is :ping and old @is_following {
    last Session.release_if_due(_, now) returned false and Clock.now returned now
  }

  claim if succeeds and request is :ping and old @is_following {
    last feed.next_unsent(_, paper, sent) returned none
      and paper == @caller.name
      and sent == @last_sent
  }

  caller = @caller
  latest = database.state()
  name = caller.paper(latest)
  match request {
    // A release time can pass before a busy server gets to its timer, so a PING looks again.
    :ping => if @is_following { _ = @send_all_due(edit connection) }
    :status => return "OK {messages.status(latest, name, Clock.now())}"
    :follow => @is_following = true
    :confirm(id) => database.change(rules.no_caller(), (state, _) => {
      feed.confirm(edit state, caller.paper(state), id)
    })
    :cancel(issue) => database.change(rules.no_caller(), (state, tx) => {
      cancellations.cancel(edit state, caller.paper(state), issue, :paper, tx.now)
    })
  }

  "OK"
}

// ## Following

// Sends each delivery as it comes due, until there's a request to read.
fn Session.push_until_input(edit self, edit connection: listener.Connection) {
  loop {
    // Other tasks may run while a watch is made, so it comes before the look at the feed. Nothing
    // waits between that look and `wait_for_puzzle`, so no change or puzzle can go unseen.
    feed_change = @watch_feed()
    looked_at = @send_all_due(edit connection)
    puzzle = @wait_for_puzzle(looked_at, feed_change.key)

    // Release times fall on whole minutes. Waking for each also catches a clock that has been set.
    timeout = looked_at.round_down(1m) + 1m - Clock.now()
    connection.mark_idle()
    woken_by =
      connection.wait_for_input_or(feed_change.key, timeout, () => is_woken(feed_change, puzzle))
    if woken_by is :input and not is_woken(feed_change, puzzle) { return }
  }
}

fn is_woken(feed_change: saved_state.Watch, puzzle: waiting.Wait?) -> Bool {
  feed_change.is_due() or (puzzle is some(wait) and wait.is_over())
}

// A watch goes off at any change to what its test reads, which here is the paper's own row and its
// outbox. It mustn't read a series, or each puzzle that's queued there would wake all its
// followers.
fn Session.watch_feed(self) -> saved_state.Watch {
  had_confirmed_all = feed.has_confirmed_all(database.state(), @caller.name)
  database.watch(state => {
    not @caller.is_valid(state) or feed.has_confirmed_all(state, @caller.name) != had_confirmed_all
  })
}

// Has `key` woken when a puzzle is queued for one of the paper's open issues. A paper that has
// something to confirm can't get a package whatever is queued, so it waits only for its feed.
fn Session.wait_for_puzzle(self, now: Moment, key: tasks.Notify) -> waiting.Wait? {
  state = database.state()
  if not feed.has_confirmed_all(state, @caller.name) { return none }
  paper = state.paper_named(@caller.name)
  issues = paper.open_issues(now)
  waiting.for_puzzle(paper, issues, key)
}

// Sends all that's held or due, and returns the time at which it found nothing more.
fn Session.send_all_due(edit self, edit connection: listener.Connection) -> Moment {
  loop {
    @send_outbox(edit connection)
    now = Clock.now()
    if not @release_if_due(now) { return now }
  }
}

// Returns whether a package was due. It's saved before it's sent, so the desk never forgets what a
// paper may have seen.
fn Session.release_if_due(self, now: Moment) -> Bool {
  claim if succeeds and not result { feed.due_issue(_, @caller.name, now) returned none }

  if feed.due_issue(database.state(), @caller.name, now) is none { return false }
  database.change(rules.no_caller(), (state, tx) => {
    feed.release(edit state, @caller.paper(state), tx.now)
  })

  true
}

// A send may wait, so each delivery is read from the latest state.
fn Session.send_outbox(edit self, edit connection: listener.Connection) {
  loop {
    state = database.state()
    name = @caller.paper(state)
    (id, delivery) = feed.next_unsent(state, name, @last_sent) else return
    connection.reserve_memory(memory.to_send(delivery))
    connection.send("{messages.delivery(state, name, id, delivery, Clock.now())}\n")
    @last_sent = id
  }
}
