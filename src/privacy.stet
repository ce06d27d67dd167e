// Proves that what a paper is told doesn't depend on a text that it hasn't been sent, or on another
// paper's feed. Nothing calls this code.
import time { Date }
import ./cancellations { Requester }
import ./corrections { Correction }
import ./deliveries { Delivery, DeliveryId }
import ./desk
import ./feed
import ./messages
import ./names { Name }
import ./papers { Terms, TokenHash }
import ./puzzles { Note, Number, Part }
import ./rejection { Rejection }
import ./runs
import ./state { State }

// Whether two states agree on the paper's own feed, on the texts that it has been sent, and on the
// queues, which have each puzzle's difficulty, holiday and early days. All else may differ.
spec fn look_alike(a: State, b: State, name: Name) -> Bool {
  have_same_feed(a, b, name) and have_same_queues(a, b) and have_same_sent_texts(a, b, name)
}

pub spec fn have_same_feed(a: State, b: State, name: Name) -> Bool {
  identical(a.papers.row(name), b.papers.row(name))
    and every series: Name {
      identical(a.runs.row((name, series)), b.runs.row((name, series)))
    }
    and every id: DeliveryId {
      identical(a.outbox.row((name, id)), b.outbox.row((name, id)))
    }
}

spec fn have_same_queues(a: State, b: State) -> Bool {
  every series: Name { identical(a.series.row(series), b.series.row(series)) }
}

spec fn have_same_sent_texts(a: State, b: State, name: Name) -> Bool {
  every key: (Name, Number) {
    (if a.was_sent(name, key.0, key.1, :body) {
      a.puzzles.row(key)?.body == b.puzzles.row(key)?.body
    })
      and (if a.was_sent(name, key.0, key.1, :solution) {
        a.puzzles.row(key)?.solution == b.puzzles.row(key)?.solution
      })
  }
}

// ## What a paper reads
// A refusal could give something away too, so it's compared like any other line.

fn delivery_line(state: State, name: Name, id: DeliveryId, held: Delivery, now: Moment) -> Text
    fails nothing {
  messages.delivery(state, name, id, held, now) catch refusal { refusal.reply() }
}

fn status_line(state: State, name: Name, now: Moment) -> Text fails nothing {
  messages.status(state, name, now) catch refusal { refusal.reply() }
}

pub proof fn same_delivery(
  a: State,
  b: State,
  name: Name,
  id: DeliveryId,
  held: Delivery,
  now: Moment,
) {
  require look_alike(a, b, name), a.holds_what_was_sent(), a.outbox.row((name, id)) == held

  claim if delivery_line(a, name, id, held, now) returns line
      and delivery_line(b, name, id, held, now) returns other {
    line == other
  }

  if held is :package(package) {
    prove if messages.item_views(a, package.items) returns x
        and messages.item_views(b, package.items) returns y {
      identical(x, y)
    }
  }
}

pub proof fn same_next_delivery(a: State, b: State, name: Name, last_sent: DeliveryId) {
  require have_same_feed(a, b, name)

  claim feed.next_unsent(a, name, last_sent) == feed.next_unsent(b, name, last_sent)
}

pub proof fn same_status(a: State, b: State, name: Name, now: Moment) {
  require have_same_feed(a, b, name)

  claim if status_line(a, name, now) returns reply and status_line(b, name, now) returns other {
    reply == other
  }

  same_members_sorted(
    messages.unconfirmed_ids(a, name),
    messages.unconfirmed_ids(b, name),
    (x, y) => x < y,
  )
}

pub proof fn same_due_issue(a: State, b: State, name: Name, now: Moment) {
  require have_same_feed(a, b, name), have_same_queues(a, b)

  claim if feed.due_issue(a, name, now) returns issue
      and feed.due_issue(b, name, now) returns other {
    issue == other
  }

  prove every issue: Date {
    feed.has_content(a, name, issue) == feed.has_content(b, name, issue)
  }
}

// ## What a paper's commands do
// Each gets the same reply in two states that look alike, and leaves the same feed in both. So no
// later reply can tell them apart either, except by the texts that a new package carries.

fn refusal(command: fn() fails Rejection) -> Rejection? fails nothing {
  command() catch reason { return reason }
  none
}

pub fn same_confirmation(
  edit a: State,
  edit b: State,
  name: Name,
  id: DeliveryId,
) -> ProofOnly<Bool> fails nothing {
  proved require have_same_feed(a, b, name)
  claim result

  in_a = refusal(() => feed.confirm(edit a, name, id))
  in_b = refusal(() => feed.confirm(edit b, name, id))
  proof_only(in_a == in_b and have_same_feed(a, b, name))
}

pub fn same_release(edit a: State, edit b: State, name: Name, now: Moment) -> ProofOnly<Bool>
    fails nothing {
  proved require have_same_feed(a, b, name), have_same_queues(a, b)
  claim result

  proof same_due_issue(a, b, name, now)
  spec was_a = a
  prove every series: Name {
    every issue: Date {
      feed.due_slot(a, name, series, issue) == feed.due_slot(b, name, series, issue)
    }
  }

  in_a = refusal(() => feed.release(edit a, name, now))
  in_b = refusal(() => feed.release(edit b, name, now))
  prove in_a == in_b
  prove identical(a.papers.row(name), b.papers.row(name))
  prove every series: Name {
    identical(a.runs.row((name, series)), b.runs.row((name, series)))
  }

  prove every id: DeliveryId {
    identical(a.outbox.row((name, id)), b.outbox.row((name, id)))
  } by {
    if was_a.outbox.row((name, id)) is none
        and a.outbox.row((name, id)) is some(:package(x))
        and b.outbox.row((name, id)) is some(:package(y)) {
      prove every item in x.items { y.items.has(item) }
      prove every item in y.items { x.items.has(item) }
      same_members_sorted(x.items, y.items, (p, q) => p.series < q.series)
    }
  }

  proof_only(in_a == in_b and have_same_feed(a, b, name))
}

pub fn same_cancellation(
  edit a: State,
  edit b: State,
  name: Name,
  issue: Date,
  by: Requester,
  now: Moment,
) -> ProofOnly<Bool> fails nothing {
  proved require have_same_feed(a, b, name)
  claim result

  proof same_members_sorted(
    cancellations.sent_issues_from(a, name, issue),
    cancellations.sent_issues_from(b, name, issue),
    (x, y) => x < y,
  )
  prove cancellations.sent_issue_before(a, name, issue)
    == cancellations.sent_issue_before(b, name, issue)
  prove a.held_issues(name).has(issue) == b.held_issues(name).has(issue)
  spec was = a
  in_a = refusal(() => cancellations.cancel(edit a, name, issue, by, now))
  in_b = refusal(() => cancellations.cancel(edit b, name, issue, by, now))
  prove in_a == in_b
  prove identical(a.papers.row(name), b.papers.row(name))
  prove every series: Name {
    identical(a.runs.row((name, series)), b.runs.row((name, series)))
  } by {
    earlier = was.run(name, series)
    if a.run(name, series).is_withdrawn_from(earlier, issue)
        and b.run(name, series).is_withdrawn_from(earlier, issue) {
      runs.withdrawal_has_one_result(earlier, issue, a.run(name, series), b.run(name, series))
    }
  }

  prove every id: DeliveryId {
    identical(a.outbox.row((name, id)), b.outbox.row((name, id)))
  }

  proof_only(in_a == in_b and have_same_feed(a, b, name))
}

// ## What others do

pub type Command =
  | release
  | confirm(DeliveryId)
  | cancel(Date, Requester)
  | enroll(Terms)
  | new_token(TokenHash)

// What's done for one paper leaves every other paper's feed as it was, and all of the puzzles.
pub fn changes_one_feed(
  edit state: State,
  name: Name,
  command: Command,
  now: Moment,
  other: Name,
) -> ProofOnly<Bool> fails nothing {
  claim result

  spec before = state
  _ = refusal(() => match command {
    :release => feed.release(edit state, name, now)
    :confirm(id) => feed.confirm(edit state, name, id)
    :cancel(issue, by) => cancellations.cancel(edit state, name, issue, by, now)
    :enroll(terms) => desk.enroll(edit state, name, terms)
    :new_token(hash) => desk.replace_token(edit state, name, hash)
  })

  proof_only(
    identical(state.series, before.series)
      and identical(state.puzzles, before.puzzles)
      and (other == name or have_same_feed(before, state, other))
  )
}

// A paper can't tell whether a text that it wasn't sent has been corrected, or to what, even by a
// correction that also changes a text that it was sent. Nor can it read the note of a correction
// that gives a solution, unless it has that solution, whatever the texts were before.
pub fn same_correction(
  edit a: State,
  edit b: State,
  name: Name,
  series: Name,
  number: Number,
  in_a: Correction,
  in_b: Correction,
) -> ProofOnly<Bool> {
  proved require look_alike(a, b, name)
  proved require if a.was_sent(name, series, number, :body) {
    in_a.body == in_b.body and note_without_solution(in_a) == note_without_solution(in_b)
  }

  proved require if a.was_sent(name, series, number, :solution) {
    in_a.solution == in_b.solution and in_a.note == in_b.note
  }

  claim if succeeds { result }

  _ = corrections.correct(edit a, series, number, in_a)
  _ = corrections.correct(edit b, series, number, in_b)
  proof_only(look_alike(a, b, name))
}

spec fn note_without_solution(given: Correction) -> Note? {
  if given.solution is none { given.note } else { none }
}
