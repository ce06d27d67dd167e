// Proves that what a paper is told doesn't depend on a text that it hasn't been sent, or on another
// paper's feed. Nothing calls this code.
import time { Date }
import ./deliveries { Delivery, DeliveryId }
import ./feed
import ./messages
import ./names { Name }
import ./puzzles { Number, Part }
import ./state { State }

// Whether two states agree on the paper's own feed, on the texts that it has been sent, and on the
// queues, which have each puzzle's difficulty and holiday. All else may differ.
spec fn look_alike(a: State, b: State, name: Name) -> Bool {
  have_same_feed(a, b, name) and have_same_queues(a, b) and have_same_sent_texts(a, b, name)
}

pub spec fn have_same_feed(a: State, b: State, name: Name) -> Bool {
  identical(a.papers.row(name), b.papers.row(name))
    and every series: Name {
      identical(a.runs.row((name, series)), b.runs.row((name, series)))
    }
    and every id: DeliveryId {
      identical(a.outbox.row((name, id)), b.outbox.row((name, id)))
    }
}

spec fn have_same_queues(a: State, b: State) -> Bool {
  every series: Name { identical(a.series.row(series), b.series.row(series)) }
}

spec fn have_same_sent_texts(a: State, b: State, name: Name) -> Bool {
  every key: (Name, Number) {
    (if a.was_sent(name, key.0, key.1, :body) {
      a.puzzles.row(key)?.body == b.puzzles.row(key)?.body
    })
      and (if a.was_sent(name, key.0, key.1, :solution) {
        a.puzzles.row(key)?.solution == b.puzzles.row(key)?.solution
      })
  }
}

// ## What a paper reads
// A refusal could give something away too, so it's compared like any other line.

fn delivery_line(state: State, name: Name, id: DeliveryId, held: Delivery, now: Moment) -> Text
    fails nothing {
  messages.delivery(state, name, id, held, now) catch refusal { refusal.reply() }
}

fn status_line(state: State, name: Name, now: Moment) -> Text fails nothing {
  messages.status(state, name, now) catch refusal { refusal.reply() }
}

pub proof fn same_delivery(
  a: State,
  b: State,
  name: Name,
  id: DeliveryId,
  held: Delivery,
  now: Moment,
) {
  require look_alike(a, b, name), a.holds_what_was_sent(), a.outbox.row((name, id)) == held

  claim if delivery_line(a, name, id, held, now) returns line
      and delivery_line(b, name, id, held, now) returns other {
    line == other
  }

  if held is :package(package) {
    prove if messages.item_views(a, package.items) returns x
        and messages.item_views(b, package.items) returns y {
      identical(x, y)
    }
  }
}

pub proof fn same_next_delivery(a: State, b: State, name: Name, last_sent: DeliveryId) {
  require have_same_feed(a, b, name)

  claim feed.next_unsent(a, name, last_sent) == feed.next_unsent(b, name, last_sent)
}

pub proof fn same_status(a: State, b: State, name: Name, now: Moment) {
  require have_same_feed(a, b, name)

  claim if status_line(a, name, now) returns reply and status_line(b, name, now) returns other {
    reply == other
  }

  same_members_sorted(
    messages.unconfirmed_ids(a, name),
    messages.unconfirmed_ids(b, name),
    (x, y) => x < y,
  )
}

pub proof fn same_due_issue(a: State, b: State, name: Name, now: Moment) {
  require have_same_feed(a, b, name), have_same_queues(a, b)

  claim if feed.due_issue(a, name, now) returns issue
      and feed.due_issue(b, name, now) returns other {
    issue == other
  }

  prove feed.has_empty_outbox(a, name) == feed.has_empty_outbox(b, name)
  prove every issue: Date {
    feed.has_content(a, name, issue) == feed.has_content(b, name, issue)
  } by {
    prove every series: Name {
      feed.due_slot(a, name, series, issue) == feed.due_slot(b, name, series, issue)
    }
  }
}
