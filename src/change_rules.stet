// The rules that every change to the stored data has to follow, whichever command makes it.
part of state

pub State is saved_state.Stored {
  // This runs after every change, and nothing is saved if a rule is broken. Each is also proved of
  // every command, so one that could break it can't be released.
  fn rules(before: State, after: State, edit tx: saved_state.Tx) {
    kept_embargo = tx.keeps_rule(
      "no package is made before its release time",
      packages_are_released(before, after, tx.now),
    )
    proved require kept_embargo

    kept_recorded = tx.keeps_rule(
      "a package carries the slots that are added with it",
      packages_are_recorded(before, after),
    )
    proved require kept_recorded

    kept_announced =
      tx.keeps_rule("a run changes only as its paper is told", runs_are_announced(before, after))
    proved require kept_announced

    kept_void = tx.keeps_rule(
      "a withdrawal takes back all from a canceled issue on",
      withdrawals_are_complete(before, after),
    )
    proved require kept_void

    kept_held = tx.keeps_rule(
      "a delivery is held until it's confirmed, withdrawn or replaced",
      deliveries_are_held(before, after),
    )
    proved require kept_held

    kept_ids = tx.keeps_rule("a delivery has a new id", ids_are_new(before, after))
    proved require kept_ids

    kept_told = tx.keeps_rule(
      "all who were sent a text are told when it changes",
      holders_are_told(before, after),
    )
    proved require kept_told

    kept_owed = tx.keeps_rule(
      "a notice is only of a changed text that was sent",
      notices_are_owed(before, after),
    )
    proved require kept_owed

    kept_unique =
      tx.keeps_rule("a body belongs to one puzzle, for good", bodies_are_owned(before, after))
    proved require kept_unique

    kept_timely = tx.keeps_rule(
      "no puzzle is queued for a past holiday",
      holidays_are_timely(before, after, tx.now),
    )
    proved require kept_timely

    // See valid_states.stet. Only a test that breaks a rule on purpose may skip these.
    if not tx.skips_proof {
      proved require if before.has_no_repeats() { after.has_no_repeats() }
      proved require if before.knows_every_body() { after.knows_every_body() }
      proved require if before.has_no_canceled_slot() { after.has_no_canceled_slot() }
      proved require if before.knows_last_issues() { after.knows_last_issues() }
      proved require if before.knows_last_issues() { adds_only_later_issues(before, after) }
      proved require counts_just_what_is_sent(before, after)
      proved require if before.holds_what_was_sent() { after.holds_what_was_sent() }
    }
  }
}

// ## Puzzles

// Runs know a puzzle by its number. One that had two numbers could run twice, or be sent early.
fn bodies_are_owned(before: State, after: State) -> Bool {
  owners_stay = after.fingerprints.all_changes(before.fingerprints, (_, was, _) => was is none)
  owners_stay and after.puzzles.all_changes(before.puzzles, ((series, number), was, is_now) => {
    puzzle = is_now else return true
    was?.body.text == puzzle.body.text
      or after.owner_of(sha256.sha256(puzzle.body.text)) == PuzzleId { series, number }
  })
}

// Such a puzzle could never run, and its body could never be queued again.
fn holidays_are_timely(before: State, after: State, now: Moment) -> Bool {
  after.series.all_changes(before.series, (_, was, is_now) => {
    series = is_now else return true
    every i in (was?.queue.size else 0)..series.queue.size {
      not (series.queue[i].holiday is some(day) and day < time.date(now))
    }
  })
}

// ## Packages and runs

fn packages_are_released(before: State, after: State, now: Moment) -> Bool {
  after.outbox.all_changes(before.outbox, ((name, _), _, delivery) => {
    some(:package(package)) = delivery else return true
    after.papers.get(name) is some(paper)
      and paper.terms.calendar.release_time(package.issue) <= now
  })
}

// A paper gets one package in a change, so no slot can be in two.
fn packages_are_recorded(before: State, after: State) -> Bool {
  after.outbox.all_changes(before.outbox, ((name, id), _, delivery) => {
    some(:package(package)) = delivery else return true
    id == after.last_delivery(name) and is_recorded(before, after, name, package)
  })
}

fn is_recorded(before: State, after: State, name: Name, package: Package) -> Bool {
  not package.items.is_empty()
    and has_each_series_once(package.items)
    and package.items.all(item => {
      is_added(before.run(name, item.series), after.run(name, item.series), package.issue, item)
    })
}

fn has_each_series_once(items: [Item]) -> Bool {
  every i in 0..items.size {
    every j in 0..i { items[i].series != items[j].series }
  }
}

// Whether the run has gained just one slot, which gives that issue that item.
pub fn is_added(earlier: Run, run: Run, issue: Date, item: Item) -> Bool {
  run.slot_added_to(earlier) is some(slot)
    and slot.issue == issue
    and slot.puzzle == item.puzzle
    and slot.solution == item.solution
}

fn runs_are_announced(before: State, after: State) -> Bool {
  after.runs.all_changes(
    before.runs,
    ((name, series), _, _) => is_announced(before, after, name, series),
  )
}

// A run gains only a slot that a new package carries, and loses only those that a new withdrawal
// lists.
fn is_announced(before: State, after: State, name: Name, series: Name) -> Bool {
  earlier = before.run(name, series)
  run = after.run(name, series)
  match new_delivery(before, after, name) {
    some(:package(package)) => package.items.any(
      item => item.series == series and is_added(earlier, run, package.issue, item)
    )
    some(:withdrawal(issues)) => is_withdrawn(earlier, run, issues)
    some(:correction(_)) | none => false
  }
}

// ## Withdrawals

// Whether the run has lost every slot from the first of `issues` on, and each of those is listed.
fn is_withdrawn(earlier: Run, run: Run, issues: [Date]) -> Bool {
  issues.first() is some(first)
    and run.is_withdrawn_from(earlier, first)
    and earlier.slots.all(slot => slot.issue < first or issues.has(slot.issue))
}

fn withdrawals_are_complete(before: State, after: State) -> Bool {
  after.outbox.all_changes(before.outbox, ((name, _), _, delivery) => {
    some(:withdrawal(issues)) = delivery else return true
    issues.first() is some(first)
      and after.papers.get(name) is some(paper)
      and paper.canceled.has(first)
      and after.has_no_slot_from(name, first)
      and after.has_no_package_from(name, first)
  })
}

fn State.has_no_slot_from(self, name: Name, first: Date) -> Bool {
  claim result == every series: Name {
    every slot in @run(name, series).slots { slot.issue < first }
  }

  @runs.keys_in(:under(name))
    .all(((_, series)) => @run(name, series).slots.all(slot => slot.issue < first))
}

fn State.has_no_package_from(self, name: Name, first: Date) -> Bool {
  claim result == every id: DeliveryId {
    if @outbox.row((name, id)) is some(:package(package)) { package.issue < first }
  }

  @outbox.keys_in(:under(name)).all(key => {
    not (@outbox.get(key) is some(:package(package)) and package.issue >= first)
  })
}

// ## Holding

fn deliveries_are_held(before: State, after: State) -> Bool {
  after.outbox.all_changes(before.outbox, ((name, id), was, _) => {
    delivery = was else return true
    after.confirmed.get(name) == id or is_superseded(before, after, name, delivery)
  })
}

fn is_superseded(before: State, after: State, name: Name, delivery: Delivery) -> Bool {
  match delivery {
    :package(package) => new_delivery(before, after, name) is some(:withdrawal(issues))
      and issues.first() is some(first)
      and first <= package.issue
    :withdrawal(_) => false
    :correction(notice) => has_new_notice(before, after, name, notice)
  }
}

// A follower is only sent the ids above the last that it was sent.
fn ids_are_new(before: State, after: State) -> Bool {
  never_fall = after.papers.all_changes(before.papers, (_, was, is_now) => {
    old_paper = was else return true
    is_now is some(paper) and paper.last_delivery >= old_paper.last_delivery
  })

  never_fall and after.outbox.all_changes(before.outbox, ((name, id), _, delivery) => {
    delivery is none or before.last_delivery(name) < id <= after.last_delivery(name)
  })
}

// ## Corrections

fn holders_are_told(before: State, after: State) -> Bool {
  after.puzzles.all_changes(before.puzzles, ((series, number), was, is_now) => {
    old_puzzle = was else return true
    new_puzzle = is_now else return false
    body = Notice { series, number, part: :body }
    solution = Notice { series, number, part: :solution }
    (old_puzzle.body == new_puzzle.body or tells_every_holder(before, after, body))
      and (old_puzzle.solution == new_puzzle.solution
        or tells_every_holder(before, after, solution))
  })
}

fn tells_every_holder(before: State, after: State, notice: Notice) -> Bool {
  claim result == every name: Name {
    if before.is_holder(name, notice) { has_new_notice(before, after, name, notice) }
  }

  before.papers.all().keys().all(name => {
    has_new_notice(before, after, name, notice)
      or not before.run(name, notice.series).was_sent(notice.number, notice.part)
  })
}

// A notice of a text that the paper wasn't sent would give away a puzzle or a solution.
fn notices_are_owed(before: State, after: State) -> Bool {
  after.outbox.all_changes(before.outbox, ((name, _), _, delivery) => {
    some(:correction(notice)) = delivery else return true
    before.run(name, notice.series).was_sent(notice.number, notice.part)
      and before.version(notice) != after.version(notice)
  })
}

fn State.version(self, notice: Notice) -> Int? {
  @puzzles.read((notice.series, notice.number), puzzle => puzzle.edition(notice.part).version)
}

// ## What a change added to an outbox

fn State.last_delivery(self, name: Name) -> DeliveryId {
  @papers.read(name, paper => paper.last_delivery) else 0
}

// The last delivery that this change added for a paper.
fn new_delivery(before: State, after: State, name: Name) -> Delivery? {
  id = after.last_delivery(name)
  if id > before.last_delivery(name) { after.outbox.get((name, id)) } else { none }
}

// Only a notice that this change added counts, since the paper may have read an older one.
fn has_new_notice(before: State, after: State, name: Name, notice: Notice) -> Bool {
  // This only guides the proofs. A correction adds two notices at most.
  claim if before.last_delivery(name) < after.last_delivery(name) {
    if after.outbox.row((name, before.last_delivery(name) + 1)) == :correction(notice)
        or after.outbox.row((name, after.last_delivery(name))) == :correction(notice) {
      result
    }
  }

  any id in before.last_delivery(name) + 1..=after.last_delivery(name) {
    after.outbox.get((name, id)) == :correction(notice)
  }
}
