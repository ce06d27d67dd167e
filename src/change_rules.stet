// The rules that every change to the stored data has to follow, whichever command makes it.
part of state

pub State is saved_state.Stored {
  // This runs after every change, and nothing is saved if a rule is broken.
  fn rules(before: State, after: State, edit tx: saved_state.Tx) {
    now = tx.now
    is_released = after.outbox.all_changes(before.outbox, (key, _, delivery) => {
      if delivery is some(:package(package)) {
        after.is_released(key.0, package, now)
      } else {
        true
      }
    })

    kept_embargo = tx.keeps_rule("no package is made before its release time", is_released)
    proved require kept_embargo

    are_recorded = after.outbox.all_changes(before.outbox, (key, _, delivery) => {
      if delivery is some(:package(package)) {
        key.1 == after.last_delivery(key.0) and is_recorded(before, after, key.0, package)
      } else {
        true
      }
    })

    kept_recorded =
      tx.keeps_rule("a package carries the slots that are added with it", are_recorded)
    proved require kept_recorded

    are_announced = after.runs.all_changes(before.runs, (key, _, _) => {
      is_announced(before, after, key.0, key.1)
    })

    kept_announced = tx.keeps_rule("a run changes only as its paper is told", are_announced)
    proved require kept_announced

    holders_are_told = after.puzzles.all_changes(before.puzzles, (key, was, is_now) => {
      old_puzzle = was else return true
      new_puzzle = is_now else return false
      Part.all.all(part => {
        old_puzzle.edition(part) == new_puzzle.edition(part)
          or tells_every_holder(before, after, Notice { series: key.0, number: key.1, part })
      })
    })

    tx.guard_rule("just those who were sent a text are told when it changes", holders_are_told)
  }
}

fn State.is_released(self, name: Name, package: Package, now: Moment) -> Bool {
  @papers.get(name) is some(paper) and paper.terms.calendar.release_time(package.issue) <= now
}

fn State.last_delivery(self, name: Name) -> DeliveryId {
  @papers.read(name, paper => paper.last_delivery) else 0
}

// The last delivery that this change added for a paper.
fn new_delivery(before: State, after: State, name: Name) -> Delivery? {
  id = after.last_delivery(name)
  if id > before.last_delivery(name) { after.outbox.get((name, id)) } else { none }
}

fn is_recorded(before: State, after: State, name: Name, package: Package) -> Bool {
  not package.items.is_empty()
    and has_each_series_once(package.items)
    and package.items.all(item => {
      is_added(before.run(name, item.series), after.run(name, item.series), package.issue, item)
    })
}

fn has_each_series_once(items: [Item]) -> Bool {
  every i in 0..items.size {
    every j in 0..i { items[i].series != items[j].series }
  }
}

// Whether the run has gained just one slot, which gives that issue that item.
pub fn is_added(earlier: Run, run: Run, issue: Date, item: Item) -> Bool {
  run.slot_added_to(earlier) is some(slot)
    and slot.issue == issue
    and slot.puzzle == item.puzzle
    and slot.solution == item.solution
}

// A run gains only a slot that a new package carries, and loses only those that a new withdrawal
// lists.
fn is_announced(before: State, after: State, name: Name, series: Name) -> Bool {
  earlier = before.run(name, series)
  run = after.run(name, series)
  match new_delivery(before, after, name) {
    some(:package(package)) => package.items.any(
      item => item.series == series and is_added(earlier, run, package.issue, item)
    )
    some(:withdrawal(issues)) => is_withdrawn(earlier, run, issues)
    some(:correction(_)) | none => false
  }
}

// Whether the run has lost every slot from the first of `issues` on, and each of those is listed.
fn is_withdrawn(earlier: Run, run: Run, issues: [Date]) -> Bool {
  issues.first() is some(first)
    and run.is_withdrawn_from(earlier, first)
    and earlier.slots.all(slot => slot.issue < first or issues.has(slot.issue))
}

// Only a notice that this change added counts, since the paper may have read an older one.
fn tells_every_holder(before: State, after: State, notice: Notice) -> Bool {
  before.papers.all().keys().all(name => {
    found = after.outbox.find(it => it.notices, notice.key_for(name))
    is_told = found is some((key, _)) and not before.outbox.has(key)
    is_told == before.run(name, notice.series).was_sent(notice.number, notice.part)
  })
}
