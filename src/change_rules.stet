// The rules that every change to the stored data has to follow, whichever command makes it.
part of state

pub State is saved_state.Stored {
  // This runs after every change, and nothing is saved if a rule is broken.
  fn rules(before: State, after: State, edit tx: saved_state.Tx) {
    now = tx.now
    is_released = after.outbox.all_changes(before.outbox, (key, _, delivery) => {
      if delivery is some(:package(package)) {
        after.is_released(key.0, package, now)
      } else {
        true
      }
    })

    kept_embargo = tx.keeps_rule("no package is made before its release time", is_released)
    proved require kept_embargo

    is_recorded = after.outbox.all_changes(before.outbox, (key, _, delivery) => {
      if delivery is some(:package(package)) { after.is_recorded(key.0, package) } else { true }
    })

    tx.guard_rule("a package carries what its paper's runs record for that issue", is_recorded)

    holders_are_told = after.puzzles.all_changes(before.puzzles, (key, was, is_now) => {
      old_puzzle = was else return true
      new_puzzle = is_now else return false
      Part.all.all(part => {
        old_puzzle.edition(part) == new_puzzle.edition(part)
          or tells_every_holder(before, after, Notice { series: key.0, number: key.1, part })
      })
    })

    tx.guard_rule("just those who were sent a text are told when it changes", holders_are_told)
  }
}

fn State.is_released(self, name: Name, package: Package, now: Moment) -> Bool {
  @papers.get(name) is some(paper) and paper.terms.calendar.release_time(package.issue) <= now
}

fn State.is_recorded(self, name: Name, package: Package) -> Bool {
  package.items.all(item => {
    @run(name, item.series).slots.last() is some(slot)
      and slot.issue == package.issue
      and slot.puzzle == item.puzzle
      and slot.solution == item.solution
  })
}

// Only a notice that this change added counts, since the paper may have read an older one.
fn tells_every_holder(before: State, after: State, notice: Notice) -> Bool {
  before.papers.all().keys().all(name => {
    found = after.outbox.find(it => it.notices, notice.key_for(name))
    is_told = found is some((key, _)) and not before.outbox.has(key)
    is_told == before.run(name, notice.series).was_sent(notice.number, notice.part)
  })
}
