// What's true of the stored data as a whole. It's proved of a new server, and `State.rules` proves
// that every change keeps it true. None of it is tested as the server runs.
part of state

pub proof fn new_state_is_valid() {
  claim State {}.has_no_repeats()
    and State {}.knows_every_body()
    and State {}.has_no_canceled_slot()
    and State {}.knows_last_issues()
    and State {}.holds_what_was_sent()
  claim every name: Name {
    every notice: Notice {
      not State {}.was_sent(name, notice.series, notice.number, notice.part)
    }
  }
}

// **No repeats.** No paper has a puzzle in two issues that stand.
spec fn State.has_no_repeats(self) -> Bool {
  every key: (Name, Name) { runs.has_no_repeats(@run(key.0, key.1).slots) }
}

spec fn State.knows_every_body(self) -> Bool {
  every key: (Name, Number) {
    if @puzzles.row(key) is some(puzzle) {
      @owner_of(sha256.sha256(puzzle.body.text)) == PuzzleId { series: key.0, number: key.1 }
    }
  }
}

// So a puzzle can't run again under another number, or in another series.
pub proof fn no_two_puzzles_share_a_body(state: State, a: (Name, Number), b: (Name, Number)) {
  require state.knows_every_body(), a != b

  claim if state.puzzles.row(a) is some(one) and state.puzzles.row(b) is some(other) {
    one.body.text != other.body.text
  }
}

// **Cancellations.** No puzzle or solution is left in an issue that won't come out.
pub spec fn State.has_no_canceled_slot(self) -> Bool {
  every key: (Name, Name) {
    every slot in @run(key.0, key.1).slots {
      @papers.row(key.0) is some(paper) and not paper.canceled.has(slot.issue)
    }
  }
}

// **One package for an issue.** A paper's `sent_through` covers every issue that stands, and a new
// package is for a later one.
pub spec fn State.knows_last_issues(self) -> Bool {
  every key: (Name, Name) {
    every slot in @run(key.0, key.1).slots {
      @papers.row(key.0)?.sent_through is some(last) and slot.issue <= last
    }
  }
}

spec fn adds_only_later_issues(before: State, after: State) -> Bool {
  every key: (Name, Name) {
    if new_delivery(before, after, key.0) is some(:package(package)) {
      every slot in before.run(key.0, key.1).slots { slot.issue < package.issue }
    }
  }
}

// **Embargo.** Whatever waits in an outbox names only texts that count as sent to its paper.
pub spec fn State.holds_what_was_sent(self) -> Bool {
  every key: (Name, DeliveryId) {
    if @outbox.row(key) is some(delivery) { @was_all_sent(key.0, delivery) }
  }
}

pub spec fn State.was_all_sent(self, name: Name, delivery: Delivery) -> Bool {
  match delivery {
    :package(package) => every item in package.items {
      (if item.puzzle is some(n) { @was_sent(name, item.series, n, :body) })
        and (if item.solution is some(n) { @was_sent(name, item.series, n, :solution) })
    }
    :withdrawal(_) => true
    :correction(notice) => @was_sent(name, notice.series, notice.number, notice.part)
  }
}

pub spec fn State.was_sent(self, name: Name, series: Name, number: Number, part: Part) -> Bool {
  @run(name, series).was_sent(number, part)
}

// A text counts as sent from the change that puts it in a package for that paper, and for good.
spec fn counts_just_what_is_sent(before: State, after: State) -> Bool {
  every name: Name {
    every series: Name {
      every number: Number {
        every part: Part {
          after.was_sent(name, series, number, part)
            == (before.was_sent(name, series, number, part)
              or (new_delivery(before, after, name) is some(:package(package))
                and carries(package, series, number, part)))
        }
      }
    }
  }
}

spec fn carries(package: Package, series: Name, number: Number, part: Part) -> Bool {
  any item in package.items {
    item.series == series and number == if part is :body { item.puzzle } else { item.solution }
  }
}
