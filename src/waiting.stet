// The followers that have an issue open and nothing to put in it. One that watched its series in
// the store would be woken by every puzzle that's queued, so QUEUE wakes just those that it suits.
must only panic explicitly

import tasks
import time { Date }
import ./names { Name }
import ./papers { Paper }
import ./puzzles { Entry }

pub shared port Waiting = Waiters { add, remove, has_puzzle, announce }

data Waiter { paper: Paper, issues: List<Date>, key: tasks.Notify, has_puzzle: Bool = false }

pub type Waiters { by_id: Map<Int, Waiter> = Map(), last_id: Int = 0 }

pub fn Waiters.new() -> Waiters { Waiters {} }

fn Waiters.add(edit self, take waiter: Waiter) -> Int {
  @last_id += 1
  @by_id[@last_id] = waiter
  @last_id
}

fn Waiters.remove(edit self, id: Int) { _ = @by_id.swap_remove(id) }

fn Waiters.has_puzzle(self, id: Int) -> Bool { @by_id.get(id)?.has_puzzle == true }

fn Waiters.announce(edit self, series: Name, entry: Entry) {
  for _, edit waiter in @by_id {
    if waiter.paper.can_use(series, entry, waiter.issues) {
      waiter.has_puzzle = true
      waiter.key.wake_all()
    }
  }
}

// One follower's wait, which ends when this is dropped.
pub unique type Wait { id: Int } cleanup Waiting.remove(id)

// Has `key` woken when a puzzle is queued for one of `issues`. With none, there's no need to wait.
pub fn for_puzzle(take paper: Paper, take issues: List<Date>, key: tasks.Notify) -> Wait? {
  if issues.is_empty() { return none }
  Wait { id: Waiting.add(Waiter { paper, issues, key }) }
}

pub fn Wait.is_over(self) -> Bool { Waiting.has_puzzle(@id) }

// Call this once the puzzle has been saved.
pub fn announce(series: Name, entry: Entry) { Waiting.announce(series, entry) }
