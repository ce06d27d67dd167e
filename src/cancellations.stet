// Cancels an issue. Its puzzles go back to the head of the paper's sequence, for the next issue.
import time { Date }
import ./calendar { days_after }
import ./names { Name }
import ./papers { Paper }
import ./rejection { Rejection }
import ./state { State }

const max_days_ahead = 2 * 366

pub type Requester = editor | paper

// It's safe to cancel an issue twice.
pub fn cancel(edit state: State, name: Name, issue: Date, by: Requester, now: Moment) {
  claim state.has_no_new_package(old state)

  var paper = state.paper_named(name)
  if paper.canceled.has(issue) { return }
  paper.canceled.add(issue)

  (earlier, affected) = split_sent_issues(state, name, issue)
  if affected.first() != issue {
    check_is_upcoming(paper, issue, now)
    state.papers.put(name, paper)
    return
  }

  check_can_shift(paper, affected[1..], by, now)
  paper.sent_through = earlier
  state.papers.put(name, paper)
  withdraw(edit state, name, issue)
  state.deliver(name, :withdrawal(affected))
}

// Of the issues whose packages stand, the last one before `issue`, and all the rest in order.
fn split_sent_issues(state: State, name: Name, issue: Date) -> (Date?, List<Date>) {
  var earlier = List<Date>(), rest = Set<Date>()
  for row in state.runs.all().under(name) {
    for slot in reverse row.value().slots {
      if slot.issue < issue {
        earlier.push(slot.issue)
        break
      }

      rest.add(slot.issue)
    }
  }

  (earlier.max(), rest.keys().sorted())
}

fn check_is_upcoming(paper: Paper, issue: Date, now: Moment) {
  schedule = paper.terms.calendar
  if issue > days_after(schedule.today(now), max_days_ahead) { fail Rejection.bad("date") }
  if not schedule.publishes_on(issue) { fail Rejection.missing("issue") }
  if now >= schedule.press_time(issue) { fail Rejection.too_late }
}

// The later packages have to be made again, since each has the wrong solution once the sequence
// shifts. If one were printed anyway, its puzzle would run twice. So none may have gone to press,
// and the request has to come from the paper, which then knows to pull them.
fn check_can_shift(paper: Paper, later: [Date], by: Requester, now: Moment) {
  if later.any(issue => now >= paper.terms.calendar.press_time(issue)) { fail Rejection.too_late }
  if not later.is_empty() and by is :editor { fail Rejection.ask_paper }
}

fn withdraw(edit state: State, name: Name, first: Date) {
  claim state.has_no_new_package(old state)

  for key in state.runs.all().under(name).keys() {
    _ = state.runs.update(key, run => run.withdraw_from(first))
  }

  for (key, delivery) in state.outbox.all().under(name).to_list() {
    if delivery is :package(package) and package.issue >= first { state.outbox.remove(key) }
  }
}
