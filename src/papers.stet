// One newspaper: what it takes from the desk, how it signs in, and how far its feed has got.
import json { Json }
import sha256
import time { Date }
import ./calendar { Calendar, days_after }
import ./deliveries { DeliveryId }
import ./names { Name }
import ./puzzles { Difficulty, Entry }

pub const max_subscriptions = 20

// The puzzles that a paper takes from one series.
pub data Subscription is Json { easiest: Difficulty = 1, hardest: Difficulty = 5 }
  where easiest <= hardest, "easiest can't be above hardest"

pub fn Subscription.allows(self, difficulty: Difficulty) -> Bool {
  @easiest <= difficulty <= @hardest
}

pub data Terms is Json { calendar: Calendar, series: Map<Name, Subscription> }
  where series.size <= max_subscriptions, "can't have more than 20 series"

// Tokens are random, so a fast hash is enough to keep a copy of the data from signing anyone in.
pub type TokenHash = [u8; 32]

pub fn hash_token(token: Str) -> TokenHash { sha256.sha256(token) }

pub data Paper {
  terms: Terms,
  token_hash: TokenHash? = none,
  canceled: Set<Date> = Set(),
  sent_through: Date? = none,  // The latest issue whose package stands.
  last_delivery: DeliveryId = 0,
}

pub fn Paper.accepts(self, given: TokenHash) -> Bool {
  @token_hash is some(hash) and sha256.constant_time_eq(hash, given)
}

// The issues that could be sent a package now, earliest first.
pub fn Paper.open_issues(self, now: Moment) -> List<Date> {
  claim every issue in result {
    @terms.calendar.release_time(issue) <= now and not @canceled.has(issue)
  }

  claim every issue in result { not (@sent_through is some(last) and issue <= last) }

  @terms.calendar.released_issues(now).filter(issue => @needs_package(issue))
}

// The first issue that needs a package and hasn't gone to press, even if it isn't released yet.
pub fn Paper.next_issue(self, now: Moment) -> Date {
  var issue = days_after(@terms.calendar.today(now), 1)
  while not (@terms.calendar.publishes_on(issue) and @needs_package(issue)) {
    issue = days_after(issue, 1)
  }

  issue
}

// The one day on which this paper may run a holiday's puzzle. With `early_days`, that's its last
// issue on or before the holiday, if that's near enough.
pub fn Paper.day_for(self, entry: Entry) -> Date? {
  claim if entry.holiday is none or entry.early_days is none { result == entry.holiday }
  claim if entry.holiday is some(holiday) and entry.early_days is some(early_days) {
    every day: Date {
      (result == day)
        == (@is_last_issue_by(day, holiday) and time.days_between(day, holiday) <= early_days)
    }
  }

  holiday = try entry.holiday
  early_days = entry.early_days else return holiday
  for days in 0..early_days + 1 {
    invariant every later: Date {
      if 0 <= time.days_between(later, holiday) < days { not @comes_out_on(later) }
    }

    day = try holiday.plus_days(-days)
    if @terms.calendar.publishes_on(day) and not @canceled.has(day) { return day }
  }

  none
}

// Whether a puzzle that the paper hasn't run could go in one of these issues.
pub fn Paper.can_use(self, series: Name, entry: Entry, issues: [Date]) -> Bool {
  @terms.series.get(series) is some(range)
    and range.allows(entry.difficulty)
    and (entry.holiday is none or (@day_for(entry) is some(day) and issues.has(day)))
}

spec fn Paper.comes_out_on(self, day: Date) -> Bool {
  @terms.calendar.publishes_on(day) and not @canceled.has(day)
}

spec fn Paper.is_last_issue_by(self, issue: Date, holiday: Date) -> Bool {
  issue <= holiday and @comes_out_on(issue) and every later: Date {
    if issue < later <= holiday { not @comes_out_on(later) }
  }
}

pub fn Paper.needs_package(self, issue: Date) -> Bool {
  not @canceled.has(issue) and not (@sent_through is some(last) and issue <= last)
}
