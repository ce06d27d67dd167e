// When a paper publishes, and when each issue's puzzles are released to it.
//
// An issue goes to press as its day begins in the paper's time zone. Its release time is the
// paper's lead time before that, in elapsed hours.
import json { Json }
import time { Date }
import tzdata
import zone { Zone }

pub type Weekday is Json = mon | tue | wed | thu | fri | sat | sun
pub type Weekdays = List<Weekday> where 1 <= it.size <= 7, "must have 1 to 7 days"
pub type ZoneName = Text where tzdata.load(it) is not none, "must be an IANA time zone"
pub type LeadHours = Int where 1 <= it <= 90 * 24

pub data Calendar is Json { zone: ZoneName, days: Weekdays, lead_hours: LeadHours }

fn Calendar.clocks(self) -> Zone { tzdata.load(@zone) else panic("a ZoneName names a zone") }

pub fn Calendar.publishes_on(self, date: Date) -> Bool {
  claim result == @days.has(weekday_of(date))

  @days.any(day => Int(day) + 1 == date.weekday())
}

pub fn Calendar.press_time(self, issue: Date) -> Moment {
  claim if is_in_range(issue) { day_begins(@zone, issue, result) }

  @clocks().start_of_day(issue)
}

pub fn Calendar.release_time(self, issue: Date) -> Moment {
  // **Release time.** The issue's day begins exactly the paper's lead time later.
  claim if is_in_range(issue) { day_begins(@zone, issue, result + 1h * @lead_hours) }

  // No paper gets a puzzle too late to print it, or more than 90 days early.
  claim if is_in_range(issue) { 1h <= @press_time(issue) - result <= 24h * 90 }

  @press_time(issue) - 1h * @lead_hours
}

pub fn Calendar.today(self, now: Moment) -> Date {
  claim tzdata.load(@zone) is some(clocks) and result == clocks.to_local(now).date

  @clocks().to_local(now).date
}

// The issues that have been released and haven't gone to press, earliest first.
pub fn Calendar.released_issues(self, now: Moment) -> List<Date> {
  claim every issue in result {
    @publishes_on(issue) and @release_time(issue) <= now and now < @press_time(issue)
  }

  @issues_released_by(now, now)
}

// The issues that haven't gone to press, and are released by `cutoff`, earliest first.
pub fn Calendar.issues_released_by(self, now: Moment, cutoff: Moment) -> List<Date> {
  claim every issue in result {
    @publishes_on(issue) and @release_time(issue) <= cutoff and now < @press_time(issue)
  }

  claim result.strictly_sorted((a, b) => a < b)

  clocks = @clocks()  // That parses the zone, which is too slow to do for each day.
  lead = 1h * @lead_hours

  // The extra day allows for clocks that are set back across midnight.
  last = days_after(clocks.to_local(cutoff + lead).date, 1)
  clocks.to_local(now).date
    .through(last)
    .filter(issue => @publishes_on(issue) and now < clocks.start_of_day(issue) <= cutoff + lead)
}

// The issues up to `last` that haven't gone to press, earliest first.
pub fn Calendar.upcoming_issues(self, now: Moment, last: Date) -> List<Date> {
  claim every issue: Date {
    if is_in_range(issue) {
      result.has(issue) == (@publishes_on(issue) and now < @press_time(issue) and issue <= last)
    }
  }

  claim result.strictly_sorted((a, b) => a < b)

  clocks = @clocks()
  clocks.to_local(now).date
    .through(last)
    .filter(issue => @publishes_on(issue) and now < clocks.start_of_day(issue))
}

pub fn days_after(date: Date, days: Int) -> Date {
  date.plus_days(days) else panic("the clock is long before the year 9999")
}

// ## Terms for claims

// January 1, 1970 was a Thursday.
spec fn weekday_of(date: Date) -> Weekday {
  match date.day_number().floor_mod(7) {
    0 => :thu
    1 => :fri
    2 => :sat
    3 => :sun
    4 => :mon
    5 => :tue
    else => :wed
  }
}

// The library of time zones promises nothing of the first year and the last.
spec fn is_in_range(date: Date) -> Bool { 0 < date.year < 9999 }

// Whether `moment` is the first at which the zone's clocks have reached `date`.
spec fn day_begins(name: ZoneName, date: Date, moment: Moment) -> Bool {
  clocks = tzdata.load(name) else return false
  not clocks.to_local(moment).date.is_before(date) and every earlier: Moment {
    if earlier < moment { clocks.to_local(earlier).date.is_before(date) }
  }
}
