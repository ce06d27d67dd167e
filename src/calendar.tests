fn at(text: Str) -> Moment { time.parse(text) else panic("not a time") }

fn date(text: Str) -> Date { Date.parse(text) else panic("not a date") }

fn released(calendar: Calendar, now: Str) -> Text {
  calendar.released_issues(at(now)).map(issue => "{issue}").join(" ")
}

test "an issue is open from its release time until its day begins" {
  sunday = Calendar { zone: "America/New_York", days: [:sun], lead_hours: 48 }
  expect released(sunday, "2030-01-04T04:59:59.999Z") == ""
  expect released(sunday, "2030-01-04T05:00:00Z") == "2030-01-06"
  expect released(sunday, "2030-01-06T04:59:59.999Z") == "2030-01-06"
  expect released(sunday, "2030-01-06T05:00:00Z") == ""
}

test "a long lead opens several issues, in order, however the days are listed" {
  calendar = Calendar { zone: "Asia/Tokyo", days: [:fri, :mon, :fri], lead_hours: 240 }
  expect released(calendar, "2030-01-01T00:00:00Z") == "2030-01-04 2030-01-07 2030-01-11"
}

test "a paper gets its whole lead time when the clocks change" {
  calendar = Calendar { zone: "America/New_York", days: [:mon], lead_hours: 24 }
  expect calendar.release_time(date("2030-03-11")) == at("2030-03-10T04:00:00Z")
  expect calendar.release_time(date("2030-11-04")) == at("2030-11-03T05:00:00Z")
}

test "a day that has no midnight begins when the clocks jump" {
  calendar = Calendar { zone: "America/Havana", days: [:sun], lead_hours: 1 }
  expect calendar.press_time(date("2024-03-10")) == at("2024-03-10T05:00:00Z")
}

type HourOfYear = Int where 0 <= it < 366 * 24

test "no open issue is missed" (hour: HourOfYear, lead_hours: LeadHours) {
  zone_name = each("Pacific/Kiritimati", "Pacific/Pago_Pago", "America/Santiago")
  calendar = Calendar { zone: ZoneName(zone_name), days: copy Weekday.all, lead_hours }
  now = at("2030-01-01T00:00:00Z") + 1h * hour
  nearby = time.date(now - 72h).through(time.date(now + 24h * 93))
  expect calendar.released_issues(now)
    == nearby.filter(issue => calendar.release_time(issue) <= now < calendar.press_time(issue))
}

// `released_issues` and `Paper.next_issue` look for issues near today's date, and a follower wakes
// only on whole minutes. Each of those would fail first where the clocks change.
test "no issue is missed around a change of the clocks, in any zone" {
  set_time_limit(120s)
  for name in tzdata.names() {
    calendar = Calendar { zone: ZoneName(name), days: copy Weekday.all, lead_hours: 24 }
    var moment = at("2030-01-01T00:00:00Z")
    for _ in 0..2 {
      moment = calendar.clocks().next_change(moment) else moment
      for now in [moment - 24h - 1ms, moment - 24h, moment - 1ms, moment] {
        nearby = time.date(now - 48h).through(time.date(now + 72h))
        expect calendar.released_issues(now) == nearby.filter(
          issue => calendar.release_time(issue) <= now < calendar.press_time(issue)
        )

        tomorrow = days_after(calendar.today(now), 1)
        expect calendar.press_time(calendar.today(now)) <= now < calendar.press_time(tomorrow)
        expect calendar.release_time(tomorrow).round_down(1m) == calendar.release_time(tomorrow)
      }
    }
  }
}
