// Runs generated histories of a desk with two papers, and has a model check each line that's sent.
import ./calendar { Calendar, Weekday, Weekdays, ZoneName }
import ./cancellations { Requester }
import ./corrections { Correction }
import ./desk { Submission }
import ./feed
import ./newsroom {
  Catalog, Clocks, date_of, minutes_per_day, moment_of, Newsroom, Queued, Wording,
}
import ./papers { Subscription }
import ./schedules
import ./shortages
import ./traces

type Title = times | post
type Topic = words | sums
type Hours = Int where 1 <= it <= 130
type DaysAhead = Int where -2 <= it <= 5
type Span = Int where 0 <= it <= 14
type Week = daily | weekend | alternate | weekly
type Edit = new_text | left_out | same_text

type Step =
  | wait(Hours)
  | wait_for_press(Title, stops_short: Bool)
  | queue(Topic, Difficulty, holiday: DaysAhead?)
  | queue_early(Topic, Difficulty, holiday: Span, EarlyDays)
  | enroll(Title, Clocks, Week, lead: Hours, words: Subscription, sums: Subscription?)
  | read(Title)
  | confirm(Title, which: u8)
  | catch_up(Title)
  | cancel(Title, DaysAhead, Requester)
  | correct(Topic, which: u8, body: Edit, solution: Edit, has_note: Bool)

data World {
  state: State = State {},
  minute: Int = 65 * minutes_per_day,  // That's three days before New York's clocks change.
  catalog: Catalog = Map(),
  rooms: Map<Title, Newsroom> = Map(),
  texts_written: Int = 0,
}

fn World.now(self) -> Moment { moment_of(@minute) }

fn World.day_ahead(self, days: Int) -> Int { @minute / minutes_per_day + days }

fn World.new_text(edit self) -> Content {
  @texts_written += 1
  Content("text {@texts_written}")
}

fn World.take_step(edit self, step: Step) {
  match step {
    :wait(hours) => @minute += 60 * hours
    :wait_for_press(title, stops_short) => {
      room = @rooms[title]
      @minute = room.press_minute(room.tomorrow(@minute)) - if stops_short { 1 } else { 0 }
    }
    :queue(topic, difficulty, ahead) => @queue(topic, difficulty, ahead.map(n => @day_ahead(n)))
    :queue_early(topic, difficulty, ahead, early_days) =>
      @queue(topic, difficulty, @day_ahead(ahead), early_days)
    :enroll(title, clocks, week, lead, words, sums) =>
      @enroll(title, clocks, week, lead, words, sums)
    :read(title) => @read(title)
    :confirm(title, which) => {
      // It's usually the oldest, but may be out of order or a repeat.
      room = @rooms[title]
      id = (room.unconfirmed.keys().first() else room.last_id) + Int(which) % 4
      @confirm(title, min(id, room.last_read))
    }
    :catch_up(title) => @catch_up(title)
    :cancel(title, ahead, by) => @cancel(title, @day_ahead(ahead), by)
    :correct(topic, which, body, solution, has_note) =>
      @correct(topic, Int(which) % @catalog[topic.name].size + 1, body, solution, has_note)
  }
}

fn World.queue(
  edit self,
  topic: Topic,
  difficulty: Difficulty,
  holiday: Int?,
  early_days: EarlyDays? = none,
) {
  body = @new_text()
  solution = @new_text()
  submission = Submission {
    difficulty,
    holiday: holiday.map(n => date_of(n)),
    early_days,
    body,
    solution,
  }

  if holiday is some(day) and day < @day_ahead(0) {
    expect desk.queue(edit @state, Name(topic.name), submission, @now()) fails Rejection.bad(
      "holiday"
    )
    return
  }

  number = desk.queue(edit @state, Name(topic.name), submission, @now())
  @catalog.get_or_insert(topic.name, []).push(Queued {
    difficulty,
    holiday,
    early_days: early_days else 0,
    body: Wording { text: body },
    solution: Wording { text: solution },
  })

  expect number == @catalog[topic.name].size
}

fn World.enroll(
  edit self,
  title: Title,
  clocks: Clocks,
  week: Week,
  lead_hours: Hours,
  words: Subscription,
  sums: Subscription?,
) {
  weekdays: List<Int> = match week {
    :daily => [0, 1, 2, 3, 4, 5, 6]
    :weekend => [5, 6]
    :alternate => [0, 2, 4]
    :weekly => [2]
  }

  var series = Map<Name, Subscription>()
  series["words"] = words
  if sums is some(range) { series["sums"] = range }
  days = Weekdays(weekdays.map(n => Weekday.all[n]))
  terms = Terms { calendar: Calendar { zone: ZoneName(clocks.zone), days, lead_hours }, series }
  desk.enroll(edit @state, Name(title.name), terms)

  edit room = @rooms.get_or_insert(title, Newsroom {})
  room.clocks = clocks
  room.weekdays = weekdays
  room.lead_hours = lead_hours
  room.ranges.clear()
  for name, range in series { room.ranges[name] = (range.easiest, range.hardest) }
}

// A refusal edits only the draft, which the store discards.
fn World.cancel(edit self, title: Title, day: Int, by: Requester) {
  expected = @rooms[title].cancel(day, by is :editor, @minute)
  var draft = copy @state
  cancellations.cancel(edit draft, Name(title.name), date_of(day), by, @now()) catch refusal {
    expect refusal.reply() == expected
    return
  }

  expect expected == "OK"
  @state = draft
}

fn World.correct(edit self, topic: Topic, number: Int, body: Edit, solution: Edit, has_note: Bool) {
  if body is :left_out and solution is :left_out { return }  // The parser refuses that.
  note: Note? = if has_note { Note(@new_text()) } else { none }
  var given = List<Content?>(), notified = Set<Title>()
  for (part, change) in [("body", body), ("solution", solution)] {
    text = @new_text()
    edit queued = @catalog[topic.name][number - 1]
    edit wording = if part == "body" { queued.body } else { queued.solution }
    if change is :new_text {
      wording = Wording { text, version: wording.version + 1, note }
      if part == "body" and solution is not :left_out { wording.note = none }
      for title in Title.all {
        if @rooms[title].correct((topic.name, number, part)) { notified.add(title) }
      }
    }

    given.push(if change is :left_out { none } else { Content(wording.text) })
  }

  correction = Correction { body: given[0], solution: given[1], note }
  expect corrections.correct(edit @state, Name(topic.name), number, correction) == notified.size
}

fn World.confirm(edit self, title: Title, id: Int) {
  feed.confirm(edit @state, Name(title.name), id)
  @rooms[title].confirm(id)
}

// The paper follows on a new connection, reads all that's held for it, and confirms none of it.
fn World.read(edit self, title: Title) {
  name = Name(title.name)
  feed.release(edit @state, name, @now())
  @rooms[title].follow(@catalog, @minute)
  var ids = List<Int>()
  while feed.next_unsent(@state, name, ids.last() else 0) is some((id, held)) {
    @rooms[title].read(delivery(@state, name, id, held, @now()), @catalog, @minute)
    ids.push(id)
  }

  expect ids == @rooms[title].unconfirmed.keys()
  @rooms[title].expect_no_harm(@catalog)
}

fn World.catch_up(edit self, title: Title) {
  loop {
    @read(title)
    ids = @rooms[title].unconfirmed.keys()
    if ids.is_empty() { return }
    for id in ids { @confirm(title, id) }
  }
}

// Both papers have been sent some issues already, so that a short history can disturb them.
fn busy_world() -> World {
  var world = World {}
  for topic in Topic.all {
    desk.add_series(edit world.state, Name(topic.name))
    for difficulty in [1, 5, 3, 2, 4, 1] { world.queue(topic, difficulty, none) }
  }

  world.enroll(:times, :new_york, :daily, 72, Subscription {}, Subscription { hardest: 3 })
  world.enroll(:post, :utc, :alternate, 30, Subscription {}, none)
  for title in Title.all {
    world.catch_up(title)
    expect world.rooms[title].last_read > 0
  }

  world
}

test "whatever the desk and the papers do, each paper is sent what the model expects" (
  steps: List<Step>,
) {
  var world = busy_world()
  for step in steps {
    world.take_step(step)
    for title, room in world.rooms {
      room.expect_status(status(world.state, Name(title.name), world.now()), world.minute)
    }
  }

  for title in Title.all { world.catch_up(title) }
}

test "holidays' puzzles cost a paper no ordinary puzzle" (
  holidays: List<(Span, EarlyDays?)>,
  week: Week,
  canceled: List<Span>,
) {
  var world = busy_world()
  world.enroll(:post, :utc, week, 30, Subscription {}, none)
  for ahead in canceled { world.cancel(:post, world.day_ahead(ahead), :paper) }
  for (ahead, early_days) in holidays { world.queue(:words, 3, world.day_ahead(ahead), early_days) }

  world.follow_through(:post, world.day_ahead(9 * 7))
  printed = world.rooms[:post].puzzles_run("words")
  expect printed.filter(number => number <= 6) == [1, 2, 3, 4, 5, 6]
}

// ## Reports

const titles_by_name: List<Title> = [:post, :times]

fn World.expect_traces(self) {
  for series, queue in @catalog {
    for number in 1..=queue.size {
      reply = json.encode(traces.holders(@state, Name(series), Number(number)))
      expect json.decode_strict<List<newsroom.Holder>>(reply)
        == titles_by_name.filter_map(title => @rooms[title].as_holder(title.name, series, number))
    }
  }
}

test "whatever has happened, each trace is what the model expects" (steps: List<Step>) {
  var world = busy_world()
  for step in steps {
    world.take_step(step)
    world.expect_traces()
  }
}

fn World.schedule(self, title: Title, first: Int, last: Int) -> List<newsroom.Issue> {
  issues = schedules.schedule(@state, Name(title.name), date_of(first), date_of(last), @now())
  json.decode_strict<List<newsroom.Issue>>(json.encode(issues))
}

test "whatever has happened, each schedule is what the model expects" (
  steps: List<Step>,
  start: DaysAhead,
  span: Span,
) {
  var world = busy_world()
  for step in steps {
    world.take_step(step)
    for (first, last) in [
      (0, world.day_ahead(14)),
      (world.day_ahead(start), world.day_ahead(start + span)),
    ] {
      for title, room in world.rooms {
        expect world.schedule(title, first, last)
          == room.schedule(world.catalog, world.minute, first, last)
      }
    }
  }
}

// The paper follows, and confirms each delivery at once, until the issue of `last` is released.
fn World.follow_through(edit self, title: Title, last: Int) {
  for day in @day_ahead(0)..=last {
    @minute = max(@minute, @rooms[title].release_minute(day))
    @catch_up(title)
  }
}

test "whatever has happened, a paper that then follows gets just what was planned" (
  steps: List<Step>,
  title: Title,
) {
  var world = busy_world()
  for step in steps { world.take_step(step) }

  last = world.day_ahead(21)
  promised = world.schedule(title, 0, last).filter(issue => not issue.items.is_empty())
  world.follow_through(title, last)
  expect world.rooms[title].printed_through(last) == promised.map(it => (it.issue, it.items))
}

type Horizon = Int where 1 <= it <= 14

fn World.shortages(self, days: Horizon) -> List<newsroom.Shortage> {
  found = shortages.shortages(@state, days, @now())
  json.decode_strict<List<newsroom.Shortage>>(json.encode(found))
}

test "whatever has happened, the shortages agree with the schedules" (
  steps: List<Step>,
  days: Horizon,
) {
  var world = busy_world()
  for step in steps {
    world.take_step(step)
    expected = Title.all.flat_map(title => {
      schedule = world.schedule(title, 0, world.day_ahead(days + 7))
      world.rooms[title].shortages(title.name, schedule, world.minute + days * minutes_per_day)
    })

    expect world.shortages(days) == expected.sorted_by(it => (it.deadline, it.paper, it.series))
  }
}

test "whatever has happened, queuing what a shortage needs clears it, and no fewer do" (
  steps: List<Step>,
  days: Horizon,
) {
  var world = busy_world()
  for step in steps { world.take_step(step) }

  for shortage in world.shortages(days) {
    var helped = copy world
    topic = Topic.from_name(shortage.series) else panic("not a topic")
    for left in reverse 0..shortage.needed {
      difficulty = shortage.easiest + left % (shortage.hardest - shortage.easiest + 1)
      helped.queue(topic, Difficulty(difficulty), none)
      entry = helped.shortages(days)
        .first_where(it => it.paper == shortage.paper and it.series == shortage.series)
      expect entry?.needed == if left == 0 { none } else { left }
    }
  }
}
