// What a scene's editors and papers say to the server. Each connection has a name of the scene's
// choosing, and opens when it's first used.
import json
import time
import server/scenarios { checkpoint, close, move_clock, write_bytes }

pub const editor_token = "an-editors-test-token"

pub fn january(day: Int) -> Text { "2030-01-{day.zero_pad(2)}" }

pub fn set_clock(to: Str) {
  moment = time.parse(to) else panic("not a time")
  move_clock(moment - Moment.from_ms(checkpoint().at))
}

// ## Any connection

// Sends a line on the named connection, which stays open, and returns the lines that come back.
pub fn send(connection: Str, request: Str) -> Text {
  write_bytes(connection, "{request}\n", 10s).bytes().utf8_lossy().trim_end()
}

pub fn receive(connection: Str) -> Text {
  write_bytes(connection, "", 1s).bytes().utf8_lossy().trim_end()
}

// Expects one last reply, after which the server closes the connection and runs no more lines.
pub fn expect_cut_off(connection: Str, request: Str, reply: Str) {
  last = write_bytes(connection, "{request}\nPING\n", 10s)
  expect last.bytes().utf8_lossy() == "{reply}\n"
  expect last.is_closed()
}

// Listens without speaking, and expects `last_words` and then the connection's end.
pub fn expect_closed(connection: Str, last_words: Str) {
  last = write_bytes(connection, "", 1s)
  expect last.bytes().utf8_lossy() == last_words
  expect last.is_closed()
}

// ## An editor

pub fn sign_in_editor(connection: Str) { expect send(connection, "EDITOR {editor_token}") == "OK" }

data Submission is json.Json {
  difficulty: Int,
  holiday: Text?,
  early_days: Int?,
  body: Text,
  solution: Text,
}

// Asks to queue a puzzle, and returns the reply. If `n` is 1, its body is "b1" and its solution
// "s1".
pub fn queue(
  n: Int,
  difficulty: Int = 1,
  holiday: Text? = none,
  early_days: Int? = none,
  series: Str = "x",
  connection: Str = "desk",
) -> Text {
  submission = Submission { difficulty, holiday, early_days, body: "b{n}", solution: "s{n}" }
  send(connection, "QUEUE {series} {json.encode(submission)}")
}

pub const every_day: List<Text> = ["mon", "tue", "wed", "thu", "fri", "sat", "sun"]
pub const wed_and_sun: List<Text> = ["wed", "sun"]

data Calendar is json.Json { zone: Text, days: List<Text>, lead_hours: Int }
data Range is json.Json { easiest: Int?, hardest: Int? }
data Terms is json.Json { calendar: Calendar, series: Map<Text, Range> }

// The JSON for `ENROLL`. By default it's that of a daily in UTC that takes all of x.
pub fn terms(
  lead_hours: Int,
  days: List<Text> = every_day,
  zone: Str = "UTC",
  series: List<Text> = ["x"],
  easiest: Int? = none,
  hardest: Int? = none,
) -> Text {
  json.encode(Terms {
    calendar: Calendar { zone, days, lead_hours },
    series: Map.of(series, name => (name, Range { easiest, hardest })),
  })
}

// Returns the paper's new token.
pub fn enroll(paper: Str, its_terms: Str) -> Text {
  expect send("desk", "ENROLL {paper} {its_terms}") == "OK"
  send("desk", "TOKEN {paper}").trim_prefix("OK ")
}

// ## A paper

pub fn sign_in(connection: Str, paper: Str, token: Str) {
  expect send(connection, "PAPER {paper} {token}") == "OK"
}

// Signs a paper in, sends its requests, and disconnects. Returns what came back after the sign-in.
pub fn visit(paper: Str, token: Str, requests: Str) -> Text {
  sign_in("visit", paper, token)
  replies = send("visit", requests)
  close("visit")
  replies
}

// Signs "p" in on a new connection, and returns what it's sent when it follows.
pub fn follow_again(connection: Str, token: Str) -> Text {
  sign_in(connection, "p", token)
  reply = send(connection, "FOLLOW")
  expect reply.starts_with("OK")
  reply.trim_prefix("OK").trim_start()
}

// The paper follows on a connection of its own name, and confirms its first packages, which have
// to be all that are due.
pub fn follow_and_confirm(paper: Str, token: Str, packages: Int) {
  sign_in(paper, paper, token)
  confirmations = List.filled_by(packages, i => "\nCONFIRM {i + 1}").join("")
  expect send(paper, "FOLLOW{confirmations}").count("PACKAGE") == packages
}
