// Parses a line into a request. Each kind of caller has its own type of request, so one can't be
// given another's commands.
import json { Json }
import time { Date }
import ./corrections { Correction }
import ./deliveries { DeliveryId }
import ./desk { Submission }
import ./names { Name }
import ./papers { Terms }
import ./puzzles { Number }
import ./rejection { Rejection }
import ./shortages { DaysAhead }

pub type SignIn = editor(token: Text) | paper(name: Name, token: Text)

pub type EditorRequest =
  | ping
  | add_series(name: Name)
  | queue(series: Name, submission: Submission)
  | show(series: Name, number: Number)
  | correct(series: Name, number: Number, correction: Correction)
  | enroll(paper: Name, terms: Terms)
  | new_token(paper: Name)
  | list_papers
  | status(paper: Name)
  | cancel(paper: Name, issue: Date)
  | schedule(paper: Name, from: Date, to: Date)
  | shortages(days: DaysAhead)
  | trace(series: Name, number: Number)

pub type PaperRequest = ping | status | follow | confirm(id: DeliveryId) | cancel(issue: Date)

pub fn parse_sign_in(line: [u8]) -> SignIn {
  match parse_text(line).words().list()[..] {
    ["EDITOR", token] => :editor(token)
    ["PAPER", name, token] => :paper(Name.of(name) else fail Rejection.denied, token)
    else => fail Rejection.unknown
  }
}

pub fn parse_editor_request(line: [u8]) -> EditorRequest {
  Line { words, object } = split(line)
  is_plain = object.is_empty()
  match words[..] {
    ["PING"] if is_plain => :ping
    ["SERIES", name] if is_plain => :add_series(parse_name(name))
    ["QUEUE", series] => :queue(parse_name(series), parse_json<Submission>(object))
    ["SHOW", series, number] if is_plain => :show(parse_name(series), parse_number(number))
    ["CORRECT", series, number] =>
      :correct(parse_name(series), parse_number(number), parse_json<Correction>(object))
    ["ENROLL", paper] => :enroll(parse_name(paper), parse_json<Terms>(object))
    ["TOKEN", paper] if is_plain => :new_token(parse_name(paper))
    ["PAPERS"] if is_plain => :list_papers
    ["STATUS", paper] if is_plain => :status(parse_name(paper))
    ["CANCEL", paper, issue] if is_plain => :cancel(parse_name(paper), parse_date(issue))
    ["SCHEDULE", paper, from, to] if is_plain =>
      :schedule(parse_name(paper), parse_date(from), parse_date(to))
    ["SHORTAGES", days] if is_plain => :shortages(parse_days(days))
    ["TRACE", series, number] if is_plain => :trace(parse_name(series), parse_number(number))
    [word, ..] if is_editor_command(word) => fail Rejection.bad("arguments")
    else => fail Rejection.unknown
  }
}

fn is_editor_command(word: Str) -> Bool {
  word is "PING" | "SERIES" | "QUEUE" | "SHOW" | "CORRECT" | "ENROLL" | "TOKEN" | "PAPERS"
    | "STATUS" | "CANCEL" | "SCHEDULE" | "SHORTAGES" | "TRACE"
}

pub fn parse_paper_request(line: [u8]) -> PaperRequest {
  match parse_text(line).words().list()[..] {
    ["PING"] => :ping
    ["STATUS"] => :status
    ["FOLLOW"] => :follow
    ["CONFIRM", id] => :confirm(parse_digits(id))
    ["CANCEL", issue] => :cancel(parse_date(issue))
    ["PING" | "STATUS" | "FOLLOW" | "CONFIRM" | "CANCEL", ..] => fail Rejection.bad("arguments")
    else => fail Rejection.unknown
  }
}

// Some words, and then perhaps a JSON object.
data Line { words: List<Str>, object: Str }

fn split(line: [u8]) -> Line {
  text = parse_text(line)
  (head, _) = text.cut('{')
  Line { words: head.words().list(), object: text[head.size..] }
}

fn parse_text(line: [u8]) -> Str { line.utf8() else fail Rejection.unknown }

fn parse_name(word: Str) -> Name { Name.of(word) else fail Rejection.bad("name") }

fn parse_number(word: Str) -> Number {
  Number.of(parse_digits(word)) else fail Rejection.bad("number")
}

fn parse_days(word: Str) -> DaysAhead {
  DaysAhead.of(parse_digits(word)) else fail Rejection.bad("number")
}

fn parse_date(word: Str) -> Date { Date.parse(word) else fail Rejection.bad("date") }

fn parse_digits(word: Str) -> Int { word.parse_digits(10) else fail Rejection.bad("number") }

// An unknown field is refused, since a misspelled "holiday" would run a puzzle on the wrong day.
fn parse_json<T: Json + Owned>(object: Str) -> T {
  json.decode_strict<T>(object) catch e { fail Rejection.bad("json {e}") }
}
