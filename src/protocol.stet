// Parses a line into a request. Each kind of caller has its own type of request, so one can't be
// given another's commands.
import ./names { Name }
import ./rejection { Rejection }

pub type SignIn = editor(token: Text)

pub type EditorRequest = ping | add_series(name: Name)

pub fn parse_sign_in(line: [u8]) -> SignIn {
  match split(line).words[..] {
    ["EDITOR", token] => :editor(token)
    else => fail Rejection.unknown
  }
}

pub fn parse_editor_request(line: [u8]) -> EditorRequest {
  match split(line).words[..] {
    ["PING"] => :ping
    ["SERIES", name] => :add_series(parse_name(name))
    ["PING" | "SERIES", ..] => fail Rejection.bad("arguments")
    else => fail Rejection.unknown
  }
}

data Line { words: List<Str> }

fn split(line: [u8]) -> Line {
  text = line.utf8() else fail Rejection.unknown
  Line { words: text.words().list() }
}

fn parse_name(word: Str) -> Name { Name.of(word) else fail Rejection.bad("name") }
