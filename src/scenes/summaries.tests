// Schedules and packages in a few words each, so that a scene can list what it expects.
import json
import ./client { send }

// Each of the paper's issues from 01-01 on, as "day state puzzle/solution", with "-" for none.
pub fn schedule_to(paper: Str, last: Str, connection: Str = "desk") -> List<Text> {
  reply = send(connection, "SCHEDULE {paper} 2030-01-01 2030-{last}")
  json.parse(reply.trim_prefix("OK ")).root().items().map(issue => {
    describe(issue, issue.at("state").text(), part => part.opt_int())
  })
}

// A package in the same form, with whatever state the scene gives it.
pub fn describe_package(package: json.Node, state: Str? = none) -> Text {
  describe(package, state, part => part.at("number").opt_int())
}

fn describe(
  issue: json.Node,
  state: Str?,
  number_in: fn(json.Node) -> Int? fails json.Error,
) -> Text {
  items = issue.at("items").items().map(item => {
    numbers = ["puzzle", "solution"].map(part => number_in(item.at(part)).map(n => "{n}") else "-")
    " {numbers.join("/")}"
  })

  day = issue.at("issue").text().trim_prefix("2030-")
  "{day}{state.map(word => " {word}") else ""}{items.join("")}"
}
