// A paper's terms and its token.
import server/scenarios
import ./client { enroll, expect_cut_off, follow_and_confirm, queue, receive, send, sign_in, terms }
import ./setups { with_daily, with_series, with_server }

with scenarios

test "a paper signs in with its own token alone, and can't act as an editor" {
  with_daily(lead_hours: 24, puzzles: 0, token => {
    sign_in("post", "post", enroll("post", terms(lead_hours: 24)))
    expect send("desk", "ENROLL globe {terms(lead_hours: 24)}") == "OK"
    expect send("desk", "PAPERS") == `OK ["globe","p","post"]`
    expect_cut_off("a", "PAPER post {token}", "ERR denied")
    expect_cut_off("b", "PAPER globe {token}", "ERR denied")
    expect_cut_off("c", "PAPER nobody {token}", "ERR denied")
    expect_cut_off("d", "EDITOR {token}", "ERR denied")
    expect send("p", "STATUS post") == "ERR bad arguments"
    expect_cut_off("p", "SHOW x 1", "ERR unknown")
  })
}

test "new terms keep a paper signed in, and a new token cuts it off" {
  with_daily(lead_hours: 24, puzzles: 0, _ => {
    sundays = terms(lead_hours: 48, days: ["sun"], easiest: 1, hardest: 5)
    expect send("desk", "ENROLL p {sundays}") == "OK"
    expect send("p", "STATUS").contains(sundays)
    expect send("desk", "TOKEN p").starts_with("OK ")
    expect_cut_off("p", "STATUS", "ERR denied")
  })
}

test "a puzzle that was passed over comes back if the range is widened before a later one runs" {
  with_series(puzzles: 1, () => {
    expect queue(2, difficulty: 5) == "OK 2"
    follow_and_confirm("p", enroll("p", terms(lead_hours: 24, hardest: 2)), packages: 1)

    expect send("desk", "ENROLL p {terms(lead_hours: 48, hardest: 2)}") == "OK"
    expect receive("p")
      == `PACKAGE 2 {"issue":"2030-01-06","late":false,"items":[{"series":"x",`
        + `"solution":{"number":1,"version":1,"text":"s1"}}]}`
    expect send("p", "CONFIRM 2") == "OK"

    expect send("desk", "ENROLL p {terms(lead_hours: 72)}") == "OK"
    expect receive("p")
      == `PACKAGE 3 {"issue":"2030-01-07","late":false,"items":[{"series":"x",`
        + `"puzzle":{"number":2,"version":1,"difficulty":5,"text":"b2"}}]}`
  })
}

test "terms that can't be met are refused" {
  with_server(() => {
    expect send("desk", "ENROLL p {terms(lead_hours: 24)}") == "ERR missing series"
    expect send("desk", "SERIES x") == "OK"
    for object in [
      terms(lead_hours: 0),
      terms(lead_hours: 2161),
      terms(lead_hours: 24, days: []),
      terms(lead_hours: 24, zone: "Mars/Olympus"),
      terms(lead_hours: 24, easiest: 3, hardest: 2),
    ] {
      expect send("desk", "ENROLL p {object}").starts_with("ERR bad json ")
    }

    expect send("desk", "TOKEN p") == "ERR missing paper"
  })
}
