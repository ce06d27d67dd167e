// Corrections, their notices and their notes.
import tasks
import server/scenarios { close }
import ./client { enroll, follow_again, receive, send, sign_in, terms, visit }
import ./lines { body_notice, corrected_daily_package, first_daily_package, notice_line }
import ./setups { with_daily, with_following_daily, with_sunday_paper, with_two_dailies }

with scenarios

test "a correction replaces what's waiting, and follows what was sent" {
  with_daily(lead_hours: 48, token => {
    expect send("p", "FOLLOW") == "OK\n{first_daily_package}"
    expect send("desk", `CORRECT x 1 {"body":"B1","solution":"S1"}`) == "OK 1"
    expect receive("p") == body_notice
    expect follow_again("again", token) == "{corrected_daily_package}\n{body_notice}"

    expect send("again", "CONFIRM 1") == "OK"
    expect send("again", "CONFIRM 2")
      .ends_with(`"solution":{"number":1,"version":2,"text":"S1"}}]}`)
    expect send("desk", `CORRECT x 1 {"solution":"S1a","note":"See 1 Down."}`) == "OK 1"
    expect receive("again")
      == `CORRECTION 4 {"series":"x","number":1,"part":"solution","version":3,`
        + `"text":"S1a","note":"See 1 Down."}`
    expect send("desk", `CORRECT x 1 {"note":"Oops."}`).starts_with("ERR bad json ")
  })
}

test "the note of a correction that changes both texts goes with the solution alone" {
  with_sunday_paper(token => {
    expect visit("p", token, "CONFIRM 1") == "OK"
    early_token = enroll("q", terms(lead_hours: 240, days: ["sun"]))
    expect visit("q", early_token, "FOLLOW\nCONFIRM 1\nCONFIRM 2").ends_with(`"s1"}}]}` + "\nOK")
    correction = `{"body":"B1","solution":"S1","note":"the answer is now S1"}`
    expect send("desk", "CORRECT x 1 {correction}") == "OK 2"

    expect visit("p", token, "FOLLOW") == "OK\n{body_notice}"
    expect visit("q", early_token, "FOLLOW").lines() == [
      "OK",
      notice_line(3, "body", 2, "B1"),
      notice_line(4, "solution", 2, "S1", "the answer is now S1"),
    ]

    expect send("desk", "SHOW x 1")
      == `OK {"difficulty":1,"body":{"text":"B1","version":2},`
        + `"solution":{"text":"S1","version":2,"note":"the answer is now S1"}}`
  })
}

test "a correction that's repeated after another keeps its note with the solution" {
  with_two_dailies(_ => {
    first = `CORRECT x 1 {"body":"B2","solution":"PIANO","note":"The answer is PIANO"}`
    expect send("desk", first) == "OK 2"
    expect receive("p") == notice_line(2, "body", 2, "B2")
    expect receive("q").lines() == [
      notice_line(3, "body", 2, "B2"),
      notice_line(4, "solution", 2, "PIANO", "The answer is PIANO"),
    ]

    expect send("desk", `CORRECT x 1 {"body":"B3"}`) == "OK 2"
    expect receive("p") == notice_line(3, "body", 3, "B3")
    expect receive("q") == notice_line(5, "body", 3, "B3")

    expect send("desk", first) == "OK 2"
    expect receive("p") == notice_line(4, "body", 4, "B2")
    expect receive("q") == notice_line(6, "body", 4, "B2")
    expect send("desk", "SHOW x 1")
      == `OK {"difficulty":1,"body":{"text":"B2","version":4},`
        + `"solution":{"text":"PIANO","version":2,"note":"The answer is PIANO"}}`

    expect send("desk", first) == "OK 0"
    expect receive("p") == "" and receive("q") == ""
  })
}

test "a note is dropped if its correction gives the solution that the puzzle already has" {
  with_two_dailies(_ => {
    expect send("desk", `CORRECT x 1 {"body":"B2","solution":"s1","note":"n"}`) == "OK 2"
    expect receive("p") == notice_line(2, "body", 2, "B2")
    expect receive("q") == notice_line(3, "body", 2, "B2")
    expect send("desk", "SHOW x 1")
      == `OK {"difficulty":1,"body":{"text":"B2","version":2},`
        + `"solution":{"text":"s1","version":1}}`

    expect send("desk", `CORRECT x 1 {"body":"B4","note":"A typo."}`) == "OK 2"
    expect receive("p") == notice_line(3, "body", 3, "B4", "A typo.")
    expect receive("q") == notice_line(4, "body", 3, "B4", "A typo.")
  })
}

test "a note may have 500 bytes, and goes with the body if the solution is null" {
  with_following_daily(_ => {
    note = "n".repeat(500)
    expect send("desk", `CORRECT x 1 {"body":"B","note":"` + note + `n"}`)
      .starts_with("ERR bad json ")
    expect receive("p") == ""
    expect send("desk", `CORRECT x 1 {"body":"B","solution":null,"note":"` + note + `"}`) == "OK 1"
    expect receive("p") == notice_line(2, "body", 2, "B", note)
  })
}

test "a note can't be changed or removed without changing its text" {
  with_following_daily(_ => {
    expect send("desk", `CORRECT x 1 {"body":"B","note":"one"}`) == "OK 1"
    expect receive("p") == notice_line(2, "body", 2, "B", "one")
    expect send("desk", `CORRECT x 1 {"body":"B","note":"two"}`) == "OK 0"
    expect send("desk", `CORRECT x 1 {"body":"B"}`) == "OK 0"
    expect receive("p") == ""
    expect send("desk", "SHOW x 1").contains(`"body":{"text":"B","version":2,"note":"one"}`)
  })
}

test "a paper that confirms a notice before it's sent is taken at its word" {
  with_following_daily(token => {
    close("p")
    expect send("desk", `CORRECT x 1 {"body":"B"}`) == "OK 1"
    sign_in("again", "p", token)
    expect send("again", "STATUS").ends_with(`"unconfirmed":[2]}`)
    expect send("again", "CONFIRM 2\nFOLLOW") == "OK\nOK"
    expect receive("again") == ""
    expect send("desk", "TRACE x 1") == `OK [{"paper":"p","issue":"2030-01-05","unconfirmed":[]}]`
  })
}

test "a correction that's sent under the wrong number is refused, and gives nothing away" {
  with_daily(lead_hours: 24, _ => {
    expect send("p", "FOLLOW") == "OK\n{first_daily_package}"
    expect send("desk", `CORRECT x 1 {"body":"b3","solution":"s3"}`) == "ERR duplicate x 3"
    expect receive("p") == ""
    expect send("desk", "SHOW x 1")
      .ends_with(`"body":{"text":"b1","version":1},"solution":{"text":"s1","version":1}}`)
  })
}

test "a correction that races a release reaches the paper one way or the other" {
  with_daily(lead_hours: 24, _ => {
    simulate(only: [], () => {
      (feed, reply) =
        tasks.all(() => send("p", "FOLLOW"), () => send("desk", `CORRECT x 1 {"body":"B1"}`))
      lines = "{feed}\n{receive("p")}"
      if reply == "OK 0" {
        expect lines.trim_end() == "OK\n{corrected_daily_package}"
      } else {
        expect reply == "OK 1"
        expect [first_daily_package, corrected_daily_package].any(package => {
          lines.trim_end() == "OK\n{package}\n{body_notice}"
        })
      }
    })
  })
}
