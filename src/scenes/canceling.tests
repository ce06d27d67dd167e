// Canceling an issue, by its paper or by an editor.
import tasks
import server/scenarios { send_sigterm, start }
import ./client { follow_again, send, set_clock, sign_in_editor, visit }
import ./lines {
  daily_withdrawal, first_daily_package, package_line, second_daily_package, sunday_withdrawal,
}
import ./setups { with_daily, with_sunday_paper }

with scenarios

test "a paper is told which packages a cancellation makes void, and then gets the new ones" {
  with_daily(lead_hours: 48, _ => {
    expect send("p", "FOLLOW\nCONFIRM 1") == "OK\n{first_daily_package}\nOK\n{second_daily_package}"
    expect send("desk", "CANCEL p 2030-01-05") == "ERR ask_paper"
    expect send("p", "CANCEL 2030-01-05")
      == "OK\n" + `WITHDRAWN 3 {"issues":["2030-01-05","2030-01-06"]}`
    expect send("p", "CONFIRM 2") == "OK"
    shifted = package_line(4, "2030-01-06", puzzle: 1)
    expect send("p", "CONFIRM 3") == "OK\n{shifted}"

    expect send("desk", "CANCEL p 2030-01-07") == "OK"
    expect send("desk", "STATUS p")
      .contains(`"canceled":["2030-01-05","2030-01-07"],"next_issue":"2030-01-08"`)
  })
}

test "an editor can't cancel an issue that was confirmed and has gone to press" {
  with_sunday_paper(token => {
    expect visit("p", token, "CONFIRM 1") == "OK"
    set_clock("2030-01-06T00:00:00Z")
    expect send("desk", "CANCEL p 2030-01-06") == "ERR ask_paper"
    send_sigterm()
    start([])
    sign_in_editor("after")
    expect send("after", "CANCEL p 2030-01-06") == "ERR ask_paper"

    set_clock("2030-01-11T12:00:00Z")
    next = package_line(2, "2030-01-13", puzzle: 2, solution: 1)
    expect visit("p", token, "FOLLOW") == "OK\n{next}"
  })
}

test "a paper can cancel an issue that it confirmed, after its day, and an editor can repeat that" {
  with_sunday_paper(token => {
    expect visit("p", token, "CONFIRM 1") == "OK"
    set_clock("2030-01-07T12:00:00Z")
    expect visit("p", token, "CANCEL 2030-01-06") == "OK"
    expect send("desk", "CANCEL p 2030-01-06") == "OK"
    expect visit("p", token, "FOLLOW") == "OK\n{sunday_withdrawal}"
  })
}

test "an editor can cancel an issue that hasn't gone to press, or wasn't confirmed" {
  (is_confirmed, now) = each((true, "2030-01-05T23:59:00Z"), (false, "2030-01-07T12:00:00Z"))
  with_sunday_paper(token => {
    if is_confirmed { expect visit("p", token, "CONFIRM 1") == "OK" }
    set_clock(now)
    expect send("desk", "CANCEL p 2030-01-06") == "OK"
    expect visit("p", token, "FOLLOW\nCONFIRM 2") == "OK\n{sunday_withdrawal}\nOK"

    set_clock("2030-01-11T12:00:00Z")
    shifted = package_line(3, "2030-01-13", puzzle: 1)
    expect visit("p", token, "FOLLOW") == "OK\n{shifted}"
  })
}

test "a cancellation that races a release leaves no package for the issue" {
  with_daily(lead_hours: 24, token => {
    simulate(only: [], () => {
      (feed, reply) =
        tasks.all(() => send("p", "FOLLOW"), () => send("desk", "CANCEL p 2030-01-05"))
      expect reply == "OK"
      held = follow_again("again", token)
      expect held == daily_withdrawal or (held == "" and feed == "OK")
    })
  })
}
