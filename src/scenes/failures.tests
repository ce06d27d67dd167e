// Each of these runs many times, with a different fault inside `simulate`: a crash, a power loss, a
// full disk or a failed sync, at each write and sync in turn.
import server/scenarios { wait }
import ./client { follow_again, send, sign_in_editor }
import ./lines {
  body_notice, corrected_daily_package, daily_withdrawal, first_daily_package, package_line,
  second_daily_package,
}
import ./setups { with_daily }

with scenarios

fn send_with_faults(connection: Str, request: Str) -> Text {
  reply = simulate(() => send(connection, request))
  wait(10s)  // A slow save may still be under way when the faults end.
  reply
}

test "whatever fails, a paper that may have been sent a puzzle gets its correction" {
  with_daily(lead_hours: 24, token => {
    feed = send_with_faults("p", "FOLLOW")

    sign_in_editor("after")
    reply = send("after", `CORRECT x 1 {"body":"B1"}`)
    held = follow_again("again", token)
    was_saved = reply == "OK 1" and held == "{corrected_daily_package}\n{body_notice}"
    was_dropped = reply == "OK 0" and held == corrected_daily_package
    expect was_saved or (was_dropped and not feed.contains("PACKAGE"))
  })
}

test "whatever fails, a correction is saved with its notice or not at all" {
  with_daily(lead_hours: 24, token => {
    expect send("p", "FOLLOW") == "OK\n{first_daily_package}"
    reply = send_with_faults("desk", `CORRECT x 1 {"body":"B1"}`)

    held = follow_again("again", token)
    was_saved = held == "{corrected_daily_package}\n{body_notice}"
    expect was_saved or (held == first_daily_package and reply != "OK 1")
  })
}

test "whatever fails, a package is held until its confirmation is saved" {
  with_daily(lead_hours: 48, token => {
    expect send("p", "FOLLOW") == "OK\n{first_daily_package}"
    reply = send_with_faults("p", "CONFIRM 1")

    held = follow_again("again", token)
    expect held == second_daily_package
      or (held == first_daily_package and not reply.starts_with("OK"))
  })
}

test "whatever fails, a cancellation that's repeated shifts the sequence once" {
  with_daily(lead_hours: 48, token => {
    expect send("p", "FOLLOW") == "OK\n{first_daily_package}"
    _ = send_with_faults("p", "CANCEL 2030-01-05")

    expect send("again", "PAPER p {token}\nCANCEL 2030-01-05") == "OK\nOK"
    expect send("again", "FOLLOW") == "OK\n{daily_withdrawal}"
    shifted = package_line(3, "2030-01-06", puzzle: 1)
    expect send("again", "CONFIRM 2") == "OK\n{shifted}"
  })
}
