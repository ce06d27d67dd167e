// The desks that scenes start from. Each runs the real main on a simulated network, disk and clock.
import server/scenarios
import ../main
import ./client {
  editor_token, enroll, follow_and_confirm, queue, send, set_clock, sign_in, sign_in_editor, terms,
  visit,
}
import ./lines { first_daily_package, first_sunday_package }

// Runs `scenario` against a new server, at noon on Friday 2030-01-04, with an editor signed in on
// the connection "desk".
pub fn with_server(scenario: fn()) {
  settings = ["--listen", "127.0.0.1:8090", "EDITOR_TOKENS=eve:{editor_token}"]
  scenarios.run(main.main, settings: settings, () => {
    set_clock("2030-01-04T12:00:00Z")
    sign_in_editor("desk")
    scenario()
  })
}

// As `with_server`, with that many easy ordinary puzzles in the series x.
pub fn with_series(puzzles: Int, scenario: fn()) {
  with_server(() => {
    expect send("desk", "SERIES x") == "OK"
    for n in 1..=puzzles { expect queue(n) == "OK {n}" }

    scenario()
  })
}

// As `with_series`, with the token of the daily p. That has signed in on the connection "p", and
// hasn't followed yet.
pub fn with_daily(lead_hours: Int, puzzles: Int = 3, scenario: fn(Str)) {
  with_series(puzzles, () => {
    token = enroll("p", terms(lead_hours))
    sign_in("p", "p", token)
    scenario(token)
  })
}

// As `with_daily`, with a lead of 24 hours. p is following, and has confirmed its first package.
pub fn with_following_daily(scenario: fn(Str)) {
  with_daily(lead_hours: 24, token => {
    expect send("p", "FOLLOW\nCONFIRM 1") == "OK\n{first_daily_package}\nOK"
    scenario(token)
  })
}

// As `with_series`, with three puzzles and the token of the Sunday paper p. That has been sent the
// first for 2030-01-06. It hasn't confirmed it, and has disconnected.
pub fn with_sunday_paper(scenario: fn(Str)) {
  with_series(puzzles: 3, () => {
    token = enroll("p", terms(lead_hours: 48, days: ["sun"]))
    expect visit("p", token, "FOLLOW") == "OK\n{first_sunday_package}"
    scenario(token)
  })
}

// As `with_series`, with six puzzles and p's token. The dailies p and q follow on connections of
// their own names, with leads of 24 and 48 hours. So p has confirmed the first body, and q the
// first two and the first solution.
pub fn with_two_dailies(scenario: fn(Str)) {
  with_series(puzzles: 6, () => {
    token = enroll("p", terms(lead_hours: 24))
    follow_and_confirm("p", token, packages: 1)
    follow_and_confirm("q", enroll("q", terms(lead_hours: 48)), packages: 2)
    scenario(token)
  })
}
