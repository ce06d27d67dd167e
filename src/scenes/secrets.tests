// What a paper reads doesn't depend on anything that's kept from it.
import server/scenarios
import ./client { enroll, expect_cut_off, follow_again, queue, receive, send, sign_in, terms }
import ./lines { first_daily_package }
import ./setups { with_daily }

with scenarios

// privacy.stet proves this of the functions. Here it's checked on the wire, sign-in included.
test "a paper reads the same lines, whatever the desk and another paper do out of its sight" {
  is_busy = each(false, true)
  with_daily(lead_hours: 24, token => {
    expect send("p", "FOLLOW") == "OK\n{first_daily_package}"
    if is_busy {
      sign_in("post", "post", enroll("post", terms(lead_hours: 72)))
      expect send("post", "FOLLOW\nCONFIRM 1\nCONFIRM 2\nCANCEL 2030-01-06").contains("WITHDRAWN 4")
      expect queue(4) == "OK 4"
      expect send("desk", `CORRECT x 1 {"solution":"Z!","note":"It's Z."}`) == "OK 1"
      expect send("desk", `CORRECT x 2 {"body":"Y","solution":"Y!"}`) == "OK 1"
    }

    expect receive("p") == ""
    expect follow_again("again", token) == first_daily_package
    expect send("p", "CONFIRM 2\nCANCEL 2030-01-04\nCONFIRM 1\nSTATUS").lines() == [
      "ERR missing delivery",
      "ERR too_late",
      "OK",
      `OK {"terms":`
        + terms(lead_hours: 24, easiest: 1, hardest: 5)
        + `,"canceled":[],"next_issue":"2030-01-06",`
        + `"release_time":"2030-01-05T00:00:00Z","unconfirmed":[]}`,
    ]

    expect_cut_off("prober", "PAPER post {token}", "ERR denied")
  })
}
