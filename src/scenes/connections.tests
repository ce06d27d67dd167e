// How many connections a paper may have, and how those that are displaced or refused end.
import tasks
import server/scenarios { close, set_disk_fault, wait, write_bytes }
import ./client {
  enroll, expect_closed, expect_cut_off, receive, send, sign_in, sign_in_editor, terms, visit,
}
import ./lines { first_sunday_package, sunday_withdrawal }
import ./setups { with_following_daily, with_server, with_sunday_paper, with_two_dailies }

with scenarios

// Signs p in on the connections "p0", "p1" and so on, from `first` up to `end`.
fn sign_in_many(token: Str, first: Int, end: Int) {
  for i in first..end { sign_in("p{i}", "p", token) }
}

fn expect_served(first: Int, end: Int) {
  for i in first..end { expect send("p{i}", "PING") == "OK" }
}

test "a paper's 17th sign-in closes its oldest connection, and a failed one closes none" {
  with_sunday_paper(token => {
    sign_in_many(token, 0, 16)
    expect_cut_off("guesser", "PAPER p wrong", "ERR denied")
    expect_served(0, 16)

    sign_in("new", "p", token)
    expect_closed("p0", "ERR busy\n")
    expect_served(1, 16)
    expect send("new", "FOLLOW") == "OK\n{first_sunday_package}"
  })
}

test "a connection that has ended doesn't count against its paper" {
  with_sunday_paper(token => {
    sign_in_many(token, 0, 1)
    for _ in 0..100 { expect visit("p", token, "PING") == "OK" }

    expect_served(0, 1)
  })
}

type Visitor = p | q

type ConnectionStep =
  | sign_in(Visitor)
  | wrong_token(Visitor)
  | follow(Visitor, which: u8)
  | hang_up(Visitor, which: u8)
  | talk_nonsense(Visitor, which: u8)

// Both papers start at their limit. q has nothing due.
test "however papers come and go, each keeps just its 16 newest connections" (
  steps: List<ConnectionStep>,
) {
  with_sunday_paper(token => {
    tokens = Map.of_pairs([
      (Visitor.p, "{token}"),
      (Visitor.q, enroll("q", terms(lead_hours: 1, days: ["sun"]))),
    ])
    var open = Map<Visitor, List<Text>>()
    fill = Visitor.all.flat_map(paper => List.filled(16, ConnectionStep.sign_in(paper)))
    for i, step in fill + steps {
      match step {
        :sign_in(paper) => {
          sign_in("c{i}", paper.name, tokens[paper])
          edit own = open.get_or_insert(paper, [])
          own.push("c{i}")
          if own.size > 16 { expect_closed(own.remove(0), "ERR busy\n") }
        }
        :wrong_token(paper) => expect_cut_off("c{i}", "PAPER {paper.name} wrong", "ERR denied")
        :follow(paper, which) => {
          at = pick(open[paper], which) else continue
          expect send(open[paper][at], "FOLLOW").starts_with("OK")
        }
        :hang_up(paper, which) => {
          at = pick(open[paper], which) else continue
          close(open[paper].remove(at))
        }
        :talk_nonsense(paper, which) => {
          at = pick(open[paper], which) else continue
          expect_cut_off(open[paper].remove(at), "HELLO", "ERR unknown")
        }
      }
    }

    for connection in open.values().flat_map(own => own) { expect send(connection, "PING") == "OK" }
    expect send("desk", "PING") == "OK"
    expect visit("p", token, "FOLLOW") == "OK\n{first_sunday_package}"
  })
}

fn pick(connections: [Text], which: u8) -> Int? {
  if connections.is_empty() { none } else { Int(which) % connections.size }
}

test "the oldest connection is closed, whatever it's in the middle of" {
  (said, heard) = each(
    ("", ""),
    ("CONF", ""),
    ("FOLLOW\n", "OK\n{first_sunday_package}\n"),
    ("FOLLOW\nCONF", "OK\n{first_sunday_package}\n"),
  )

  with_sunday_paper(token => {
    sign_in_many(token, 0, 16)
    expect write_bytes("p0", said, 1s).bytes().utf8_lossy() == heard
    sign_in_many(token, 16, 17)
    expect_closed("p0", "ERR busy\n")
    expect send("p16", "FOLLOW") == "OK\n{first_sunday_package}"
  })
}

test "a connection that's displaced during a save gets its replies first" {
  (said, heard) = each(("", ""), ("PING\n", "OK\n"))
  with_sunday_paper(token => {
    sign_in_many(token, 0, 16)
    set_disk_fault(:slow(2s))
    expect write_bytes("p0", "{said}CANCEL 2030-01-06\n", 1ms).bytes().is_empty()
    sign_in_many(token, 16, 17)
    wait(10s)
    expect_closed("p0", "{heard}OK\nERR busy\n")
    expect send("p16", "FOLLOW") == "OK\n{sunday_withdrawal}"
  })
}

test "a connection that's displaced with more requests waiting is told only that" {
  next = each("CONFIRM 1", "HELLO", "x".repeat(300))
  with_sunday_paper(token => {
    sign_in_many(token, 0, 16)
    set_disk_fault(:slow(2s))
    expect write_bytes("p0", "CANCEL 2030-01-06\n{next}\nPING\n", 1ms).bytes().is_empty()
    sign_in_many(token, 16, 17)
    wait(10s)
    expect_closed("p0", "OK\nERR busy\n")
  })
}

test "a connection that's displaced while it waits behind another's save spoils neither" {
  with_sunday_paper(token => {
    sign_in_many(token, 0, 16)
    set_disk_fault(:slow(2s))
    expect write_bytes("desk", "SERIES y\n", 100ms).bytes().is_empty()
    expect write_bytes("p0", "CONFIRM 1\n", 1ms).bytes().is_empty()
    sign_in_many(token, 16, 17)
    wait(10s)
    expect receive("desk") == "OK"
    expect_closed("p0", "OK\nERR busy\n")
    expect send("p16", "FOLLOW\nPING") == "OK\nOK"
  })
}

test "a connection that has stopped reading is closed too, and its delivery isn't lost" {
  with_sunday_paper(token => {
    body = `\"`.repeat(32 << 10)  // The package and its notice are more than a socket holds.
    expect send("desk", `CORRECT x 1 {"body":"` + body + `"}`) == "OK 1"
    whole = visit("p", token, "FOLLOW")
    expect whole.lines().size == 3

    sign_in_many(token, 0, 16)
    _ = write_bytes("p0", "FOLLOW\n", 0ms)
    sign_in_many(token, 16, 17)
    wait(5s)
    last = write_bytes("p0", "", 1s)
    expect last.is_closed()
    expect whole.starts_with(last.bytes().utf8_lossy()) and last.bytes().size < whole.size
    expect send("p16", "FOLLOW") == whole
  })
}

test "when a paper signs in on many connections at once, 16 are left" {
  with_sunday_paper(token => {
    names = List.filled_by(20, i => "p{i}")
    var heard = simulate(only: [], () => tasks.map(names, name => send(name, "PAPER p {token}")))
    for i, name in names {
      // An early one may have stopped listening before it was displaced.
      if heard[i] == "OK" { heard[i] = "OK\n{receive(name)}".trim_end() }
      if heard[i] != "OK\nERR busy" { expect heard[i] == "OK" and send(name, "PING") == "OK" }
    }

    expect heard.count(lines => lines == "OK\nERR busy") == 4
  })
}

test "a client that stops at its bad line gets its earlier replies and its refusal" {
  with_two_dailies(token => {
    var last = write_bytes("rude", "PAPER p {token}\nPING\nHELLO\n", 10s)
    expect last.bytes().utf8_lossy() == "OK\nOK\nERR unknown\n" and last.is_closed()
    last = write_bytes("guesser", "PAPER p wrong\n", 10s)
    expect last.bytes().utf8_lossy() == "ERR denied\n" and last.is_closed()
  })
}

test "a refused paper that's slow to read still gets all of its lines, whoever else is refused" {
  (bad_line, refusal) = each(("HELLO", "ERR unknown"), ("x".repeat(300), "ERR too_long"))
  with_sunday_paper(token => {
    status = visit("p", token, "STATUS")
    count = each(300, 400, 500)  // A socket holds about 300 of those replies.
    _ = write_bytes("slow", "PAPER p {token}\n{"STATUS\n".repeat(count)}{bad_line}\n", 0ms)
    for i in 0..20 { expect_cut_off("stranger{i}", "HELLO", "ERR unknown") }

    expect_closed("slow", "OK\n{"{status}\n".repeat(count)}{refusal}\n")
  })
}

test "editors may have any number of connections" {
  with_server(() => {
    for i in 0..20 { sign_in_editor("desk{i}") }

    expect send("desk", "PING") == "OK"
  })
}

test "a connection that's silent for five minutes is closed with no line, unless it's following" {
  with_following_daily(token => {
    sign_in("idle", "p", token)
    wait(4m + 50s)
    for connection in ["idle", "desk"] { expect not write_bytes(connection, "", 1s).is_closed() }

    wait(10s)
    for connection in ["idle", "desk"] { expect_closed(connection, "") }

    wait(1m)
    expect send("p", "PING") == "OK"
  })
}
