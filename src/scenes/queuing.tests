// Adding puzzles with QUEUE.
import tasks
import server/scenarios { power_loss, start }
import ./client { queue, send, set_clock, sign_in_editor }
import ./setups { with_following_daily, with_series, with_server, with_sunday_paper }

with scenarios

test "puzzles are numbered in the order that they're queued, and survive a power failure" {
  with_server(() => {
    expect queue(1) == "ERR missing series"
    expect send("desk", "SERIES x") == "OK"
    expect queue(1) == "OK 1"
    yule = `{"difficulty":5,"holiday":"2030-12-25","body":"é\n#","solution":"s2"}`
    expect send("desk", "QUEUE x {yule}") == "OK 2"

    power_loss()
    start([])
    sign_in_editor("after")
    expect send("after", "SHOW x 2")
      == `OK {"difficulty":5,"holiday":"2030-12-25","body":{"text":"é\n#","version":1},`
        + `"solution":{"text":"s2","version":1}}`
    expect send("after", "SHOW x 3") == "ERR missing puzzle"
  })
}

test "a malformed puzzle is refused with one line" {
  with_series(puzzles: 0, () => {
    for object in [
      "",
      `{"difficulty":6,"body":"b1","solution":"a"}`,
      `{"difficulty":1,"body":"b1"}`,
      `{"difficulty":1,"body":" ","solution":"a"}`,
      `{"difficulty":1,"body":"A\u001b","solution":"a"}`,
      `{"difficulty":1,"body":"b1","solution":"a","holiday":"2030-02-30"}`,
      `{"difficulty":1,"body":"b1","solution":"a","holi\nday":"2030-12-25"}`,
    ] {
      reply = send("desk", "QUEUE x {object}")
      expect reply.starts_with("ERR bad json ") and reply.lines().size == 1
    }

    expect send("desk", "SHOW x 1") == "ERR missing puzzle"
  })
}

test "a body is a duplicate only if it matches byte for byte" {
  with_following_daily(_ => {
    for (body, reply) in [(`"b1"`, "ERR duplicate x 1"), (`"b1 "`, "OK 4"), (`"b1\n"`, "OK 5")] {
      expect send("desk", `QUEUE x {"difficulty":1,"solution":"s","body":` + body + "}") == reply
    }
  })
}

test "when two editors queue the same puzzle at once, it's queued once" {
  with_series(puzzles: 0, () => {
    sign_in_editor("other")
    replies =
      simulate(only: [], () => tasks.map(["desk", "other"], editor => queue(1, connection: editor)))
    expect replies.sorted() == ["ERR duplicate x 1", "OK 1"]
  })
}

test "a holiday that's past is refused, unless there's another reason to refuse it" {
  with_sunday_paper(_ => {
    expect queue(4, holiday: "2030-01-03") == "ERR bad holiday"
    expect queue(4, holiday: "2030-01-03", series: "y") == "ERR missing series"
    expect queue(4, holiday: "2030-01-04") == "OK 4"
    set_clock("2030-01-05T12:00:00Z")
    expect queue(4, holiday: "2030-01-04") == "ERR duplicate x 4"

    power_loss()
    start([])
    sign_in_editor("after")
    expect send("after", "SHOW x 4").contains(`"holiday":"2030-01-04"`)
    expect queue(5, connection: "after") == "OK 5"
  })
}
