fn is_refused(line: Str) -> Bool {
  _ = parse_editor_request(line) catch Rejection(reason) { return reason is :bad(_) }
  false
}

fn with_body(size: Int) -> Text {
  `QUEUE a {"difficulty":1,"solution":"s","body":"` + "x".repeat(size) + `"}`
}

fn with_series(count: Int) -> Text {
  series = List.filled_by(count, i => `"s` + "{i}" + `":{}`).join(",")
  `ENROLL a {"calendar":{"zone":"UTC","days":["mon"],"lead_hours":1},"series":{` + series + "}}"
}

test "each limit lets in its largest value, and no more" {
  expect not is_refused(with_body(32_768)) and is_refused(with_body(32_769))
  expect not is_refused(with_series(20)) and is_refused(with_series(21))
  expect not is_refused("SERIES {"x".repeat(40)}") and is_refused("SERIES {"x".repeat(41)}")
  expect not is_refused("SHOW a 20000") and is_refused("SHOW a 20001")
  expect not is_refused("SHORTAGES 366") and is_refused("SHORTAGES 367")
}

test "a malformed argument is refused" {
  expect is_refused(
    each(
      "SHOW a 0",
      "SHOW a -1",
      "SHOW a 99999999999999999999",
      `SHOW a 1 {}`,
      "CANCEL a 2030-1-2",
      "CORRECT a 1",
      `CORRECT a 1 {"body":"x"} more`,
      with_series(2).replace("s1", "s0"),
      with_series(1).replace("s0", "S 0"),
    )
  )
}

test "no line makes a parser panic, or gets a rejection of several lines" (rest: List<u8>) {
  line = concat([each("", "PAPER ", "CANCEL ", "CONFIRM ", "QUEUE a ", `ENROLL a {"`), rest])
  _ = parse_sign_in(line) catch reason { expect not reason.reply().has('\n') }
  _ = parse_editor_request(line) catch reason { expect not reason.reply().has('\n') }
  _ = parse_paper_request(line) catch reason { expect not reason.reply().has('\n') }
}
