// The deliveries that scenes expect. They're spelled out by hand, so that they share nothing with
// the server's JSON.

// A package of x with an easy puzzle from `queue`, whose body may have been corrected once.
pub fn package_line(
  id: Int,
  issue: Str,
  puzzle: Int,
  solution: Int? = none,
  late: Bool = false,
  corrected_to: Text? = none,
) -> Text {
  version = if corrected_to is none { 1 } else { 2 }
  body = corrected_to else "b{puzzle}"
  var line = "PACKAGE {id} \{\"issue\":\"{issue}\",\"late\":{late},\"items\":[\{\"series\":\"x\","
  line.add("\"puzzle\":\{\"number\":{puzzle},\"version\":{version},")
  line.add("\"difficulty\":1,\"text\":\"{body}\"}")
  if solution is some(n) {
    line.add(",\"solution\":\{\"number\":{n},\"version\":1,\"text\":\"s{n}\"}")
  }

  line + "}]}"
}

// A notice about the first puzzle of x.
pub fn notice_line(id: Int, part: Str, version: Int, text: Str, note: Str? = none) -> Text {
  ending = if note is some(words) { ",\"note\":\"{words}\"}" } else { "}" }
  "CORRECTION {id} \{\"series\":\"x\",\"number\":1,\"part\":\"{part}\",\"version\":{version},"
    + "\"text\":\"{text}\"{ending}"
}

// The body's first correction, for a paper that has had one package.
pub const body_notice: Text = notice_line(2, "body", 2, "B1")

// ## A daily's

pub const first_daily_package: Text = package_line(1, "2030-01-05", puzzle: 1)
pub const second_daily_package: Text = package_line(2, "2030-01-06", puzzle: 2, solution: 1)
pub const daily_withdrawal = `WITHDRAWN 2 {"issues":["2030-01-05"]}`

// What a daily is sent once the first body has been corrected to "B1".
pub const corrected_daily_package: Text =
  package_line(1, "2030-01-05", puzzle: 1, corrected_to: "B1")

// ## The Sunday paper's

pub const first_sunday_package: Text = package_line(1, "2030-01-06", puzzle: 1)
pub const sunday_withdrawal = `WITHDRAWN 2 {"issues":["2030-01-06"]}`
