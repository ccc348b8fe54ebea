test "a vote can reach the end of each range" {
  request = "~".repeat(64)
  expect parse("COMMIT 1000000000 10000 {request}")
    == :say(:vote(Vote { phase: :commit, view: 1_000_000_000, position: 10_000, request }))
  expect parse("DECIDED 10000 {request}") == :say(:decided(10_000, [request]))
  expect parse("DECIDED 9999 - {request}") == :say(:decided(9_999, ["-", request]))
}

test "a command with a wrong argument is bad" {
  for line in [
    "PREPARE 0 1",
    "PREPARE 0 1 x y",
    "PREPARE -1 1 x",
    "PREPARE 1000000001 1 x",
    "PREPARE 99999999999999999999 1 x",
    "PREPARE 0 0 x",
    "PREPARE 0 10001 x",
    "PREPARE 0 1 é",
    "LOG 1",
    "PLAN",
    "PLAN 0",
    "PLAN 1 é",
    "REPORT",
    "REPORT 0",
    "REPORT 1 PREPARE 0 1",
    "REPORT 1 STATUS 0 1 x",
    "REPORT 1 PREPARE 1 1 x",
    "REPORT 1 DECIDED 1 x",
    "DECIDED",
    "DECIDED 0 1 x",
    "DECIDED 1",
    "DECIDED 1 é",
    "DECIDED 1 x é y",
    "DECIDED 10000 x y",
  ] {
    expect parse(line) fails :bad
  }

  expect parse("PREPARE 0 1 {"x".repeat(65)}") fails :bad
  expect parse("PLAN 1{" x".repeat(10_001)}") fails :bad
  expect parse("DECIDED 1{" x".repeat(10_001)}") fails :bad
}

expect parse(each("", "prepare 0 1 x", "GET / HTTP/1.1")) fails :unknown

fn is_unknown(line: [u8]) -> Bool {
  _ = parse(line) catch e { return e is :unknown }
  false
}

const commands: List<Text> = [
  "PROPOSE", "PREPARE", "COMMIT", "REPORT", "PLAN", "STATUS", "LOG", "CONTRADICTIONS", "FOLLOW",
  "DECIDED", "DISSENT",
]

test "only its first word decides whether a line is a command" (rest: List<u8>) {
  for word in commands {
    expect not is_unknown(concat([word, " ", rest]))
    expect is_unknown(concat([word, "S ", rest]))
  }
}

test "that's so for the longest line too" {
  rest = each(" x", "xx").repeat(max_line_size / 2 - 10)
  expect not is_unknown("REPORT {rest}")
  expect is_unknown("REPORTS {rest}")
}

test "the replica's votes read back as they were cast" (cast: Vote) {
  expect parse(vote_text(cast)) == :say(:vote(cast))
}
