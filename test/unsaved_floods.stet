// A liar floods the replica with lines that save nothing: queries, and long lines that are bad or
// over its quota. It has to get the usual replies, and an honest member has to keep its pace.
import ./driver { fullest_report, longest_decided, positions, request, sign_in }
import ./pace { withstand }

fn fill_log() {
  var first = sign_in(1), second = sign_in(2)
  first.ask(longest_decided(), "WAIT quorum")
  second.ask(longest_decided(), "OK committed")
}

fn flood_with_query(data: Str, query: Str, reply: Str, lines: [Text]) {
  withstand(data, set_up: fill_log, (session, _) => {
    session.ask(query, reply)
    for line in lines { session.expect_line(line) }
  })
}

fn flood_with_line(data: Str, line: Str, reply: Str) {
  withstand(data, quota: positions - 1, (session, _) => session.ask(line, reply))
}

// There's room to handle one such report, but not for each session to hold one. Each sends its next
// before it has the reply to the last.
fn flood_with_little_memory() {
  report = fullest_report(11)
  withstand("little-memory", quota: positions, memory: "250M", (session, _) => {
    for _ in 0..2 { session.send(report) }
    for _ in 0..2 { session.expect_line("ERR quota") }
  })
}

fn main() {
  flood_with_little_memory()

  log = List.filled_by(positions, i => "{i + 1} {request(i + 1)}")
  flood_with_query("log", "LOG", "OK {positions}", log)
  said = List.filled_by(positions, i => "SAY {i + 1} DECIDED {log[i]}")
  flood_with_query("follow", "FOLLOW 0", "OK following", said)

  flood_with_line("bad-decided", "{longest_decided()}x", "ERR bad")
  flood_with_line("bad-report", "{fullest_report(11)}x", "ERR bad")
  flood_with_line("refused-decided", longest_decided(), "ERR quota")
}
