// A liar rewords a long report, and its quota runs out partway through. That has to be about as
// quick as any other long line, since no other message is handled meanwhile.
import ./driver { everywhere, positions, sign_in, start_replica, stop_replica }

// The replies take well under a second, and this leaves room for a busy machine.
const time_limit = 5s

fn prepares(first_view: Int, last_view: Int) -> Text {
  List
    .filled_by(last_view - first_view + 1, i => everywhere("PREPARE {first_view + i}", "a"))
    .join("")
}

fn expect_quick<E>(work: fn() fails E) {
  started = Clock.monotonic()
  work()
  taken = Clock.monotonic() - started
  if taken > time_limit { panic("the replies took {taken}") }
}

fn reword_with_default_quota() {
  server = start_replica(data: "default")
  var liar = sign_in(3), leader = sign_in(1)
  for view in 23..=302 by 3 {
    liar.ask("PLAN {view}{" a".repeat(positions)}", "WAIT reports")
  }

  needed = everywhere("COMMIT 19", "a")
  liar.ask("REPORT 20{needed}", "WAIT view")
  reworded = "REPORT 20{prepares(10, 18)}{needed}"
  expect_quick(() => {
    liar.send(reworded)
    leader.ask("PROPOSE 0 1 x", "OK proposed")
    liar.expect_line("WAIT view")
  })

  leader.ask("CONTRADICTIONS", "OK 0")
  stop_replica(server)
}

// The quota covers 5,000 of the new votes, and a lie comes long after those.
fn reword_with_a_lie() {
  server = start_replica(data: "lie", quota: 15_002)
  var liar = sign_in(3)
  needed = "{everywhere("COMMIT 19", "a")} PREPARE 18 10000 b"
  liar.ask("REPORT 20{needed}", "WAIT view")
  reworded = "REPORT 20{prepares(11, 18)}{needed}"
  expect_quick(() => liar.ask(reworded, "WAIT view"))

  liar.ask("CONTRADICTIONS", "OK 1")
  liar.expect_line("1 3 votes 18 10000 b a")
  liar.ask("PREPARE 11 5000 a", "WAIT view")
  liar.ask("PREPARE 11 5001 a", "ERR quota")
  stop_replica(server)
}

fn main() {
  reword_with_a_lie()
  reword_with_default_quota()
}
