// A liar floods the replica with messages that are costly to handle, from many sessions. An honest
// member's votes still have to go through at about their usual pace.
import ./driver {
  fullest_report, longest_decided, longest_plan, sign_in, start_replica, stop_replica,
}
import ./pace { expect_pace_kept, liar }

// The liar begins with the fullest report, for view 11, which it leads.
fn send_first_report() {
  var session = sign_in(liar)
  session.ask(fullest_report(11), "WAIT view")
}

fn withstand(name: Str, message: fn(Int) -> Text) {
  server = start_replica(data: name)
  send_first_report()
  expect_pace_kept((session, number) => {
    session.send(message(number))
    if session.receive() is "ERR bad" | "ERR down" { panic("the liar's message wasn't handled") }
  })

  stop_replica(server)
}

fn main() {
  // Each is checked against the long report, and takes none of the quota.
  withstand("same-plan", _ => "PLAN 11")

  // Each comes next after the long report, and is compared with all of it.
  withstand("falling-reports", number => "REPORT {1_000_000 - number}")

  // The other ways to handle a report or a plan, each at its largest.
  (report, plan) = (fullest_report(11), longest_plan(11))
  withstand("same-report", _ => report)
  withstand("new-reports", number => report.replace("REPORT 11", "REPORT {12 + number}"))
  withstand("new-plans", number => plan.replace("PLAN 11", "PLAN {11 + 3 * number}"))

  // Each is looked up at every position, and after the first, takes none of the quota.
  decided = longest_decided()
  withstand("same-decided", _ => decided)
}
