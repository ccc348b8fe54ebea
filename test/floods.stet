// A liar floods the replica with messages that are costly to handle, from many sessions. An honest
// member's votes still have to go through at about their usual pace.
import ./driver { fullest_report, longest_decided, longest_plan, sign_in }
import ./pace { liar, withstand }

// The liar begins with the fullest report, for view 11, which it leads.
fn send_first_report() {
  var session = sign_in(liar)
  session.ask(fullest_report(11), "WAIT view")
}

fn flood_with(name: Str, message: fn(Int) -> Text) {
  withstand(name, set_up: send_first_report, (session, number) => {
    session.send(message(number))
    if session.receive() is "ERR bad" | "ERR down" { panic("the liar's message wasn't handled") }
  })
}

fn main() {
  // Each is checked against the long report, and takes none of the quota.
  flood_with("same-plan", _ => "PLAN 11")

  // Each comes next after the long report, and is compared with all of it.
  flood_with("falling-reports", number => "REPORT {1_000_000 - number}")

  // The other ways to handle a report or a plan, each at its largest.
  (report, plan) = (fullest_report(11), longest_plan(11))
  flood_with("same-report", _ => report)
  flood_with("new-reports", number => report.replace("REPORT 11", "REPORT {12 + number}"))
  flood_with("new-plans", number => plan.replace("PLAN 11", "PLAN {11 + 3 * number}"))

  // Each is looked up at every position, and after the first, takes none of the quota.
  decided = longest_decided()
  flood_with("same-decided", _ => decided)
}
