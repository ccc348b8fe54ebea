// Makes the largest changes that the replica has to save, and reads them back after a kill. All of
// the largest group send the fullest report, and one of those also begins the longest plan's view.
//
// It takes about five minutes and 4 GB of memory. Run it in an empty folder, with the path of the
// built replica in PROGRAM and a free port in PORT.
import /test/driver { across_kill, fullest_report, longest_plan, sign_in }

const members = 64

fn change_leader() {
  var leader = sign_in(11)
  leader.ask(longest_plan(10), "WAIT reports")

  report = fullest_report(10)
  for member in 1..members {
    var session = sign_in(member)
    session.ask(report, if member < 22 { "WAIT view" } else { "OK reported" })
  }
}

fn check_saved() {
  var session = sign_in(1)
  session.ask("STATUS", "OK members 64 quorum 43 view 10 leader 11 active")
  session.ask("CONTRADICTIONS", "OK 0")
}

fn main() {
  across_kill(members, before: change_leader, after: check_saved)
}
