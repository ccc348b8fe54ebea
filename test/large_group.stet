// Changes the leader of a group of twelve, whose members all have the longest report. Each report
// adds to 100,000 rounds that hold the others' votes, so the later ones have the most to save.
import ./driver { across_kill, longest_plan, longest_report, sign_in }

const members = 12

fn change_leader() {
  report = longest_report(11)

  // Four callers move the replica, and eight make a quorum with it.
  for member in 1..=8 {
    var session = sign_in(member)
    session.ask(report, if member < 4 { "WAIT view" } else { "OK reported" })
  }

  var leader = sign_in(1)
  leader.ask(longest_plan(11), "OK accepted")
}

fn check_saved() {
  var session = sign_in(1)
  session.ask("STATUS", "OK members 12 quorum 9 view 11 leader 1 active")
  session.ask("CONTRADICTIONS", "OK 0")
}

fn main() {
  across_kill(members, before: change_leader, after: check_saved)
}
