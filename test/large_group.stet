// Changes the leader of a group of twelve, whose members all have the longest report. Each report
// adds to 100,000 rounds that hold the others' votes, so the later ones have the most to save.
import exec
import ./driver { longest_plan, longest_report, sign_in, start_replica, stop_replica }

const members = 12

fn change_leader() {
  report = longest_report(11)

  // Four callers move the replica, and eight make a quorum with it.
  for member in 1..=8 {
    var session = sign_in(member)
    session.ask(report, if member < 4 { "WAIT view" } else { "OK reported" })
  }

  var leader = sign_in(1)
  leader.ask(longest_plan(11), "OK accepted")
}

fn main() {
  first_run = start_replica(members)
  change_leader()
  _ = exec.stop(first_run, :kill, 10s)

  second_run = start_replica(members)
  var session = sign_in(1)
  session.ask("STATUS", "OK members 12 quorum 9 view 11 leader 1 active")
  session.ask("CONTRADICTIONS", "OK 0")
  stop_replica(second_run)
}
