// Has the built replica refuse the largest messages, on real sockets and a real disk, and reads
// the list back after a kill. Each lie is about the last position.
import ./driver {
  across_kill, everywhere, fullest_report, longest_decided, longest_plan, longest_report, positions,
  request, sign_in, start_replica, stop_replica,
}

// Member 1 leads views 12 and 15, but after one vote its quota can't cover the longest plan.
fn refuse_plans() {
  var first = sign_in(1)
  first.ask("PREPARE 12 {positions} x", "WAIT view")
  first.ask(longest_plan(15), "ERR quota")
  first.ask(longest_plan(13), "ERR not_leader")
  first.ask("CONTRADICTIONS", "OK 0")
  first.ask(longest_plan(12), "ERR quota")
}

fn refuse_reports() {
  var second = sign_in(2)
  second.ask("PREPARE 10 {positions} x", "WAIT view")
  second.ask(fullest_report(10), "ERR quota")
  second.ask("CONTRADICTIONS 1", "OK 0")
  second.ask(fullest_report(11), "ERR quota")
}

// The longest report says the same as its last 10,000 votes, and the other 90,000 are left out.
fn refuse_reworded_votes() {
  var third = sign_in(3)
  third.ask("REPORT 10{everywhere("COMMIT 9")}", "WAIT view")
  third.ask(longest_report(10), "WAIT view")
  third.ask("CONTRADICTIONS 2", "OK 0")
}

// Two votes leave too little quota for the rest of the longest DECIDED, so none of it is kept.
fn refuse_decided() {
  server = start_replica(data: "decided", quota: positions)
  var first = sign_in(1), second = sign_in(2)
  first.ask(longest_decided(), "WAIT quorum")
  second.ask("PREPARE 0 1 x", "OK unproposed")
  second.ask("DECIDED {positions} x", "WAIT quorum")
  second.ask(longest_decided(), "ERR quota")
  second.ask("LOG", "OK 0")
  second.ask("CONTRADICTIONS", "OK 1")
  second.expect_line("1 2 decides {positions} x {request(positions)}")
  stop_replica(server)
}

fn check_saved() {
  var session = sign_in(1)
  session.ask("STATUS", "OK members 4 quorum 3 view 0 leader 1 active")
  session.ask("CONTRADICTIONS", "OK 2")
  session.expect_line("1 1 votes 12 {positions} x {request(positions)}")
  session.expect_line("2 2 denies 11 PREPARE 10 {positions} x")
}

fn main() {
  across_kill(
    first_quota: positions + 1,
    before: () => {
      refuse_plans()
      refuse_reports()
      refuse_reworded_votes()
    },
    after: check_saved,
  )

  refuse_decided()
}
