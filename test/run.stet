// Runs the built replica at its largest sizes, on real sockets and a real disk. It fills the log,
// changes the leader with the longest report and plan, and starts again after a kill.
import ./driver {
  across_kill, everywhere, longest_plan, longest_report, positions, request, sign_in,
}

fn fill_log() {
  var leader = sign_in(1), second = sign_in(2)
  leader.vote_everywhere("PROPOSE 0", "OK proposed")
  second.vote_everywhere("PREPARE 0", "OK prepared")
  leader.vote_everywhere("COMMIT 0", "OK prepared")
  second.vote_everywhere("COMMIT 0", "OK committed")
}

fn change_leader() {
  var leader = sign_in(2), third = sign_in(3)
  third.ask(longest_report(10) + " PREPARE 0 1 {request(1)}", "ERR bad")
  third.ask(longest_report(10), "WAIT view")
  leader.ask("REPORT 10{everywhere("COMMIT 0")}", "OK reported")

  // Member 3 says that it has prepared in view 9, which nobody vouches for.
  plan = longest_plan(10)
  leader.ask(plan, "WAIT unsupported 1")
  var first = sign_in(1)
  first.ask("REPORT 10{everywhere("COMMIT 0")}", "OK reported")
  leader.ask(plan, "OK accepted")
}

fn check_saved() {
  var session = sign_in(1)
  session.ask("STATUS", "OK members 4 quorum 3 view 10 leader 2 active")
  session.ask("CONTRADICTIONS", "OK 0")
  session.expect_full_log()

  report_number = 2 * positions + 1
  session.ask("FOLLOW {report_number - 1}", "OK following")
  session.expect_line("SAY {report_number} REPORT 10{everywhere("COMMIT 0")}")
  session.expect_said_everywhere(report_number, "PREPARE 10")
}

// Only the longest report had member 3's votes from view 0, and its later votes replaced them all.
fn deny_longest_report() {
  var third = sign_in(3)
  third.ask("REPORT 1", "ERR stale")
  third.ask("CONTRADICTIONS", "OK 1")
  third.expect_line("1 3 denies 1 COMMIT 0 1 {request(1)}")

  third.ask(longest_report(11), "WAIT view")
  third.ask("CONTRADICTIONS 1", "OK 0")
}

fn send_longest_line() {
  var session = sign_in(1)
  session.ask("LOG".pad_end(10_000_000), "OK 0")
  session.ask("LOG".pad_end(10_000_000) + "\r", "OK 0")
  session.ask("LOG".pad_end(10_000_001), "ERR long")
}

fn main() {
  across_kill(
    before: () => {
      send_longest_line()
      fill_log()
      change_leader()
    },
    after: () => {
      check_saved()
      deny_longest_report()
    },
  )
}
