// The leader lies to the built replica at every position, and the replica fills its log from the
// others' DECIDED votes. It's all read back after a kill.
import ./driver { across_kill, longest_plan, positions, request, sign_in }

fn lie() -> Text { "y".repeat(64) }

fn decide_everywhere(members: Int) {
  var leader = sign_in(1)
  leader.vote_everywhere("PROPOSE 0", "OK proposed", rival: lie())
  leader.vote_everywhere("DECIDED", "WAIT quorum", rival: lie())

  // Callers from 2 on vote, so with the replica, each one's number is the count so far.
  for member in 2..members {
    var session = sign_in(member)
    session.vote_everywhere(
      "DECIDED",
      if 3 * member > 2 * members { "OK committed" } else { "WAIT quorum" },
    )
  }
}

fn check_saved() {
  var session = sign_in(2)
  session.ask("CONTRADICTIONS", "OK 0")
  session.expect_full_log()

  session.ask("DISSENT", "OK 1")
  session.expect_line("1 1 {lie()}")
  session.ask(longest_plan(1).replace(request(positions), lie()), "ERR drops {positions}")

  session.ask("FOLLOW {positions}", "OK following")
  session.expect_said_everywhere(positions, "DECIDED")
}

pub fn catch_up(members: Int) {
  across_kill(members, before: () => decide_everywhere(members), after: check_saved)
}

fn main() { catch_up(members: 7) }
