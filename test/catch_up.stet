// The leader lies to the built replica at every position, and the replica fills its log from the
// others' DECIDED votes. It's all read back after a kill.
import exec
import ./driver { longest_plan, positions, request, sign_in, start_replica, stop_replica }

fn lie() -> Text { "y".repeat(64) }

fn decide_everywhere(members: Int) {
  var leader = sign_in(1)
  leader.vote_everywhere("PROPOSE 0", "OK proposed", rival: lie())
  leader.vote_everywhere("DECIDED", "WAIT quorum", rival: lie())

  // Callers from 2 on vote, so with the replica, each one's number is the count so far.
  for member in 2..members {
    var session = sign_in(member)
    session.vote_everywhere(
      "DECIDED",
      if 3 * member > 2 * members { "OK committed" } else { "WAIT quorum" },
    )
  }
}

fn check_saved() {
  var session = sign_in(2)
  session.ask("CONTRADICTIONS", "OK 0")
  session.ask("LOG", "OK {positions}")
  for position in 1..=positions { session.expect_line("{position} {request(position)}") }

  session.ask("DISSENT", "OK 1")
  session.expect_line("1 1 {lie()}")
  session.ask(longest_plan(1).replace(request(positions), lie()), "ERR drops {positions}")

  session.ask("FOLLOW {positions}", "OK following")
  for position in 1..=positions {
    session.expect_line("SAY {positions + position} DECIDED {position} {request(position)}")
  }
}

pub fn catch_up(members: Int) {
  first_run = start_replica(members)
  decide_everywhere(members)
  _ = exec.stop(first_run, :kill, 10s)

  second_run = start_replica(members)
  check_saved()
  stop_replica(second_run)
}

fn main() { catch_up(members: 7) }
