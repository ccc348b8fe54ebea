// Has the built replica take a whole log in each DECIDED line, and reads it back after a kill.
import ./driver { across_kill, longest_decided, positions, request, sign_in }

// Callers from 2 on vote, so with the replica, each one's number is the count so far.
fn decide(members: Int, last_caller: Int) {
  line = longest_decided()
  for member in 2..=last_caller {
    var session = sign_in(member)
    session.ask("{line} x", "ERR bad")
    session.ask(line, if 3 * member > 2 * members { "OK committed" } else { "WAIT quorum" })
  }
}

fn check_saved() {
  var session = sign_in(2)
  session.ask("CONTRADICTIONS", "OK 0")
  session.expect_full_log()

  session.ask("FOLLOW", "OK following")
  session.expect_said_everywhere(0, "DECIDED")
}

// Member 1 dissents at every position, and member 2 contradicts itself at every one.
fn lie_everywhere() {
  lie = "y".repeat(64)
  lies = "DECIDED 1" + " {lie}".repeat(positions)
  var first = sign_in(1), second = sign_in(2)
  first.ask(lies, "ERR decided")
  first.ask("DISSENT", "OK 1")
  first.expect_line("1 1 {lie}")

  second.ask(lies, "ERR contradiction")
  second.ask("CONTRADICTIONS {positions - 1}", "OK 1")
  second.expect_line("{positions} 2 decides {positions} {request(positions)} {lie}")
}

fn catch_up(members: Int, last_caller: Int) {
  across_kill(
    members,
    data: "group-of-{members}",
    before: () => decide(members, last_caller),
    after: () => {
      check_saved()
      lie_everywhere()
    },
  )
}

fn main() {
  catch_up(members: 7, last_caller: 5)
  catch_up(members: 64, last_caller: 63)
}
