// A liar spends the whole default quota on reports, and then contradicts each of their votes, with
// the STET_MEMORY that README.md advises. It takes a few minutes. Run it as you would
// largest_group.stet.
import /test/driver { positions, request, sign_in, start_replica }
import /test/memory { advised_memory, expect_room, send_all }

const quota = 1_000_000
const reports = 99

fn commit(number: Int, said: Str) -> Text {
  "COMMIT {number / positions} {number % positions + 1} {said}"
}

fn spend_quota() {
  var session = sign_in(3)
  for view in 1..=reports {
    first = (view - 1) * positions
    votes = List.filled_by(positions, i => commit(first + i, request(first + i)))
    session.ask("REPORT {view} {votes.join(" ")}", "WAIT view")
  }

  send_all(reports * positions, "ERR contradiction", i => commit(i, request(quota + i)))
}

fn main() {
  first_run = start_replica(memory: advised_memory(quota))
  spend_quota()
  expect_room(first_run, quota, 2)
  expect_room(start_replica(memory: advised_memory(quota)), quota, 3)
}
