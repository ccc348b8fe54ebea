// An honest group with a full log changes its leader until the default quota runs out, and goes on
// with a larger one, as README.md says. It takes a few minutes. Run it as you would
// largest_group.stet.
import tasks
import /test/driver {
  everywhere, longest_plan, positions, request, sign_in, start_replica, stop_replica,
}

const sessions = 10

fn commit_everywhere(view: Int) {
  reply = if view == 0 { "OK unproposed" } else { "OK proposed" }
  tasks.each_index(3 * sessions, index => {
    var session = sign_in(1 + index / sessions)
    for position in 1 + index % sessions..=positions by sessions {
      session.ask("COMMIT {view} {position} {request(position)}", reply)
    }
  })
}

// `replies` are for the three reports and the plan.
fn change_view(view: Int, replies: [Str]) {
  for member in 1..=3 {
    var session = sign_in(member)
    session.ask("REPORT {view}{everywhere("COMMIT {view - 1}")}", replies[member - 1])
  }

  var leader = sign_in(1 + view % 3)
  leader.ask(longest_plan(view), replies[3])
}

fn main() {
  accepted = ["WAIT view", "OK reported", "OK reported", "OK accepted"]
  first_run = start_replica()
  commit_everywhere(0)
  for view in 1..50 {
    change_view(view, accepted)
    commit_everywhere(view)
  }

  change_view(50, ["ERR quota"; 4])
  stop_replica(first_run)

  second_run = start_replica(quota: 2_000_000)
  change_view(50, accepted)
  stop_replica(second_run)
}
