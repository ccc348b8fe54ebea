// A liar fills half of the memory within its quota, and then floods the replica with the longest
// reports. It takes a minute or two. Run it as you would largest_group.stet.
import /test/driver { fullest_report, longest_plan, sign_in }
import /test/pace { liar, withstand }

fn spend_quota() {
  var session = sign_in(liar)
  for view in 26..=320 by 3 { session.ask(longest_plan(view), "WAIT reports") }
}

fn main() {
  report = fullest_report(11)
  for limit in ["900M", "800M"] {
    withstand(limit, memory: limit, set_up: spend_quota, (session, _) => {
      session.ask(report, "ERR quota")
    })
  }
}
