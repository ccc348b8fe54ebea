// Whatever a member's sessions send, and whatever the reply, the replica spends no more than that
// member's share of the time on it. The time is the system's count, and not the replica's own.
import exec
import io
import tasks
import ./driver {
  longest_decided, longest_plan, longest_report, Session, sign_in, start_replica, stop_replica,
}
import ./pace { liar }

const members = 16
const flood_time = 3s

// A member may run a second ahead. The rest is for the lines in hand as it passes its share.
const allowed = flood_time / members + 1s + 1s

// Linux counts in hundredths of a second.
fn time_used(server: exec.Child) -> Duration {
  stat = io.read("/proc/{Exec.pid(server)}/stat").utf8_lossy()
  ticks = stat.words().list()[13..15].sum(word => word.to_int() else panic("it isn't a count"))
  ticks * 10ms
}

// Gives each query something to say.
fn fill_log_and_list() {
  server = start_replica(members)
  for member in 4..=13 {
    var session = sign_in(member)
    session.ask(longest_decided(), if member < 13 { "WAIT quorum" } else { "OK committed" })
  }

  var session = sign_in(4)
  session.ask("DECIDED 1{" x".repeat(1_000)}", "ERR contradiction")
  stop_replica(server)
}

fn keeps_to_share(line: Str, memory: Str? = none) -> Bool {
  server = start_replica(members, quota: 100, memory: memory)
  batch = "{line}\n".repeat(1 + 10_000 / line.size)
  before = time_used(server)
  tasks.limit_waits(flood_time, () => tasks.each_index(16, _ => driver.pour(liar, batch)))
  used = time_used(server) - before
  _ = exec.stop(server, :kill, 10s)

  if used > allowed {
    Log.line("{line.first_bytes(14)}, in {line.size} bytes, took {used}")
  }

  used <= allowed
}

fn main() {
  fill_log_and_list()
  lines: List<Text> = [
    "STATUS",
    "LOG",
    "DISSENT",
    "CONTRADICTIONS",
    "FOLLOW 0",
    "PREPARE 0 1",
    "PLAN 1",
    "STATUS{" ".repeat(9_000_000)}",
    "PREPARE 0 1 x{" ".repeat(9_000_000)}",
    longest_plan(2),
    longest_decided(),
    "{longest_report(11)} x",

    // Each of these ends its session.
    "x".repeat(9_000_000),
    "x".repeat(10_000_001),
  ]
  var outcomes = lines.map(line => keeps_to_share(line))

  // There's too little memory to handle this one, so its session is stopped partway.
  outcomes.push(keeps_to_share(longest_report(11), memory: "100M"))
  if outcomes.has(false) { panic("the liar got more than its share") }
}
