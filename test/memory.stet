// A liar spends its quota in the ways that take the most memory. That has to stay within the figure
// in README.md, and its rule for STET_MEMORY has to leave room for an honest member.
import exec
import io
import tasks
import ./driver { request, sign_in, start_replica, stop_replica }

const bytes_per_vote = 1_000
const base_bytes = 8_000_000  // This is for what the replica needs with no data.
const sessions = 8

pub fn advised_memory(quota: Int) -> Text { "{4 * (1_500 * quota + 250_000_000)}" }

fn resident_bytes(server: exec.Child) -> Int {
  status = io.read("/proc/{Exec.pid(server)}/status").utf8_lossy()
  line = status.lines().first_where(line => line.starts_with("RssAnon:")) else panic("it's missing")
  1_024 * (line.words().get(1)?.to_int() else panic("it isn't a size"))
}

// Checks a replica whose liar has spent its quota, and stops it.
pub fn expect_room(server: exec.Child, quota: Int, position: Int) {
  var leader = sign_in(1)
  leader.ask("PROPOSE 0 {position} x", "OK proposed")
  used = resident_bytes(server) - base_bytes
  if used > quota * bytes_per_vote {
    Log.line("the quota took {used / quota} bytes for each vote")
    panic("that's more than the operator is told")
  }

  stop_replica(server)
}

// Member 3 sends each line, spread over its sessions so that they're saved together.
pub fn send_all(count: Int, expected: Str, line: fn(Int) -> Text) {
  tasks.each_index(sessions, first => {
    var session = sign_in(3)
    for number in first..count by sessions { session.ask(line(number), expected) }
  })
}

// The liar sends reports or plans of `length` entries, about views that it leads. It then adds what
// takes no quota: a proposal and a contradiction in each round.
fn spend_quota(quota: Int, command: Str, length: Int) {
  messages = quota / (length + 1)
  var session = sign_in(3)
  for message in 0..messages {
    view = 2 + 3 * message
    if command == "PLAN" {
      requests = List.filled_by(length, i => request(i)).join(" ")
      session.ask("PLAN {view} {requests}", "WAIT reports")
    } else {
      votes = List.filled_by(length, i => "COMMIT {view} {i + 1} {request(i)}").join(" ")
      session.ask("REPORT {view + 1} {votes}", "WAIT view")
    }
  }

  rounds = messages * length
  send_all(rounds, "WAIT view", i => "PROPOSE {round(i, length)} {request(i % length)}")
  send_all(rounds, "ERR contradiction", i => "COMMIT {round(i, length)} {request(length)}")
}

fn round(number: Int, length: Int) -> Text { "{2 + 3 * (number / length)} {number % length + 1}" }

fn main() {
  quota = 24_600

  // A length just over a power of two leaves the most room unused.
  for (command, length) in [("REPORT", 8_193), ("REPORT", 17), ("PLAN", 8_193)] {
    data = "{command}-{length}"
    first_run = start_replica(data: data, quota: quota, memory: advised_memory(quota))
    spend_quota(quota, command, length)
    stop_replica(first_run)

    // The restart leaves out the memory for handling lines, which would swamp so small a quota.
    expect_room(start_replica(data: data, quota: quota, memory: advised_memory(quota)), quota, 1)
  }
}
