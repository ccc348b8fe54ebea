// A line counts only once its end has come. These need real sockets and a real memory limit.
import tasks
import ./driver { sign_in, start_replica, stop_replica }

fn hang_up_partway(spaces: Int) {
  server = start_replica(data: "hang-up-{spaces}")
  var first = sign_in(1)
  first.send_unfinished("PROPOSE 0 1 a{" ".repeat(spaces)}")
  first.hang_up()

  var second = sign_in(1)
  second.ask("PROPOSE 0 1 b", "OK proposed")
  second.ask("CONTRADICTIONS", "OK 0")
  stop_replica(server)
}

// There's room for one long line from each member, so one that stalls holds up just that member's
// other long lines.
fn stall_partway() {
  server = start_replica(data: "stall", memory: "300M")
  padding = " ".repeat(5_000)
  var stalled = sign_in(3), behind = sign_in(3), beside = sign_in(3), leader = sign_in(1)
  stalled.send_unfinished("PREPARE 0 1 a{padding}")
  _ = tasks.sleep(1s)
  behind.send("PREPARE 0 1 b{padding}")
  beside.ask("LOG", "OK 0")
  leader.ask("PROPOSE 0 1 a", "OK proposed")
  behind.expect_silence(1s)

  stalled.ask("", "OK prepared")
  behind.expect_line("ERR contradiction")
  stop_replica(server)
}

fn main() {
  for spaces in [0, 40_000] { hang_up_partway(spaces) }
  stall_partway()
}
