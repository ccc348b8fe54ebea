// A second replica can't open a data folder that's in use, and doesn't disturb the first.
import exec
import ./driver { sign_in, start_replica, start_second_replica, stop_replica }

fn main() {
  server = start_replica(data: "shared")
  var leader = sign_in(1), second = sign_in(2)
  leader.ask("PROPOSE 0 1 a", "OK proposed")

  rival = start_second_replica(data: "shared")
  if exec.wait_for_end(rival) is not :exited(3) { panic("the second replica didn't exit with 3") }

  second.ask("PREPARE 0 1 a", "OK prepared")
  stop_replica(server)
}
