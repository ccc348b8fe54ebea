// Runs the built replica at its largest sizes, on real sockets and a real disk. It fills the log,
// changes the leader with the longest report and plan, and starts again after a kill.
import exec
import net
import settings
import server/listener

const positions = 10_000
const batch_size = 100  // Replies are read after this many lines, so neither side's buffer fills.
const token_prefix: Literal = "the-token-of-member-"

fn request(position: Int) -> Text { position.zero_pad(64) }

fn start_replica(port: net.Port) -> exec.Child {
  program = Env.get("PROGRAM") else panic("PROGRAM isn't set")
  command = exec.any_program(program, ["--listen", "127.0.0.1:{port}"])
  tokens = exec.EnvVar {
    name: "TOKENS",
    value: "1:{token_prefix}1,2:{token_prefix}2,3:{token_prefix}3",
  }

  :started(server) = exec.start(command, exec.Start {
    output: :pipe,
    error: :inherit,
    settings: [tokens],
  }) else panic("the replica didn't start")

  if Exec.stream(server, :output)?.next() is none { panic("the replica didn't listen") }
  server
}

type Session { socket: net.Conn, connection: listener.Connection }

fn sign_in(port: net.Port, member: Int) -> Session {
  socket = net.connect("127.0.0.1", port)
  connection = listener.wrap_outgoing(socket.id(), 60s)
  var session = Session { socket, connection }
  session.ask("HELLO {token_prefix}{member}", "OK member {member}")
  session
}

fn Session.expect_line(edit self, expected: Str) {
  line = @connection.read_line(10_000_000).utf8_lossy()
  if line != expected {
    panic("got {line.first_bytes(100)}, and not {expected.first_bytes(100)}")
  }
}

fn Session.ask(edit self, line: Str, expected: Str) {
  @connection.send("{line}\n")
  @expect_line(expected)
}

fn Session.vote_everywhere(edit self, phase: Str, expected: Str) {
  for first in 1..=positions by batch_size {
    for position in first..first + batch_size {
      @connection.send("{phase} 0 {position} {request(position)}\n")
    }

    for _ in 0..batch_size { @expect_line(expected) }
  }
}

// A vote to commit at every position, each after a space.
fn commits(view: Int) -> Text {
  List.filled_by(positions, i => " COMMIT {view} {i + 1} {request(i + 1)}").join("")
}

fn fill_log(port: net.Port) {
  var leader = sign_in(port, 1), second = sign_in(port, 2)
  leader.vote_everywhere("PROPOSE", "OK proposed")
  second.vote_everywhere("PREPARE", "OK prepared")
  leader.vote_everywhere("COMMIT", "OK prepared")
  second.vote_everywhere("COMMIT", "OK committed")
}

fn change_leader(port: net.Port) {
  var leader = sign_in(port, 2), third = sign_in(port, 3)
  longest_report = "REPORT 10" + List.filled_by(10, view => commits(view)).join("")
  third.ask(longest_report + " PREPARE 0 1 {request(1)}", "ERR bad")
  third.ask(longest_report, "WAIT view")
  leader.ask("REPORT 10{commits(0)}", "OK reported")

  // Member 3 says that it has prepared in view 9, which nobody vouches for.
  plan = "PLAN 10 " + List.filled_by(positions, i => request(i + 1)).join(" ")
  leader.ask(plan, "WAIT unsupported 1")
  var first = sign_in(port, 1)
  first.ask("REPORT 10{commits(0)}", "OK reported")
  leader.ask(plan, "OK accepted")
}

fn check_saved(port: net.Port) {
  var session = sign_in(port, 1)
  session.ask("STATUS", "OK members 4 quorum 3 view 10 leader 2 active")
  session.ask("CONTRADICTIONS", "OK 0")
  session.ask("LOG", "OK {positions}")
  for position in 1..=positions { session.expect_line("{position} {request(position)}") }

  report_number = 2 * positions + 1
  session.ask("FOLLOW {report_number - 1}", "OK following")
  session.expect_line("SAY {report_number} REPORT 10{commits(0)}")
  for position in 1..=positions {
    session.expect_line("SAY {report_number + position} PREPARE 10 {position} {request(position)}")
  }
}

// Only the longest report had member 3's votes from view 0, and its later votes replaced them all.
fn deny_longest_report(port: net.Port) {
  var third = sign_in(port, 3)
  third.ask("REPORT 1", "ERR stale")
  third.ask("CONTRADICTIONS", "OK 1")
  third.expect_line("1 3 denies 1 COMMIT 0 1 {request(1)}")

  third.ask("REPORT 11{List.filled_by(10, view => commits(view)).join("")}", "WAIT view")
  third.ask("CONTRADICTIONS 1", "OK 0")
}

fn main() {
  port = settings.port("PORT") else panic("PORT isn't set")
  first_run = start_replica(port)
  fill_log(port)
  change_leader(port)
  _ = exec.stop(first_run, :kill, 10s)

  second_run = start_replica(port)
  check_saved(port)
  deny_longest_report(port)
  if exec.stop(second_run, :term, 10s) is not :exited(0) {
    panic("the replica didn't stop cleanly")
  }
}
