// Starts the built replica and talks to it, for the scripts in this folder.
import exec
import net
import settings
import tasks
import server/listener

pub const positions = 10_000
pub const default_quota = 1_000_000
const batch_size = 100  // Replies are read after this many lines, so neither side's buffer fills.
const token_prefix: Literal = "the-token-of-member-"

fn port() -> net.Port { settings.port("PORT") else panic("PORT isn't set") }

// Returns once the replica is listening. `memory` is its STET_MEMORY.
pub fn start_replica(
  members: Int = 4,
  data: Str = "data",
  quota: Int = default_quota,
  memory: Str? = none,
) -> exec.Child {
  server = launch(port(), members, data, quota, memory)
  if Exec.stream(server, :output)?.next() is none { panic("the replica didn't listen") }
  server
}

// Starts a replica of a group of four on the next port, and doesn't wait for it to listen.
pub fn start_second_replica(data: Str) -> exec.Child {
  launch(port() + 1, 4, data, default_quota, none)
}

fn launch(at: net.Port, members: Int, data: Str, quota: Int, memory: Str?) -> exec.Child {
  program = Env.get("PROGRAM") else panic("PROGRAM isn't set")
  command = exec.any_program(program, [
    "--listen",
    "127.0.0.1:{at}",
    "--members",
    "{members}",
    "--data",
    data,
    "--quota",
    "{quota}",
  ])
  tokens = List.filled_by(members - 1, i => "{i + 1}:{token_prefix}{i + 1}").join(",")
  var env: List<exec.Variable> = [exec.Variable { name: "TOKENS", value: tokens }]
  if memory is some(limit) {
    env.push(exec.Variable { name: "STET_MEMORY", value: limit })
  }

  :started(server) = exec.start(command, exec.Start { output: :pipe, error: :inherit, env })
    else panic("the replica didn't start")

  server
}

pub fn stop_replica(server: exec.Child) {
  if exec.stop(server, :term, 10s) is not :exited(0) { panic("the replica didn't stop cleanly") }
}

// Runs `before` against a new replica, kills that, and runs `after` against another on its data.
// The second has the default quota.
pub fn across_kill<E>(
  members: Int = 4,
  data: Str = "data",
  first_quota: Int = default_quota,
  before: fn() fails E,
  after: fn() fails E,
) {
  first_run = start_replica(members, data, first_quota)
  before()
  _ = exec.stop(first_run, :kill, 10s)

  second_run = start_replica(members, data)
  after()
  stop_replica(second_run)
}

pub type Session { socket: net.Conn, connection: listener.Connection }

pub fn sign_in(member: Int, timeout: Duration = 60s) -> Session {
  socket = net.connect("127.0.0.1", port())
  connection = listener.wrap_outgoing(socket.id(), timeout)
  var session = Session { socket, connection }
  session.ask("HELLO {token_prefix}{member}", "OK member {member}")
  session
}

pub fn Session.send(edit self, line: Str) { @connection.send("{line}\n") }

pub fn Session.send_unfinished(edit self, line: Str) { @connection.send(line) }

// Closes the caller's side, and expects the replica to close its own with nothing more said.
pub fn Session.hang_up(edit self) {
  Net.shutdown(@socket)
  if @socket.next() is not none { panic("the replica said more") }
}

pub fn Session.expect_silence(edit self, time: Duration) {
  if tasks.within(time, () => @socket.next() catch _ { none }) is not :cut_short(none) {
    panic("the replica didn't keep the session waiting")
  }
}

pub fn Session.receive(edit self) -> Text { @connection.read_line(10_000_000).utf8_lossy() }

pub fn Session.expect_line(edit self, expected: Str) {
  line = @receive()
  if line != expected {
    panic("got {line.first_bytes(100)}, and not {expected.first_bytes(100)}")
  }
}

pub fn Session.ask(edit self, line: Str, expected: Str) {
  @send(line)
  @expect_line(expected)
}

// Sends the text over and over, until it's canceled. It drops the replies without waiting for them,
// and signs in again if the session ends.
pub fn pour(member: Int, text: Str) {
  while not tasks.is_canceled() {
    session = sign_in(member) catch _ { return }
    tasks.cancel_when(
      () => {
        while (session.socket.next() catch _ { none }) is not none {}
      },
      () => {
        loop {
          session.socket.add(text) catch _ { return }
        }
      },
    )
  }
}

// Sends `prefix`, such as "COMMIT 0", with each position and its request, or else with `rival`.
pub fn Session.vote_everywhere(edit self, prefix: Str, expected: Str, rival: Str? = none) {
  for first in 1..=positions by batch_size {
    for position in first..first + batch_size {
      @send("{prefix} {position} {rival else request(position)}")
    }

    for _ in 0..batch_size { @expect_line(expected) }
  }
}

// Expects the log to have each position's request.
pub fn Session.expect_full_log(edit self) {
  @ask("LOG", "OK {positions}")
  for position in 1..=positions { @expect_line("{position} {request(position)}") }
}

// Expects the replica's messages after that number to be `prefix` with each position's request.
pub fn Session.expect_said_everywhere(edit self, after: Int, prefix: Str) {
  for position in 1..=positions {
    @expect_line("SAY {after + position} {prefix} {position} {request(position)}")
  }
}

// Each position has its own request, of the largest size.
pub fn request(position: Int) -> Text { position.zero_pad(64) }

// A report's votes, each after a space. They're the ones that `vote_everywhere` would send.
pub fn everywhere(prefix: Str, rival: Str? = none) -> Text {
  List.filled_by(positions, i => " {prefix} {i + 1} {rival else request(i + 1)}").join("")
}

// It has a vote to commit at every position in each of the first ten views.
pub fn longest_report(view: Int) -> Text {
  "REPORT {view}" + List.filled_by(10, earlier => everywhere("COMMIT {earlier}")).join("")
}

// It's as long, but each view has other requests, so the replica keeps all of its votes. The last
// view's are those in `longest_plan`.
pub fn fullest_report(view: Int) -> Text {
  votes = List.filled_by(
    10 * positions,
    i => " COMMIT {9 - i / positions} {i % positions + 1} {request(i + 1)}",
  )
  "REPORT {view}{votes.join("")}"
}

pub fn longest_plan(view: Int) -> Text { "PLAN {view} {whole_log()}" }
pub fn longest_decided() -> Text { "DECIDED 1 {whole_log()}" }

fn whole_log() -> Text { List.filled_by(positions, i => request(i + 1)).join(" ") }
