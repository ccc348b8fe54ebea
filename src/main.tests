// Runs the real main on a simulated network, disk and clock. The tests here are of starting and
// stopping. hello.tests, session.tests, crashes.tests, races.tests and old_data.tests have the
// rest.
import server/scenarios { checkpoint, send_sigterm, start, write_bytes }

with scenarios

// ## Helpers

pub fn token(member: Int) -> Text { "the-token-of-member-{member}" }

// Starts a replica in a group of four, and runs `scenario` against it.
pub fn with_server(scenario: fn()) { with_server_on([], scenario) }

pub fn with_server_on(files: [(Str, [u8])], scenario: fn()) {
  tokens = "TOKENS=1:{token(1)},2:{token(2)},3:{token(3)}"
  scenarios.run(main, settings: [tokens, "--listen", "127.0.0.1:8090"], files: files, scenario)
}

pub fn with_group(members: Int, scenario: fn()) {
  tokens = List.filled_by(members - 1, i => "{i + 1}:{token(i + 1)}").join(",")
  settings: List<Text> = ["TOKENS={tokens}", "--listen", "127.0.0.1:8090", "--members", "{members}"]
  scenarios.run(main, settings: settings, scenario)
}

// Work takes no time here, so member 3 begins with five minutes to wait. That's longer than any of
// the time limits on reading a line.
fn shares_with_debt(members: GroupSize) -> TimeShares {
  var shares = TimeShares(members)
  shares.charge(3, Clock.monotonic(), 1s + 5m / members)
  shares
}

fn main_with_debt() -> u8 {
  run_replica(shares_with_debt) catch _ { return 1 }
  0
}

pub fn with_member_in_debt(scenario: fn()) {
  tokens = "TOKENS=1:{token(1)},3:{token(3)}"
  scenarios.run(main_with_debt, settings: [tokens, "--listen", "127.0.0.1:8090"], scenario)
}

// Sends a line on the named session, which stays open, and returns the lines that come back.
pub fn send(name: Str, line: Str) -> Text {
  write_bytes(name, "{line}\n", 10s).bytes().utf8_lossy().trim_end()
}

pub fn receive(name: Str) -> Text { write_bytes(name, "", 1s).bytes().utf8_lossy().trim_end() }

pub fn sign_in(name: Str, member: Int) {
  expect send(name, "HELLO {token(member)}") == "OK member {member}"
}

pub fn expect_last_reply(name: Str, lines: Str, expected: Str) {
  reply = write_bytes(name, lines, 1s)
  expect reply.bytes() == expected
  expect reply.is_closed()
}

// ## Starting and stopping

test "it won't start with an empty token, or with one that two members share" {
  with_server(() => {
    send_sigterm()
    since = checkpoint()
    start([each("TOKENS=1:,2:{token(2)}", "TOKENS=1:{token(1)},2:{token(1)}")])
    expect since.exit_codes() == [2]
  })
}

test "it won't start with a token for a stranger or for itself, or in a group of another size" {
  with_server(() => {
    send_sigterm()
    since = checkpoint()
    start(
      each<List<Text>>(
        ["TOKENS=4:{token(4)}"],
        ["TOKENS=0:{token(0)}"],
        ["--listen", "127.0.0.1:8090", "--members", "5"],
      )
    )
    expect since.exit_codes() == [2]
  })
}

test "it won't start in a group of under 4 members or over 64" {
  scenarios.run(main, autostart: false, () => {
    since = checkpoint()
    start(["TOKENS=1:{token(1)}", "--listen", "127.0.0.1:8090", "--members", "{each(3, 65)}"])
    expect since.exit_codes() == [2]
  })
}

test "a shutdown doesn't wait for an idle member" {
  with_server(() => {
    sign_in("a", 1)
    since = checkpoint()
    send_sigterm()
    expect since.exit_codes() == [0]
    expect checkpoint().at - since.at < 1000
  })
}

test "a restart can raise the quota" {
  with_server(() => {
    for (quota, reply) in [("0", "ERR quota"), ("1", "OK proposed")] {
      start(["--listen", "127.0.0.1:8090", "--quota", quota])
      sign_in(quota, 1)
      expect send(quota, "PROPOSE 0 1 x") == reply
    }
  })
}
