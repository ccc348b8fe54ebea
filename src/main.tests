// These tests run the real main on a simulated network, disk and clock.
import tasks
import server/scenarios {
  checkpoint, close, count_writes_containing, power_loss, send_sigterm, set_disk_fault, start, wait,
  write_bytes,
}

with scenarios

pub fn token(member: Int) -> Text { "the-token-of-member-{member}" }

// Starts a replica in a group of four, and runs `scenario` against it.
pub fn with_server(scenario: fn()) { with_server_on([], scenario) }

fn with_server_on(files: [(Str, [u8])], scenario: fn()) {
  tokens = "TOKENS=1:{token(1)},2:{token(2)},3:{token(3)}"
  scenarios.run(main, settings: [tokens, "--listen", "127.0.0.1:8090"], files: files, scenario)
}

fn with_group(members: Int, scenario: fn()) {
  tokens = List.filled_by(members - 1, i => "{i + 1}:{token(i + 1)}").join(",")
  settings: List<Text> = ["TOKENS={tokens}", "--listen", "127.0.0.1:8090", "--members", "{members}"]
  scenarios.run(main, settings: settings, scenario)
}

// Work takes no time here, so member 3 begins with five minutes to wait. That's longer than any of
// the time limits on reading a line.
fn shares_with_debt(members: GroupSize) -> TimeShares {
  var shares = TimeShares(members)
  shares.charge(3, Clock.monotonic(), 1s + 5m / members)
  shares
}

fn main_with_debt() -> u8 {
  run_replica(shares_with_debt) catch _ { return 1 }
  0
}

pub fn with_member_in_debt(scenario: fn()) {
  tokens = "TOKENS=1:{token(1)},3:{token(3)}"
  scenarios.run(main_with_debt, settings: [tokens, "--listen", "127.0.0.1:8090"], scenario)
}

// Sends a line on the named session, which stays open, and returns the lines that come back.
pub fn send(name: Str, line: Str) -> Text {
  write_bytes(name, "{line}\n", 10s).bytes().utf8_lossy().trim_end()
}

pub fn receive(name: Str) -> Text { write_bytes(name, "", 1s).bytes().utf8_lossy().trim_end() }

pub fn sign_in(name: Str, member: Int) {
  expect send(name, "HELLO {token(member)}") == "OK member {member}"
}

pub fn expect_last_reply(name: Str, lines: Str, expected: Str) {
  reply = write_bytes(name, lines, 1s)
  expect reply.bytes() == expected
  expect reply.is_closed()
}

test "it won't start with an empty token, or with one that two members share" {
  with_server(() => {
    send_sigterm()
    since = checkpoint()
    start([each("TOKENS=1:,2:{token(2)}", "TOKENS=1:{token(1)},2:{token(1)}")])
    expect since.exit_codes() == [2]
  })
}

test "it won't start with a token for a stranger or for itself, or in a group of another size" {
  with_server(() => {
    send_sigterm()
    since = checkpoint()
    start(
      each<List<Text>>(
        ["TOKENS=4:{token(4)}"],
        ["TOKENS=0:{token(0)}"],
        ["--listen", "127.0.0.1:8090", "--members", "5"],
      )
    )
    expect since.exit_codes() == [2]
  })
}

test "it won't start in a group of under 4 members or over 64" {
  scenarios.run(main, autostart: false, () => {
    since = checkpoint()
    start(["TOKENS=1:{token(1)}", "--listen", "127.0.0.1:8090", "--members", "{each(3, 65)}"])
    expect since.exit_codes() == [2]
  })
}

test "a shutdown doesn't wait for an idle member" {
  with_server(() => {
    sign_in("a", 1)
    since = checkpoint()
    send_sigterm()
    expect since.exit_codes() == [0]
    expect checkpoint().at - since.at < 1000
  })
}

test "when a leader proposes three requests at once, only one is backed" {
  with_server(() => {
    for name in ["x", "y", "z"] { sign_in(name, 1) }
    replies =
      simulate(only: [], () => tasks.map(["x", "y", "z"], name => send(name, "PROPOSE 0 1 {name}")))
    expect replies.sorted() == ["ERR contradiction", "ERR contradiction", "OK proposed"]
  })
}

test "a vote that can't be saved isn't acknowledged, and can be sent again" {
  with_server(() => {
    sign_in("a", 1)
    set_disk_fault(:full)
    expect send("a", "PROPOSE 0 1 x") == "ERR down"
    set_disk_fault(:ok)
    expect send("a", "PROPOSE 0 1 x") == "OK proposed"
  })
}

// This runs many times, with a crash, a power loss or a bad disk at each write and sync in turn.
test "whatever fails, the replica never backs two requests for one position under one leader" {
  with_server(() => {
    for (name, member) in [("leader", 1), ("follower", 2)] { sign_in(name, member) }
    expect send("follower", "FOLLOW") == "OK following"
    (reply, pushed) = simulate(() => (send("leader", "PROPOSE 0 1 x"), receive("follower")))

    power_loss()
    start([])
    sign_in("later", 1)
    second_reply = send("later", "PROPOSE 0 1 y")
    said = send("later", "FOLLOW")
    kept_x = second_reply == "ERR contradiction" and said == "OK following\nSAY 1 PREPARE 0 1 x"
    backed_y = second_reply == "OK proposed" and said == "OK following\nSAY 1 PREPARE 0 1 y"
    expect kept_x or (backed_y and reply != "OK proposed" and pushed == "")
  })
}

test "whatever fails, a commit that a member was told of stays, and no plan can drop it" {
  with_server(() => {
    for (name, member) in [("a", 1), ("b", 2)] { sign_in(name, member) }
    expect send("a", "PROPOSE 0 1 x\nCOMMIT 0 1 x") == "OK proposed\nOK proposed"
    expect send("b", "PREPARE 0 1 x") == "OK prepared"
    reply = simulate(() => send("b", "COMMIT 0 1 x"))

    power_loss()
    start([])
    for member in 1..=3 { sign_in("{member}", member) }
    for member in 1..=3 { _ = send("{member}", "REPORT 1") }
    outcome = (send("2", "LOG"), send("2", "PLAN 1"))
    was_lost = outcome == ("OK 0", "OK accepted")
    expect outcome == ("OK 1\n1 x", "ERR drops 1") or (was_lost and reply != "OK committed")
  })
}

test "whatever fails, once a member has seen the replica's report, it casts no vote that it hides" {
  with_server(() => {
    for (name, member) in [("a", 1), ("b", 2), ("c", 3)] { sign_in(name, member) }
    expect send("a", "PROPOSE 0 1 x") == "OK proposed"
    expect send("a", "FOLLOW 1") == "OK following"
    expect send("c", "REPORT 1") == "WAIT view"
    (reply, pushed) = simulate(() => (send("b", "REPORT 1"), receive("a")))

    power_loss()
    start([])
    sign_in("later", 2)
    outcome = (send("later", "PREPARE 0 1 x"), send("later", "FOLLOW 1"))
    has_left = outcome == ("ERR stale", "OK following\nSAY 2 REPORT 1 PREPARE 0 1 x")
    has_stayed = outcome == ("OK prepared", "OK following\nSAY 2 COMMIT 0 1 x")
    expect has_left or (has_stayed and reply != "OK reported" and pushed == "")
  })
}

test "when a vote races the reports that end its view, the replica's report says whether it voted" {
  with_server(() => {
    for member in 1..=3 { sign_in("{member}", member) }
    lines = [("1", "PROPOSE 0 1 x"), ("2", "REPORT 1"), ("3", "REPORT 1")]
    replies = simulate(only: [], () => tasks.map(lines, ((name, line)) => send(name, line)))
    expect replies[1..].sorted() == ["OK reported", "WAIT view"]

    outcome = (replies[0], send("2", "FOLLOW"))
    has_voted = "OK following\nSAY 1 PREPARE 0 1 x\nSAY 2 REPORT 1 PREPARE 0 1 x"
    expect outcome == ("OK proposed", has_voted)
      or outcome == ("ERR stale", "OK following\nSAY 1 REPORT 1")
  })
}

test "a restart can raise the quota" {
  with_server(() => {
    for (quota, reply) in [("0", "ERR quota"), ("1", "OK proposed")] {
      start(["--listen", "127.0.0.1:8090", "--quota", quota])
      sign_in(quota, 1)
      expect send(quota, "PROPOSE 0 1 x") == reply
    }
  })
}

test "a member is still held to the votes in its report after a restart" {
  (earlier, later) = ("REPORT 1 PREPARE 0 1 x", "REPORT 2 COMMIT 0 1 x")
  (first, second) = each((earlier, later), (later, earlier))
  with_server(() => {
    sign_in("a", 3)
    expect send("a", first) == "WAIT view"

    power_loss()
    start([])
    sign_in("b", 3)
    expect send("b", second) == "WAIT view"
    expect send("b", "CONTRADICTIONS") == "OK 1\n1 3 denies 1 COMMIT 0 1 x"
  })
}

test "the line for a refused lie survives a restart, and nothing else of that message does" {
  with_server(() => {
    sign_in("a", 2)
    expect send("a", "PREPARE 0 1 x") == "OK unproposed"
    expect send("a", "PROPOSE 0 1 y") == "ERR not_leader"
    expect send("a", "CONTRADICTIONS") == "OK 1\n1 2 votes 0 1 x y"

    start(["--listen", "127.0.0.1:8090", "--quota", "1"])
    sign_in("b", 3)
    expect send("b", "PREPARE 0 1 x") == "OK unproposed"
    expect send("b", "REPORT 1 PREPARE 0 2 y") == "ERR quota"

    power_loss()
    start(["--listen", "127.0.0.1:8090"])
    for member in 1..=3 { sign_in("{member}", member) }
    expect send("2", "PREPARE 0 1 y") == "ERR contradiction"
    expect send("1", "PROPOSE 0 1 x") == "OK prepared"
    expect send("3", "PREPARE 0 2 z") == "OK unproposed"
    expect send("3", "REPORT 1 PREPARE 0 1 x PREPARE 0 2 z") == "WAIT view"
    expect send("1", "CONTRADICTIONS") == "OK 2\n1 2 votes 0 1 x y\n2 3 denies 1 PREPARE 0 1 x"
  })
}

test "a member whose sessions send refused lies at the same time gets one line" {
  with_server(() => {
    for position in 1..=3 {
      sign_in("{position}", 2)
      expect send("{position}", "PREPARE 0 {position} x") == "OK unproposed"
    }

    replies = simulate(only: [], () => tasks.map([1, 2, 3], position => {
      send("{position}", "PROPOSE 0 {position} y")
    }))

    expect replies.all(reply => reply == "ERR not_leader")
    listed = send("1", "CONTRADICTIONS")
    expect [1, 2, 3].any(position => listed == "OK 1\n1 2 votes 0 {position} x y")
  })
}

test "what the replica has caught up with survives a restart, and so does dissent" {
  with_server(() => {
    for member in 1..=3 { sign_in("{member}", member) }
    expect send("1", "PROPOSE 0 1 y") == "OK proposed"
    expect send("2", "PREPARE 0 1 x") == "OK proposed"
    for _ in 0..2 { expect send("2", "DECIDED 1 x") == "WAIT quorum" }
    expect send("3", "DECIDED 1 x") == "OK committed"
    expect send("1", "DECIDED 1 y") == "ERR decided"

    power_loss()
    start([])
    sign_in("later", 1)
    expect send("later", "LOG") == "OK 1\n1 x"
    expect send("later", "DISSENT") == "OK 1\n1 1 y"
    expect send("later", "CONTRADICTIONS") == "OK 0"
    expect send("later", "FOLLOW") == "OK following\nSAY 1 PREPARE 0 1 y\nSAY 2 DECIDED 1 x"
  })
}

test "in a group of seven, the replica's own DECIDED binds it after a restart, with no log entry" {
  with_group(7, () => {
    for member in 1..=4 { sign_in("{member}", member) }
    expect send("1", "FOLLOW") == "OK following"
    for name in ["2", "3"] { expect send(name, "DECIDED 1 x") == "WAIT quorum" }
    expect receive("1") == ""
    expect send("4", "DECIDED 1 x") == "WAIT quorum"
    expect receive("1") == "SAY 1 DECIDED 1 x"
    expect send("4", "LOG") == "OK 0"

    power_loss()
    start([])
    for (name, member) in [("leader", 1), ("fifth", 5)] { sign_in(name, member) }
    expect send("leader", "PROPOSE 0 1 y") == "ERR decided"
    expect send("fifth", "DECIDED 1 x") == "OK committed"
    expect send("fifth", "FOLLOW") == "OK following\nSAY 1 DECIDED 1 x"
  })
}

test "whatever fails, once a member has seen the replica settle, it settles on nothing else" {
  with_group(7, () => {
    for member in 1..=3 { sign_in("{member}", member) }
    for name in ["1", "2"] { expect send(name, "DECIDED 1 x") == "WAIT quorum" }
    expect send("1", "FOLLOW") == "OK following"
    (reply, pushed) = simulate(() => (send("3", "DECIDED 1 x"), receive("1")))

    power_loss()
    start([])
    for member in 4..=6 { sign_in("{member}", member) }
    for name in ["4", "5"] { _ = send(name, "DECIDED 1 y") }
    outcome = (send("6", "DECIDED 1 y"), send("6", "FOLLOW"))
    kept_x = outcome == ("ERR decided", "OK following\nSAY 1 DECIDED 1 x")
    took_y = outcome == ("WAIT quorum", "OK following\nSAY 1 DECIDED 1 y")
    expect kept_x or (took_y and reply != "WAIT quorum" and pushed == "")
  })
}

test "when a DECIDED races the vote that would commit another request, just one of them wins" {
  with_server(() => {
    for member in 1..=3 { sign_in("{member}", member) }
    expect send("1", "PROPOSE 0 1 y\nCOMMIT 0 1 y") == "OK proposed\nOK proposed"
    expect send("2", "PREPARE 0 1 y") == "OK prepared"
    expect send("1", "DECIDED 1 x") == "WAIT quorum"
    lines = [("2", "COMMIT 0 1 y"), ("3", "DECIDED 1 x")]
    replies = simulate(only: [], () => tasks.map(lines, ((name, line)) => send(name, line)))

    outcome = replies + ["LOG", "DISSENT", "FOLLOW 2"].map(query => send("1", query))
    y_won: List<Text> = [
      "OK committed", "ERR decided", "OK 1\n1 y", "OK 2\n1 1 x\n3 1 x", "OK following",
    ]
    x_won: List<Text> = [
      "OK prepared",
      "OK committed",
      "OK 1\n1 x",
      "OK 0",
      "OK following\nSAY 3 DECIDED 1 x",
    ]
    expect outcome == y_won or outcome == x_won
  })
}

test "a line of DECIDED votes can be sent again, before a restart or after it" {
  with_server(() => {
    for member in 2..=3 { sign_in("{member}", member) }
    for _ in 0..2 { expect send("2", "DECIDED 1 a b c") == "WAIT quorum" }
    expect send("3", "DECIDED 1 a b c") == "OK committed"

    power_loss()
    start([])
    sign_in("later", 2)
    expect send("later", "DECIDED 1 a b c") == "OK committed"
    expect send("later", "LOG") == "OK 3\n1 a\n2 b\n3 c"
    expect send("later", "FOLLOW")
      == "OK following\nSAY 1 DECIDED 1 a\nSAY 2 DECIDED 2 b\nSAY 3 DECIDED 3 c"
  })
}

test "whatever fails, a line of DECIDED votes is saved whole or not at all" {
  with_server(() => {
    for member in 2..=3 { sign_in("{member}", member) }
    expect send("2", "DECIDED 1 a b") == "WAIT quorum"
    expect send("2", "FOLLOW") == "OK following"
    (reply, pushed) = simulate(() => (send("3", "DECIDED 1 a b"), receive("2")))

    power_loss()
    start([])
    sign_in("later", 1)
    outcome = (send("later", "LOG"), send("later", "FOLLOW"))
    was_kept = outcome == ("OK 2\n1 a\n2 b", "OK following\nSAY 1 DECIDED 1 a\nSAY 2 DECIDED 2 b")
    was_lost = outcome == ("OK 0", "OK following")
    expect was_kept or (was_lost and reply != "OK committed" and pushed == "")
  })
}

test "when a member's sessions send overlapping lines at once, it's counted once and isn't listed" {
  with_server(() => {
    lines = [("x", "DECIDED 1 a b"), ("y", "DECIDED 2 b c"), ("z", "DECIDED 1 a b c")]
    for (name, _) in lines { sign_in(name, 2) }
    replies = simulate(only: [], () => tasks.map(lines, ((name, line)) => send(name, line)))
    expect replies.all(reply => reply == "WAIT quorum")

    sign_in("other", 3)
    expect send("other", "LOG\nCONTRADICTIONS") == "OK 0\nOK 0"
    expect send("other", "DECIDED 1 a b c") == "OK committed"
  })
}

// The first build saved these files. It committed x, and then kept these and listed nobody:
//   1 REPORT 1 COMMIT 0 1 x
//   1 REPORT 2 COMMIT 0 1 x COMMIT 0 2 y
//   2 REPORT 1 COMMIT 0 1 x
//   2 REPORT 2 COMMIT 0 1 x PREPARE 0 2 y PREPARE 1 2 y
//   3 REPORT 2 COMMIT 0 1 x
const old_state_0: [u8] = embed "first_build_data/state.0"
const old_state_1: [u8] = embed "first_build_data/state.1"

test "an earlier build's data opens, and its reports bind their members" {
  with_server_on([("data/state.0", old_state_0), ("data/state.1", old_state_1)], () => {
    sign_in("a", 3)
    expect send("a", "LOG") == "OK 1\n1 x"
    expect send("a", "CONTRADICTIONS")
      == "OK 2\n1 2 denies 1 PREPARE 0 2 y\n2 1 denies 1 COMMIT 0 2 y"
    expect send("a", "REPORT 1 PREPARE 0 1 x") == "ERR stale"
    expect send("a", "CONTRADICTIONS 2") == "OK 1\n3 3 denies 1 COMMIT 0 1 x"
  })
}

// The last build without DECIDED saved these files. It committed x at position 1, listed member 1
// for proposing y there too, and backed y at position 2.
const undecided_state_0: [u8] = embed "data_before_decided/state.0"
const undecided_state_1: [u8] = embed "data_before_decided/state.1"

test "data from before DECIDED opens, and the replica catches up from there" {
  with_server_on([("data/state.0", undecided_state_0), ("data/state.1", undecided_state_1)], () => {
    for member in 2..=3 { sign_in("{member}", member) }
    expect send("2", "DECIDED 1 x\nDECIDED 2 z") == "OK committed\nWAIT quorum"
    expect send("3", "DECIDED 2 z\nDECIDED 2 y") == "OK committed\nERR contradiction"

    power_loss()
    start([])
    sign_in("a", 1)
    expect send("a", "LOG") == "OK 2\n1 x\n2 z"
    expect send("a", "CONTRADICTIONS") == "OK 2\n1 1 votes 0 1 x y\n2 3 decides 2 z y"
    expect send("a", "FOLLOW 2")
      == "OK following\nSAY 3 PREPARE 0 2 y\nSAY 4 DECIDED 1 x\nSAY 5 DECIDED 2 z"
  })
}

// The last build with one request in each DECIDED saved these files. Members 2 and 3 had decided a
// at position 1, member 1 had decided x there, and member 2 had decided b at position 2.
const short_state_0: [u8] = embed "data_before_long_decided/state.0"
const short_state_1: [u8] = embed "data_before_long_decided/state.1"

test "data from before the longer DECIDED opens, and a line goes on from its votes" {
  with_server_on([("data/state.0", short_state_0), ("data/state.1", short_state_1)], () => {
    for member in 1..=3 { sign_in("{member}", member) }
    expect send("3", "DECIDED 1 a b") == "OK committed"
    expect send("1", "DECIDED 1 a b") == "ERR contradiction"
    expect send("2", "LOG\nDISSENT") == "OK 2\n1 a\n2 b\nOK 1\n1 1 x"
    expect send("2", "FOLLOW") == "OK following\nSAY 1 DECIDED 1 a\nSAY 2 DECIDED 2 b"
  })
}
