// What the replica keeps through a restart, a power loss or a bad disk.
import server/scenarios { power_loss, set_disk_fault, start }
import ./main { receive, send, sign_in, with_group, with_server }

with scenarios

// ## Restarts

test "a member is still held to the votes in its report after a restart" {
  (earlier, later) = ("REPORT 1 PREPARE 0 1 x", "REPORT 2 COMMIT 0 1 x")
  (first, second) = each((earlier, later), (later, earlier))
  with_server(() => {
    sign_in("a", 3)
    expect send("a", first) == "WAIT view"

    power_loss()
    start([])
    sign_in("b", 3)
    expect send("b", second) == "WAIT view"
    expect send("b", "CONTRADICTIONS") == "OK 1\n1 3 denies 1 COMMIT 0 1 x"
  })
}

test "the line for a refused lie survives a restart, and nothing else of that message does" {
  with_server(() => {
    sign_in("a", 2)
    expect send("a", "PREPARE 0 1 x") == "OK unproposed"
    expect send("a", "PROPOSE 0 1 y") == "ERR not_leader"
    expect send("a", "CONTRADICTIONS") == "OK 1\n1 2 votes 0 1 x y"

    start(["--listen", "127.0.0.1:8090", "--quota", "1"])
    sign_in("b", 3)
    expect send("b", "PREPARE 0 1 x") == "OK unproposed"
    expect send("b", "REPORT 1 PREPARE 0 2 y") == "ERR quota"

    power_loss()
    start(["--listen", "127.0.0.1:8090"])
    for member in 1..=3 { sign_in("{member}", member) }
    expect send("2", "PREPARE 0 1 y") == "ERR contradiction"
    expect send("1", "PROPOSE 0 1 x") == "OK prepared"
    expect send("3", "PREPARE 0 2 z") == "OK unproposed"
    expect send("3", "REPORT 1 PREPARE 0 1 x PREPARE 0 2 z") == "WAIT view"
    expect send("1", "CONTRADICTIONS") == "OK 2\n1 2 votes 0 1 x y\n2 3 denies 1 PREPARE 0 1 x"
  })
}

test "what the replica has caught up with survives a restart, and so does dissent" {
  with_server(() => {
    for member in 1..=3 { sign_in("{member}", member) }
    expect send("1", "PROPOSE 0 1 y") == "OK proposed"
    expect send("2", "PREPARE 0 1 x") == "OK proposed"
    for _ in 0..2 { expect send("2", "DECIDED 1 x") == "WAIT quorum" }
    expect send("3", "DECIDED 1 x") == "OK committed"
    expect send("1", "DECIDED 1 y") == "ERR decided"

    power_loss()
    start([])
    sign_in("later", 1)
    expect send("later", "LOG") == "OK 1\n1 x"
    expect send("later", "DISSENT") == "OK 1\n1 1 y"
    expect send("later", "CONTRADICTIONS") == "OK 0"
    expect send("later", "FOLLOW") == "OK following\nSAY 1 PREPARE 0 1 y\nSAY 2 DECIDED 1 x"
  })
}

test "in a group of seven, the replica's own DECIDED binds it after a restart, with no log entry" {
  with_group(7, () => {
    for member in 1..=4 { sign_in("{member}", member) }
    expect send("1", "FOLLOW") == "OK following"
    for name in ["2", "3"] { expect send(name, "DECIDED 1 x") == "WAIT quorum" }
    expect receive("1") == ""
    expect send("4", "DECIDED 1 x") == "WAIT quorum"
    expect receive("1") == "SAY 1 DECIDED 1 x"
    expect send("4", "LOG") == "OK 0"

    power_loss()
    start([])
    for (name, member) in [("leader", 1), ("fifth", 5)] { sign_in(name, member) }
    expect send("leader", "PROPOSE 0 1 y") == "ERR decided"
    expect send("fifth", "DECIDED 1 x") == "OK committed"
    expect send("fifth", "FOLLOW") == "OK following\nSAY 1 DECIDED 1 x"
  })
}

test "a line of DECIDED votes can be sent again, before a restart or after it" {
  with_server(() => {
    for member in 2..=3 { sign_in("{member}", member) }
    for _ in 0..2 { expect send("2", "DECIDED 1 a b c") == "WAIT quorum" }
    expect send("3", "DECIDED 1 a b c") == "OK committed"

    power_loss()
    start([])
    sign_in("later", 2)
    expect send("later", "DECIDED 1 a b c") == "OK committed"
    expect send("later", "LOG") == "OK 3\n1 a\n2 b\n3 c"
    expect send("later", "FOLLOW")
      == "OK following\nSAY 1 DECIDED 1 a\nSAY 2 DECIDED 2 b\nSAY 3 DECIDED 3 c"
  })
}

// ## A full disk

test "a vote that can't be saved isn't acknowledged, and can be sent again" {
  with_server(() => {
    sign_in("a", 1)
    set_disk_fault(:full)
    expect send("a", "PROPOSE 0 1 x") == "ERR down"
    set_disk_fault(:ok)
    expect send("a", "PROPOSE 0 1 x") == "OK proposed"
  })
}

// ## Any failure
// These run many times, with a crash, a power loss or a bad disk at each write and sync in turn.

test "whatever fails, the replica never backs two requests for one position under one leader" {
  with_server(() => {
    for (name, member) in [("leader", 1), ("follower", 2)] { sign_in(name, member) }
    expect send("follower", "FOLLOW") == "OK following"
    (reply, pushed) = simulate(() => (send("leader", "PROPOSE 0 1 x"), receive("follower")))

    power_loss()
    start([])
    sign_in("later", 1)
    second_reply = send("later", "PROPOSE 0 1 y")
    said = send("later", "FOLLOW")
    kept_x = second_reply == "ERR contradiction" and said == "OK following\nSAY 1 PREPARE 0 1 x"
    backed_y = second_reply == "OK proposed" and said == "OK following\nSAY 1 PREPARE 0 1 y"
    expect kept_x or (backed_y and reply != "OK proposed" and pushed == "")
  })
}

test "whatever fails, a commit that a member was told of stays, and no plan can drop it" {
  with_server(() => {
    for (name, member) in [("a", 1), ("b", 2)] { sign_in(name, member) }
    expect send("a", "PROPOSE 0 1 x\nCOMMIT 0 1 x") == "OK proposed\nOK proposed"
    expect send("b", "PREPARE 0 1 x") == "OK prepared"
    reply = simulate(() => send("b", "COMMIT 0 1 x"))

    power_loss()
    start([])
    for member in 1..=3 { sign_in("{member}", member) }
    for member in 1..=3 { _ = send("{member}", "REPORT 1") }
    outcome = (send("2", "LOG"), send("2", "PLAN 1"))
    was_lost = outcome == ("OK 0", "OK accepted")
    expect outcome == ("OK 1\n1 x", "ERR drops 1") or (was_lost and reply != "OK committed")
  })
}

test "whatever fails, once a member has seen the replica's report, it casts no vote that it hides" {
  with_server(() => {
    for (name, member) in [("a", 1), ("b", 2), ("c", 3)] { sign_in(name, member) }
    expect send("a", "PROPOSE 0 1 x") == "OK proposed"
    expect send("a", "FOLLOW 1") == "OK following"
    expect send("c", "REPORT 1") == "WAIT view"
    (reply, pushed) = simulate(() => (send("b", "REPORT 1"), receive("a")))

    power_loss()
    start([])
    sign_in("later", 2)
    outcome = (send("later", "PREPARE 0 1 x"), send("later", "FOLLOW 1"))
    has_left = outcome == ("ERR stale", "OK following\nSAY 2 REPORT 1 PREPARE 0 1 x")
    has_stayed = outcome == ("OK prepared", "OK following\nSAY 2 COMMIT 0 1 x")
    expect has_left or (has_stayed and reply != "OK reported" and pushed == "")
  })
}

test "whatever fails, once a member has seen the replica settle, it settles on nothing else" {
  with_group(7, () => {
    for member in 1..=3 { sign_in("{member}", member) }
    for name in ["1", "2"] { expect send(name, "DECIDED 1 x") == "WAIT quorum" }
    expect send("1", "FOLLOW") == "OK following"
    (reply, pushed) = simulate(() => (send("3", "DECIDED 1 x"), receive("1")))

    power_loss()
    start([])
    for member in 4..=6 { sign_in("{member}", member) }
    for name in ["4", "5"] { _ = send(name, "DECIDED 1 y") }
    outcome = (send("6", "DECIDED 1 y"), send("6", "FOLLOW"))
    kept_x = outcome == ("ERR decided", "OK following\nSAY 1 DECIDED 1 x")
    took_y = outcome == ("WAIT quorum", "OK following\nSAY 1 DECIDED 1 y")
    expect kept_x or (took_y and reply != "WAIT quorum" and pushed == "")
  })
}

test "whatever fails, a line of DECIDED votes is saved whole or not at all" {
  with_server(() => {
    for member in 2..=3 { sign_in("{member}", member) }
    expect send("2", "DECIDED 1 a b") == "WAIT quorum"
    expect send("2", "FOLLOW") == "OK following"
    (reply, pushed) = simulate(() => (send("3", "DECIDED 1 a b"), receive("2")))

    power_loss()
    start([])
    sign_in("later", 1)
    outcome = (send("later", "LOG"), send("later", "FOLLOW"))
    was_kept = outcome == ("OK 2\n1 a\n2 b", "OK following\nSAY 1 DECIDED 1 a\nSAY 2 DECIDED 2 b")
    was_lost = outcome == ("OK 0", "OK following")
    expect was_kept or (was_lost and reply != "OK committed" and pushed == "")
  })
}
