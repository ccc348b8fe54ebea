import server/scenarios { checkpoint, close, power_loss, send_sigterm, start, wait, write_bytes }
import ./main { expect_last_reply, receive, send, sign_in, token, with_member_in_debt, with_server }

with scenarios

// ## Lines

test "a session can't become another member, and ends at a line that isn't a command" {
  with_server(() => {
    sign_in("a", 1)
    expect_last_reply("a", "HELLO {token(2)}\nSTATUS\n", "ERR unknown\n")
  })
}

test "a line that isn't a command ends the session, however many words it has" {
  with_server(() => {
    sign_in("a", 1)
    expect_last_reply("a", "x{" x".repeat(400_002)}\nPROPOSE 0 1 x\n", "ERR unknown\n")
  })
}

test "a request that isn't UTF-8 is a wrong argument, and the session goes on" {
  with_server(() => {
    sign_in("a", 1)
    lines = concat(["PROPOSE 0 1 ", [u8(0xff)], "\nPROPOSE 0 1 x\n"])
    expect write_bytes("a", lines, 1s).bytes() == "ERR bad\nOK proposed\n"
  })
}

test "blanks and leading zeros make no difference, but a sign is bad and case matters" {
  with_server(() => {
    for member in 1..=2 { sign_in("{member}", member) }
    expect send("1", "  PROPOSE  00 01 a ") == "OK proposed"
    expect send("2", "PREPARE\t0\t1\ta") == "OK prepared"
    expect send("2", "PREPARE +0 1 a") == "ERR bad"
    expect send("2", "PREPARE 0 001 A") == "ERR contradiction"
    expect send("2", "CONTRADICTIONS") == "OK 1\n1 2 votes 0 1 a A"
  })
}

// ## Long lines

test "a member's unfinished long line holds up neither its broadcasts nor its other sessions" {
  padding = " ".repeat(10_000)
  with_server(() => {
    for name in ["a", "b"] { sign_in(name, 1) }
    expect write_bytes("a", "FOLLOW\nLOG{padding}", 1s).bytes() == "OK following\n"
    expect send("b", "PROPOSE 0 1 x{padding}") == "OK proposed"
    expect receive("a") == "SAY 1 PREPARE 0 1 x"
    expect send("a", "") == "OK 0"
  })
}

test "a long line has a minute to arrive, and may not pause for half of that" {
  (pause, pieces, is_cut_off) = each((20s, 2, false), (20s, 4, true), (35s, 1, true))
  first_line = each("LOG", "FOLLOW")
  with_server(() => {
    sign_in("a", 1)
    _ = send("a", first_line)
    var was_closed = false
    for _ in 0..pieces {
      was_closed = was_closed or write_bytes("a", "LOG{" ".repeat(40_000)}", pause).is_closed()
    }

    expect was_closed == is_cut_off
  })
}

test "a line is read whole, wherever its end falls among the pieces that it's read in" {
  size = each(4_096, 32_768, 65_536) + each(-1, 0, 1, 2)
  ending = each("\n", "\r\n")
  with_server(() => {
    sign_in("a", 1)
    line = "PROPOSE 0 1 xyz".pad_start(size)
    expect send("a", "{line}{ending}FOLLOW") == "OK proposed\nOK following\nSAY 1 PREPARE 0 1 xyz"
  })
}

// ## Several sessions of one member

test "a member with several sessions is counted once" {
  with_server(() => {
    for (name, member) in [("a", 1), ("b", 1), ("c", 2)] { sign_in(name, member) }
    expect send("a", "PROPOSE 0 1 x") == "OK proposed"
    expect send("b", "PREPARE 0 1 x") == "OK proposed"
    expect send("c", "PREPARE 0 1 x") == "OK prepared"
    expect send("a", "COMMIT 0 1 x") == "OK prepared"
    expect send("b", "COMMIT 0 1 x") == "OK prepared"
    expect send("c", "COMMIT 0 1 x") == "OK committed"

    power_loss()
    start([])
    sign_in("d", 3)
    expect send("d", "LOG") == "OK 1\n1 x"
  })
}

test "a member with too many sessions shuts out only itself, until one of them ends" {
  with_server(() => {
    for number in 0..16 { sign_in("liar-{number}", 3) }
    expect_last_reply("extra", "HELLO {token(3)}\nSTATUS\n", "ERR busy\n")
    sign_in("honest", 2)

    close("liar-0")
    wait(1s)
    sign_in("again", 3)
  })
}

// ## Following

test "a follower gets the replica's votes as they're cast, and can pick up where it left off" {
  with_server(() => {
    for (name, member) in [("a", 1), ("b", 2), ("c", 3)] { sign_in(name, member) }
    expect send("b", "FOLLOW") == "OK following"
    expect send("a", "PROPOSE 0 1 x") == "OK proposed"
    expect receive("b") == "SAY 1 PREPARE 0 1 x"
    expect send("b", "PREPARE 0 1 x") == "OK prepared\nSAY 2 COMMIT 0 1 x"
    expect send("c", "FOLLOW 1") == "OK following\nSAY 2 COMMIT 0 1 x"
    expect send("c", "FOLLOW {Int.max_value()}") == "OK following"
    expect receive("a") == ""
  })
}

test "a session that follows from beyond the last broadcast gets only those after its number" {
  with_server(() => {
    for member in [1, 3] { sign_in("{member}", member) }
    expect send("3", "FOLLOW 2") == "OK following"
    for position in 1..=2 { expect send("1", "PROPOSE 0 {position} a") == "OK proposed" }
    expect receive("3") == ""
    expect send("1", "PROPOSE 0 3 a") == "OK proposed"
    expect receive("3") == "SAY 3 PREPARE 0 3 a"
  })
}

// ## Waiting for a share

// Each kind of line, short and long, with its reply once member 1 has proposed x.
fn each_exchange() -> (Text, Text) {
  (line, reply) = each(
    ("STATUS", "OK members 4 quorum 3 view 0 leader 1 active"),
    ("LOG", "OK 0"),
    ("LOG x", "ERR bad"),
    ("FOLLOW", "OK following\nSAY 1 PREPARE 0 1 x"),
    ("PREPARE 0 1 x", "OK prepared"),
    ("REPORT 1", "WAIT view"),
    ("DECIDED 1 x", "WAIT quorum"),
  )
  (line + " ".repeat(each(0, 60_000)), reply)
}

test "a member that's past its share waits, whatever it sends, and then gets the same answer" {
  (line, reply) = each_exchange()
  with_member_in_debt(() => {
    for member in [1, 3] { sign_in("{member}", member) }
    expect send("3", line) == ""
    expect send("1", "PROPOSE 0 1 x") == "OK proposed"
    wait(4m)
    expect receive("3") == ""
    wait(1m)
    expect receive("3") == reply
  })
}

test "the wait for a share doesn't count toward the time that a long line may take to arrive" {
  with_member_in_debt(() => {
    sign_in("a", 3)
    expect write_bytes("a", "LOG{" ".repeat(10_000)}", 1s).bytes() == ""
    wait(5m + 10s)
    expect send("a", "") == "OK 0"
  })
}

test "a shutdown answers ERR down to a line that's waiting for its member's share" {
  (line, _) = each_exchange()
  with_member_in_debt(() => {
    sign_in("a", 3)
    expect send("a", line) == ""
    since = checkpoint()
    send_sigterm()
    expect since.exit_codes() == [0]
    expect receive("a") == "ERR down"
  })
}
