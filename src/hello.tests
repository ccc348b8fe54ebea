import tasks
import server/scenarios { checkpoint, count_writes_containing, send_sigterm, start }
import ./main { expect_last_reply, send, token, with_server }

with scenarios

test "a member signs in, and sees who leads" {
  with_server(() => {
    main.sign_in("a", 2)
    expect send("a", "STATUS now") == "ERR bad"
    expect send("a", "STATUS") == "OK members 4 quorum 3 view 0 leader 1 active"
  })
}

test "nothing runs without a member's token" {
  with_server(() => {
    expect_last_reply("a", "STATUS\nSTATUS\n", "ERR hello\n")
    expect_last_reply("b", "HELLO {token(0)}\nSTATUS\n", "ERR token\n")
    expect_last_reply("c", "HELLO {"x".repeat(16_385)}\nSTATUS\n", "ERR long\n")
  })
}

// The expected replies are fixed, so they're the same whatever member 1's token is. Each of those
// tokens is near one of the guesses in its own way.
test "no reply depends on another member's token, and no token is saved or logged" {
  secret = each("{token(1)}-1", "the-token-of-member-", "THE-TOKEN-OF-MEMBER-1", "9f".repeat(200))
  with_server(() => {
    since = checkpoint()
    start(["TOKENS=1:{secret},2:{token(2)},3:{token(3)}"])
    for index, guess in ["", "1", token(1), "the-token-of-mem", "{token(3)},{token(2)}"] {
      expect_last_reply("guess-{index}", "HELLO {guess}\nSTATUS\n", "ERR token\n")
    }

    // Member 1 lets its token slip in the wrong places too.
    expect_last_reply("slip", "hello {secret}\n", "ERR hello\n")
    expect send("a", "HELLO {secret}") == "OK member 1"
    expect send("a", "PROPOSE 0 1 x") == "OK proposed"
    expect send("a", "PROPOSE 0 1 y") == "ERR contradiction"
    expect send("a", "REPORT 1 PREPARE 0 1 x") == "WAIT view"
    expect_last_reply("a", "HELLO {secret}\n", "ERR unknown\n")

    main.sign_in("b", 2)
    for (line, reply) in [
      ("PROPOSE 0 1 x", "ERR not_leader"),
      ("PREPARE 0 1 x", "OK prepared"),
      ("PREPARE 0 1", "ERR bad"),
      ("PLAN 1 x", "WAIT reports"),
      ("REPORT 1 PREPARE 0 1 x", "OK reported"),
      ("STATUS", "OK members 4 quorum 3 view 1 leader 2 active"),
      ("LOG", "OK 0"),
      ("CONTRADICTIONS", "OK 1\n1 1 votes 0 1 x y"),
      ("FOLLOW 2", "OK following\nSAY 3 REPORT 1 COMMIT 0 1 x\nSAY 4 PREPARE 1 1 x"),
    ] {
      expect send("b", line) == reply
    }

    expect since.places_reached(secret).is_empty()
    expect count_writes_containing(secret) == 0
  })
}

test "a token that's almost right is refused" {
  with_server(() => {
    right = token(1)
    for index, guess in [right[..right.size - 1], "{right}1", "{right} 2", "1:{right}"] {
      expect_last_reply("guess-{index}", "HELLO {guess}\nSTATUS\n", "ERR token\n")
    }
  })
}

test "members who sign in and vote at the same time each speak only for themselves" {
  with_server(() => {
    replies = simulate(only: [], () => tasks.map([1, 2, 3], member => {
      send("{member}", "HELLO {token(member)}\nPREPARE 0 1 x{member}\nPREPARE 0 1 y")
    }))

    expect replies
      == [1, 2, 3].map(member => "OK member {member}\nOK unproposed\nERR contradiction")

    listed = send("1", "CONTRADICTIONS").lines()[1..].map(line => "{line[2..]}")
    expect listed.sorted() == ["1 votes 0 1 x1 y", "2 votes 0 1 x2 y", "3 votes 0 1 x3 y"]
  })
}

test "a member can sign in with a long token" {
  with_server(() => {
    long_token = "9f".repeat(512)
    start(["TOKENS=1:{long_token}"])
    expect send("a", "HELLO {long_token}") == "OK member 1"
  })
}

test "whatever its size, a token either signs its member in or keeps the replica from starting" {
  size = each(1, 1_019, 16_384, 16_385, 100_000)
  secret = "x".repeat(size)
  with_server(() => {
    send_sigterm()
    since = checkpoint()
    start(["TOKENS=1:{secret}"])
    if size <= 16_384 {
      expect send("a", "HELLO {secret}") == "OK member 1"
    } else {
      expect since.exit_codes() == [2]
    }
  })
}
