// Sessions send messages at the same time. Each test runs with its tasks in many orders.
import tasks
import server/scenarios
import ./main { send, sign_in, with_server }

with scenarios

test "when a leader proposes three requests at once, only one is backed" {
  with_server(() => {
    for name in ["x", "y", "z"] { sign_in(name, 1) }
    replies =
      simulate(only: [], () => tasks.map(["x", "y", "z"], name => send(name, "PROPOSE 0 1 {name}")))
    expect replies.sorted() == ["ERR contradiction", "ERR contradiction", "OK proposed"]
  })
}

test "when a vote races the reports that end its view, the replica's report says whether it voted" {
  with_server(() => {
    for member in 1..=3 { sign_in("{member}", member) }
    lines = [("1", "PROPOSE 0 1 x"), ("2", "REPORT 1"), ("3", "REPORT 1")]
    replies = simulate(only: [], () => tasks.map(lines, ((name, line)) => send(name, line)))
    expect replies[1..].sorted() == ["OK reported", "WAIT view"]

    outcome = (replies[0], send("2", "FOLLOW"))
    has_voted = "OK following\nSAY 1 PREPARE 0 1 x\nSAY 2 REPORT 1 PREPARE 0 1 x"
    expect outcome == ("OK proposed", has_voted)
      or outcome == ("ERR stale", "OK following\nSAY 1 REPORT 1")
  })
}

test "a member whose sessions send refused lies at the same time gets one line" {
  with_server(() => {
    for position in 1..=3 {
      sign_in("{position}", 2)
      expect send("{position}", "PREPARE 0 {position} x") == "OK unproposed"
    }

    replies = simulate(only: [], () => tasks.map([1, 2, 3], position => {
      send("{position}", "PROPOSE 0 {position} y")
    }))

    expect replies.all(reply => reply == "ERR not_leader")
    listed = send("1", "CONTRADICTIONS")
    expect [1, 2, 3].any(position => listed == "OK 1\n1 2 votes 0 {position} x y")
  })
}

test "when a DECIDED races the vote that would commit another request, just one of them wins" {
  with_server(() => {
    for member in 1..=3 { sign_in("{member}", member) }
    expect send("1", "PROPOSE 0 1 y\nCOMMIT 0 1 y") == "OK proposed\nOK proposed"
    expect send("2", "PREPARE 0 1 y") == "OK prepared"
    expect send("1", "DECIDED 1 x") == "WAIT quorum"
    lines = [("2", "COMMIT 0 1 y"), ("3", "DECIDED 1 x")]
    replies = simulate(only: [], () => tasks.map(lines, ((name, line)) => send(name, line)))

    outcome = replies + ["LOG", "DISSENT", "FOLLOW 2"].map(query => send("1", query))
    y_won: List<Text> = [
      "OK committed", "ERR decided", "OK 1\n1 y", "OK 2\n1 1 x\n3 1 x", "OK following",
    ]
    x_won: List<Text> = [
      "OK prepared",
      "OK committed",
      "OK 1\n1 x",
      "OK 0",
      "OK following\nSAY 3 DECIDED 1 x",
    ]
    expect outcome == y_won or outcome == x_won
  })
}

test "when a member's sessions send overlapping lines at once, it's counted once and isn't listed" {
  with_server(() => {
    lines = [("x", "DECIDED 1 a b"), ("y", "DECIDED 2 b c"), ("z", "DECIDED 1 a b c")]
    for (name, _) in lines { sign_in(name, 2) }
    replies = simulate(only: [], () => tasks.map(lines, ((name, line)) => send(name, line)))
    expect replies.all(reply => reply == "WAIT quorum")

    sign_in("other", 3)
    expect send("other", "LOG\nCONTRADICTIONS") == "OK 0\nOK 0"
    expect send("other", "DECIDED 1 a b c") == "OK committed"
  })
}
