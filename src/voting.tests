import ./script { commit_x, play, replica_after }

// ## Moving a request on

test "a request moves through the three phases, and into the log" {
  var replica = replica_after(commit_x)
  play(edit replica, """
    3 COMMIT 0 1 x -> OK committed
    1 PROPOSE 0 2 y -> OK proposed
    3 LOG -> OK 1 | 1 x
    3 FOLLOW -> OK following | SAY 1 PREPARE 0 1 x | SAY 2 COMMIT 0 1 x | SAY 3 PREPARE 0 2 y
    """)
}

test "votes that come before the proposal count once it arrives" {
  _ = replica_after("""
    2 COMMIT 0 7 x -> OK unproposed
    3 COMMIT 0 7 x -> OK unproposed
    2 PREPARE 0 7 x -> OK unproposed
    3 PREPARE 0 7 x -> OK unproposed
    1 PREPARE 0 7 x -> OK unproposed
    1 LOG -> OK 0
    1 PROPOSE 0 7 x -> OK committed
    1 LOG -> OK 1 | 7 x
    """)
}

test "only the leader proposes, and only its first proposal for a position is backed" {
  _ = replica_after("""
    2 PROPOSE 0 1 y -> ERR not_leader
    1 PROPOSE 0 1 x -> OK proposed
    1 PROPOSE 0 1 y -> ERR contradiction
    2 PREPARE 0 1 y -> OK proposed
    3 PREPARE 0 1 y -> OK proposed
    2 COMMIT 0 1 y -> OK proposed
    3 COMMIT 0 1 y -> OK proposed
    1 FOLLOW -> OK following | SAY 1 PREPARE 0 1 x
    1 LOG -> OK 0
    """)
}

test "votes in another view or for another position don't count" {
  _ = replica_after("""
    1 PROPOSE 0 1 x -> OK proposed
    2 PROPOSE 1 1 x -> WAIT view
    3 PREPARE 1 1 x -> WAIT view
    3 PREPARE 0 2 x -> OK unproposed
    1 PROPOSE 0 1 x -> OK proposed
    """)
}

test "one request can commit at two positions, and the log is in order of position" {
  var replica = script.new_replica()
  for position in [9, 2] {
    play(edit replica, """
      1 PROPOSE 0 {position} a -> OK proposed
      2 PREPARE 0 {position} a -> OK prepared
      1 COMMIT 0 {position} a -> OK prepared
      2 COMMIT 0 {position} a -> OK committed
      """)
  }

  play(edit replica, """
    3 LOG -> OK 2 | 2 a | 9 a
    3 CONTRADICTIONS -> OK 0
    """)
}

// ## Two requests in one round

test "two requests from one member in one round are listed once, whatever the phases or the view" {
  _ = replica_after("""
    1 PROPOSE 0 1 x -> OK proposed
    1 PREPARE 0 1 y -> ERR contradiction
    1 PROPOSE 0 1 z -> ERR contradiction
    2 PREPARE 0 1 y -> OK proposed
    2 COMMIT 0 1 x -> ERR contradiction
    2 COMMIT 9 1 x -> WAIT view
    2 COMMIT 9 1 y -> ERR contradiction
    3 CONTRADICTIONS -> OK 3 | 1 1 votes 0 1 x y | 2 2 votes 0 1 y x | 3 2 votes 9 1 x y
    """)
}

test "it's no contradiction to repeat a vote, to disagree, or to vote otherwise in another round" {
  _ = replica_after("""
    1 PROPOSE 0 1 x -> OK proposed
    1 PROPOSE 0 1 x -> OK proposed
    2 PREPARE 0 1 y -> OK proposed
    2 PREPARE 0 2 x -> OK unproposed
    2 PREPARE 1 1 x -> WAIT view
    3 CONTRADICTIONS -> OK 0
    """)
}
