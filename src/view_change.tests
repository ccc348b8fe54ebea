import ./script { commit_x, play, replica_after }

// ## Reports

test "one member can't change the leader, however often it asks, but two can" {
  _ = replica_after("""
    3 REPORT 1 -> WAIT view
    3 REPORT 1 -> WAIT view
    3 REPORT 1000000000 -> WAIT view
    1 STATUS -> OK members 4 quorum 3 view 0 leader 1 active
    2 REPORT 4 -> OK reported
    1 STATUS -> OK members 4 quorum 3 view 4 leader 2 changing
    1 REPORT 2 -> ERR stale
    1 FOLLOW -> OK following | SAY 1 REPORT 4
    """)
}

test "the replica reports its votes, and casts no more under the old leader or yet under the new" {
  var replica = replica_after(commit_x)
  play(edit replica, """
    1 PROPOSE 0 2 y -> OK proposed
    3 PREPARE 0 3 z -> OK unproposed
    2 REPORT 1 COMMIT 0 1 x -> WAIT view
    3 REPORT 1 PREPARE 0 3 z -> OK reported
    1 PROPOSE 0 3 z -> ERR stale
    2 PROPOSE 1 4 w -> WAIT view
    1 FOLLOW 3 -> OK following | SAY 4 REPORT 1 COMMIT 0 1 x PREPARE 0 2 y
    """)
}

test "a vote that's only reported doesn't move a request on" {
  _ = replica_after("""
    1 PROPOSE 0 1 x -> OK proposed
    2 REPORT 1 COMMIT 0 1 x -> WAIT view
    1 PROPOSE 0 1 x -> OK proposed
    """)
}

test "a proposal that's only reported isn't backed, whoever reports it" {
  _ = replica_after("""
    {each(1, 2)} REPORT 1 PROPOSE 0 1 x -> WAIT view
    3 PREPARE 0 1 x -> OK unproposed
    3 FOLLOW -> OK following
    """)
}

test "a second report for a view is listed, unless it says the same in other words" {
  _ = replica_after("""
    3 REPORT 1 COMMIT 0 1 x PREPARE 0 2 y -> WAIT view
    3 REPORT 1 PREPARE 0 2 y PREPARE 0 1 x COMMIT 0 1 x -> WAIT view
    3 CONTRADICTIONS -> OK 0
    3 REPORT 1 COMMIT 0 1 x -> ERR contradiction
    3 CONTRADICTIONS -> OK 1 | 1 3 reports 1
    """)
}

test "a member is held to the votes in its report" {
  _ = replica_after("""
    3 REPORT 1 PREPARE 0 1 x PREPARE 0 2 y PREPARE 0 2 z -> WAIT view
    3 PREPARE 0 1 y -> ERR contradiction
    3 CONTRADICTIONS -> OK 2 | 1 3 votes 0 2 y z | 2 3 votes 0 1 x y
    """)
}

// ## Plans

test "a new leader carries the log over, fills a gap, and goes on to commit more" {
  var replica = replica_after(commit_x)
  play(edit replica, """
    1 PROPOSE 0 3 z -> OK proposed
    2 PREPARE 0 3 z -> OK prepared
    2 REPORT 1 COMMIT 0 1 x COMMIT 0 3 z -> WAIT view
    3 REPORT 1 -> OK reported
    3 PLAN 1 x - z -> ERR not_leader
    2 PLAN 1 x - z -> OK accepted
    2 PLAN 1 x - z -> OK accepted
    3 STATUS -> OK members 4 quorum 3 view 1 leader 2 active
    3 FOLLOW 5 -> OK following | SAY 6 PREPARE 1 1 x | SAY 7 PREPARE 1 2 - | SAY 8 PREPARE 1 3 z
    3 PREPARE 1 1 x -> OK prepared
    3 COMMIT 1 1 x -> OK prepared
    2 COMMIT 1 1 x -> OK committed
    2 PROPOSE 1 2 y -> ERR contradiction
    2 PROPOSE 1 4 w -> OK proposed
    3 PREPARE 1 4 w -> OK prepared
    3 COMMIT 1 4 w -> OK prepared
    2 COMMIT 1 4 w -> OK committed
    1 LOG -> OK 2 | 1 x | 4 w
    """)
}

test "a plan that drops a committed request is refused, even if all three callers lie" {
  var replica = replica_after(commit_x)
  play(edit replica, """
    1 REPORT 1 -> WAIT view
    2 REPORT 1 -> OK reported
    3 REPORT 1 -> OK reported
    2 PLAN 1{each("", " -", " y", " - x")} -> ERR drops 1
    2 PLAN 1 x -> ERR contradiction
    3 STATUS -> OK members 4 quorum 3 view 1 leader 2 changing
    3 FOLLOW 3 -> OK following
    3 LOG -> OK 1 | 1 x
    """)
}

test "a plan that comes early is checked against what commits while it waits" {
  var replica = replica_after("2 PLAN 1 -> WAIT reports\n" + commit_x)
  play(edit replica, """
    1 REPORT 1 -> WAIT view
    2 REPORT 1 -> OK reported
    3 REPORT 1 -> OK reported
    3 STATUS -> OK members 4 quorum 3 view 1 leader 2 changing
    2 PLAN 1 -> ERR drops 1
    """)
}

test "a plan waits for the report that supports it, and then the votes that waited count" {
  _ = replica_after("""
    2 PLAN 1 x -> WAIT reports
    2 PROPOSE 1 2 y -> WAIT view
    3 PREPARE 1 2 y -> WAIT view
    2 REPORT 1 COMMIT 0 1 x -> WAIT view
    3 REPORT 1 -> OK reported
    2 PLAN 1 x -> WAIT unsupported 1
    1 REPORT 1 PREPARE 0 1 x -> OK reported
    1 FOLLOW 1 -> OK following | SAY 2 PREPARE 1 1 x | SAY 3 PREPARE 1 2 y | SAY 4 COMMIT 1 2 y
    """)
}

test "votes that waited can commit a position beyond the plan, just as the view begins" {
  _ = replica_after("""
    2 PROPOSE 1 1 y -> WAIT view
    3 PREPARE 1 1 y -> WAIT view
    2 COMMIT 1 1 y -> WAIT view
    3 COMMIT 1 1 y -> WAIT view
    2 REPORT 1 -> WAIT view
    3 REPORT 1 -> OK reported
    2 PLAN 1 -> OK accepted
    1 LOG -> OK 1 | 1 y
    """)
}

test "a plan that nobody supports is refused once all have reported, and the next leader's isn't" {
  _ = replica_after("""
    2 REPORT 1 COMMIT 0 1 x -> WAIT view
    3 REPORT 1 -> OK reported
    1 REPORT 1 -> OK reported
    2 PLAN 1 x -> ERR unsupported 1
    1 REPORT 2 -> WAIT view
    3 PLAN 2 -> WAIT reports
    3 REPORT 2 -> OK reported
    3 STATUS -> OK members 4 quorum 3 view 2 leader 3 active
    2 PLAN 1 x -> ERR stale
    """)
}

test "in a group of seven, three callers change the leader, and a refusal waits for all six" {
  _ = replica_after(
    """
      5 REPORT 4 COMMIT 0 1 x -> WAIT view
      6 REPORT 4 COMMIT 0 1 x -> WAIT view
      1 STATUS -> OK members 7 quorum 5 view 0 leader 1 active
      1 REPORT 4 -> OK reported
      1 STATUS -> OK members 7 quorum 5 view 4 leader 5 changing
      5 PLAN 4 x -> WAIT reports
      2 REPORT 4 -> OK reported
      3 REPORT 4 -> OK reported
      5 PLAN 4 x -> WAIT unsupported 1
      4 REPORT 4 -> OK reported
      5 PLAN 4 x -> ERR unsupported 1
      """,
    members: 7,
  )
}

test "a proposal that's slipped in ahead of a plan doesn't take the place of the plan's request" {
  var replica = replica_after(commit_x)
  play(edit replica, """
    2 PROPOSE 1 1 y -> WAIT view
    2 REPORT 1 COMMIT 0 1 x -> WAIT view
    1 REPORT 1 COMMIT 0 1 x -> OK reported
    2 PLAN 1 x -> OK accepted
    2 PLAN 1 y -> ERR contradiction
    3 FOLLOW 3 -> OK following | SAY 4 PREPARE 1 1 x
    3 CONTRADICTIONS -> OK 2 | 1 2 votes 1 1 y x | 2 2 plans 1
    """)
}
