import ./script { play, replica_after, send }

test "each kind of lie about each view gets one line" {
  var replica = replica_after("2 COMMIT 0 1 x -> OK unproposed")
  for view in [1, 4] {
    for line in ["REPORT {view}", "PLAN {view}"] { _ = send(edit replica, 2, line) }
    for request in ["y", "z"] {
      play(edit replica, """
        2 REPORT {view} PREPARE 0 2 {request} -> ERR contradiction
        2 PLAN {view} {request} -> ERR contradiction
        """)
    }

    _ = send(edit replica, 2, "COMMIT {view} 1 x")
  }

  expect send(edit replica, 1, "CONTRADICTIONS") == """
    OK 6
    1 2 denies 1 COMMIT 0 1 x
    2 2 reports 1
    3 2 plans 1
    4 2 denies 4 COMMIT 1 1 x
    5 2 reports 4
    6 2 plans 4
    """
}

test "contradictions are listed 1,000 at a time" {
  var replica = script.new_replica()
  for position in 1..=1_001 {
    for request in ["x", "y"] { _ = send(edit replica, 2, "PREPARE 0 {position} {request}") }
  }

  expect send(edit replica, 1, "CONTRADICTIONS").ends_with("\n1000 2 votes 0 1000 x y")
  expect send(edit replica, 1, "CONTRADICTIONS 1000") == "OK 1\n1001 2 votes 0 1001 x y"
}
