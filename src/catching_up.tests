import ./script { commit_x, play, replica_after }

// ## Keeping a member's word

test "a member who decides two requests is listed once, and its first word stands" {
  _ = replica_after("""
    2 DECIDED 1 x -> WAIT quorum
    2 DECIDED 1 y -> ERR contradiction
    2 DECIDED 1 z -> ERR contradiction
    3 DECIDED 1 y -> WAIT quorum
    1 CONTRADICTIONS -> OK 1 | 1 2 decides 1 x y
    1 LOG -> OK 0
    1 FOLLOW -> OK following
    """)
}

test "each position that a member decides twice gets its own line" {
  _ = replica_after("""
    2 DECIDED 1 x -> WAIT quorum
    2 DECIDED 2 y -> WAIT quorum
    2 DECIDED 2 x -> ERR contradiction
    2 DECIDED 1 y -> ERR contradiction
    1 CONTRADICTIONS -> OK 2 | 1 2 decides 2 y x | 2 2 decides 1 x y
    """)
}

test "a DECIDED is never compared with a member's votes, reports or plans" {
  _ = replica_after("""
    2 COMMIT 0 1 y -> OK unproposed
    2 DECIDED 1 x -> WAIT quorum
    2 DECIDED 2 x -> WAIT quorum
    2 PREPARE 0 2 y -> OK unproposed
    2 PROPOSE 0 2 y -> ERR not_leader
    2 REPORT 1 COMMIT 0 1 y PREPARE 0 2 y -> WAIT view
    2 DECIDED 3 x -> WAIT quorum
    2 PLAN 1 y -> WAIT reports
    1 CONTRADICTIONS -> OK 0
    """)
}

test "only a member's first DECIDED for a position takes from its quota" {
  var replica = script.new_replica()
  replica.quota = 1
  play(edit replica, """
    2 PREPARE 0 1 x -> OK unproposed
    2 DECIDED 1 x -> ERR quota
    3 DECIDED 1 x -> WAIT quorum
    3 DECIDED 1 x -> WAIT quorum
    3 DECIDED 1 y -> ERR contradiction
    3 DECIDED 2 x -> ERR quota
    1 DECIDED 0 x -> ERR bad
    1 DECIDED 10001 x -> ERR bad
    1 DECIDED 1 -> ERR bad
    1 REPORT 1 DECIDED 0 1 x -> ERR bad
    1 LOG -> OK 0
    """)
}

test "a refused DECIDED isn't held against a later one" {
  var replica = script.new_replica()
  replica.quota = 0
  play(edit replica, "2 DECIDED 1 x -> ERR quota\n2 DECIDED 1 y -> ERR quota")
  replica.quota = 1
  play(edit replica, "2 DECIDED 1 z -> WAIT quorum\n1 CONTRADICTIONS -> OK 0")
}

test "a repeat is answered as things then stand" {
  _ = replica_after("3 DECIDED 1 x -> WAIT quorum\n{commit_x}\n3 DECIDED 1 x -> OK committed")
}
