import sim
import ./script { new_replica, replica_after, replica_with_quota, send }

// ## Quotas

test "a member that has used its quota adds nothing more, but is still caught lying" {
  _ = replica_with_quota(3, """
    2 PLAN 1 x y z -> ERR quota
    2 REPORT 1 PREPARE 0 1 x -> WAIT view
    2 PREPARE 0 2 y -> OK unproposed
    2 PREPARE 0 3 z -> ERR quota
    2 REPORT 2 -> ERR quota
    2 COMMIT 0 2 y -> OK unproposed
    2 COMMIT 0 2 z -> ERR contradiction
    3 PREPARE 0 3 z -> OK unproposed
    """)
}

test "a reworded report pays for each new round that it names, and gets the same reply regardless" {
  _ = replica_with_quota(3, """
    3 REPORT 3 COMMIT 2 1 x -> WAIT view
    3 REPORT 3 COMMIT 2 1 x -> WAIT view
    3 REPORT 3 COMMIT 2 1 x COMMIT 1 1 x COMMIT 0 1 x -> WAIT view
    3 PREPARE 0 1 y -> ERR quota
    3 PREPARE 1 1 y -> ERR contradiction
    """)
}

// ## Refused messages

test "a proposal from a member who doesn't lead is compared with that member's own vote" {
  _ = replica_after("""
    2 PREPARE 0 1 x -> OK unproposed
    2 PROPOSE 0 1 y -> ERR not_leader
    1 CONTRADICTIONS -> OK 1 | 1 2 votes 0 1 x y
    2 PREPARE 0 1 y -> ERR contradiction
    1 CONTRADICTIONS -> OK 1 | 1 2 votes 0 1 x y
    1 PROPOSE 0 1 x -> OK prepared
    """)
}

test "so is a plan, and it's never compared with the leader's" {
  _ = replica_after("""
    3 PREPARE 1 1 x -> WAIT view
    3 PLAN 1 y -> ERR not_leader
    2 PLAN 1 z -> WAIT reports
    1 PLAN 1 w -> ERR not_leader
    1 CONTRADICTIONS -> OK 1 | 1 3 votes 1 1 x y
    """)
}

test "a report that hides a vote is listed though the quota can't cover it, and moves nothing on" {
  _ = replica_with_quota(1, """
    2 PREPARE 0 1 x -> OK unproposed
    2 REPORT 1 -> ERR quota
    1 CONTRADICTIONS -> OK 1 | 1 2 denies 1 PREPARE 0 1 x
    3 REPORT 1 -> WAIT view
    1 STATUS -> OK members 4 quorum 3 view 0 leader 1 active
    """)
}

test "refused votes that a report hid get one line between them" {
  _ = replica_with_quota(1, """
    3 REPORT 1 -> WAIT view
    3 PREPARE 0 1 x -> ERR quota
    3 COMMIT 0 2 y -> ERR quota
    1 CONTRADICTIONS -> OK 1 | 1 3 denies 1 PREPARE 0 1 x
    """)
}

test "a vote that's left out of a reworded report is listed if an earlier report hid it" {
  _ = replica_with_quota(3, """
    3 REPORT 1 -> WAIT view
    3 REPORT 2 PREPARE 1 1 x -> WAIT view
    3 REPORT 2 PREPARE 0 1 x PREPARE 1 1 x -> WAIT view
    1 CONTRADICTIONS -> OK 1 | 1 3 denies 1 PREPARE 0 1 x
    """)
}

test "an honest member isn't listed when its messages are refused" {
  _ = replica_with_quota(1, """
    2 PREPARE 0 1 x -> OK unproposed
    2 PREPARE 0 2 y -> ERR quota
    2 REPORT 1 PREPARE 0 1 x PREPARE 0 2 y -> ERR quota
    2 PROPOSE 0 1 x -> ERR not_leader
    1 CONTRADICTIONS -> OK 0
    """)
}

test "a refused message isn't held against a later one, and a bad line is no evidence" {
  _ = replica_after("""
    2 PROPOSE 0 1 y -> ERR not_leader
    2 PREPARE 0 1 x -> OK unproposed
    2 PREPARE 0 1 y z -> ERR bad
    1 CONTRADICTIONS -> OK 0
    """)
}

test "a listed member gets no line for a refused lie, but still does for a kept one" {
  _ = replica_after("""
    2 PREPARE 0 1 x -> OK unproposed
    2 PREPARE 0 2 x -> OK unproposed
    2 PREPARE 0 1 y -> ERR contradiction
    2 PROPOSE 0 2 y -> ERR not_leader
    1 CONTRADICTIONS -> OK 1 | 1 2 votes 0 1 x y
    2 PREPARE 0 2 y -> ERR contradiction
    1 CONTRADICTIONS -> OK 2 | 1 2 votes 0 1 x y | 2 2 votes 0 2 x y
    """)
}

test "a hidden proposal is quoted as a vote to prepare, unless it was the member's to make" {
  (member, reply, phase) = each((2, "ERR quota", "PROPOSE"), (3, "ERR not_leader", "PREPARE"))
  _ = replica_with_quota(1, """
    {member} REPORT 2 -> WAIT view
    {member} {each("PROPOSE 1 1 x", "PLAN 1 x y")} -> {reply}
    1 CONTRADICTIONS -> OK 1 | 1 {member} denies 2 {phase} 1 1 x
    """)
}

test "a refused report with two requests in a round is listed, though nothing else is kept" {
  _ = replica_with_quota(0, """
    3 REPORT 1 PREPARE 0 1 x PREPARE 0 1 y PREPARE 0 2 x PREPARE 0 2 y -> ERR quota
    1 CONTRADICTIONS -> OK 1 | 1 3 votes 0 1 x y
    """)
}

test "a vote that's left out of a reworded report isn't held against the next" {
  _ = replica_with_quota(3, """
    3 REPORT 3 PREPARE 1 1 x PREPARE 2 1 y -> WAIT view
    3 REPORT 3 PREPARE 0 1 x PREPARE 0 1 y PREPARE 1 1 x PREPARE 2 1 y -> WAIT view
    1 CONTRADICTIONS -> OK 0
    """)
}

// ## What a refusal costs

const length = 200

fn everywhere(prefix: Str) -> Text { List.filled_by(length, i => " {prefix} {i + 1} a").join("") }

// Member 3's long lines of each kind. Those for view 5 are one report in three wordings, and the
// last of them mixes votes that are new with votes that only add to what's kept.
fn long_lines() -> List<Text> {
  needed = everywhere("COMMIT 4")
  mixed = List.filled_by(length, i => " PREPARE 2 {i + 1} a COMMIT 3 {i + 1} a").join("")
  [
    "REPORT 5{needed}",
    "REPORT 5{everywhere("PREPARE 3")}{needed}",
    "REPORT 5{mixed}{needed}",
    "PLAN 8{" a".repeat(length)}",
    "PLAN 9{" a".repeat(length)}",
    "DECIDED 1{" a".repeat(length)}",
  ]
}

// Time is simulated here, so the memory that a line asks for stands in for its work.
fn work_for(edit replica: Replica, line: Str) -> Int {
  sim.bytes_allocated(() => { _ = send(edit replica, 3, line) })
}

test "wherever the quota runs out, a line is little more work than if the quota covered it" {
  set_time_limit(120s)
  var roomy = new_replica(), tight = new_replica()
  tight.quota = each(0..=10) * length / 2
  for line in long_lines() {
    expect work_for(edit tight, line) <= 3 * work_for(edit roomy, line)
  }
}
