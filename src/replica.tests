import ./script { commit_x, follows_rules, play, replica_after }

// ## Voting

test "a request moves through the three phases, and into the log" {
  var replica = replica_after(commit_x)
  play(edit replica, """
    3 COMMIT 0 1 x -> OK committed
    1 PROPOSE 0 2 y -> OK proposed
    3 LOG -> OK 1 | 1 x
    """)
}

test "votes that come before the proposal count once it arrives" {
  _ = replica_after("""
    2 COMMIT 0 7 x -> OK unproposed
    3 COMMIT 0 7 x -> OK unproposed
    2 PREPARE 0 7 x -> OK unproposed
    3 PREPARE 0 7 x -> OK unproposed
    1 PREPARE 0 7 x -> OK unproposed
    1 LOG -> OK 0
    1 PROPOSE 0 7 x -> OK committed
    1 LOG -> OK 1 | 7 x
    """)
}

test "only the leader proposes, and only its first proposal for a position is backed" {
  _ = replica_after("""
    2 PROPOSE 0 1 y -> ERR not_leader
    1 PROPOSE 0 1 x -> OK proposed
    1 PROPOSE 0 1 y -> ERR contradiction
    2 PREPARE 0 1 y -> OK proposed
    3 PREPARE 0 1 y -> OK proposed
    2 COMMIT 0 1 y -> OK proposed
    3 COMMIT 0 1 y -> OK proposed
    1 LOG -> OK 0
    """)
}

test "votes in another view or for another position don't count" {
  _ = replica_after("""
    1 PROPOSE 0 1 x -> OK proposed
    2 PROPOSE 1 1 x -> WAIT view
    3 PREPARE 1 1 x -> WAIT view
    3 PREPARE 0 2 x -> OK unproposed
    1 PROPOSE 0 1 x -> OK proposed
    """)
}

// ## The store's rules, which these tests break on purpose

fn is_allowed(make_edit: fn(edit Replica)) -> Bool {
  before = replica_after(commit_x + "\n1 PROPOSE 0 2 y -> OK proposed")
  var after = copy before
  make_edit(edit after)
  follows_rules(before, after)
}

test "the group can't change its size" {
  expect not is_allowed(replica => { replica.group_size = 5 })
}

test "what the replica backed can't be forgotten" {
  expect not is_allowed(replica => replica.rounds.put((0, 2), Round(4)))
  expect not is_allowed(replica => replica.rounds.remove((0, 2)))
}

test "the log can't lose a request, or gain one that wasn't committed" {
  expect not is_allowed(replica => replica.log.remove(1))
  expect not is_allowed(replica => replica.log.put(1, Decision { view: 0, request: "y" }))
  expect not is_allowed(replica => replica.log.put(2, Decision { view: 0, request: "y" }))
}
