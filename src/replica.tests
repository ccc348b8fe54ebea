import ./script { commit_x, follows_rules, play, replica_after, replica_with_quota, send }

// These let cluster.tests reach two private methods.
pub fn force_move(edit replica: Replica, view: View) { replica.move_to(view) }

pub fn settled_request(replica: Replica, position: Position) -> Request? {
  replica.settled_on(position)
}

// ## Voting

test "a request moves through the three phases, and into the log" {
  var replica = replica_after(commit_x)
  play(edit replica, """
    3 COMMIT 0 1 x -> OK committed
    1 PROPOSE 0 2 y -> OK proposed
    3 LOG -> OK 1 | 1 x
    3 FOLLOW -> OK following | SAY 1 PREPARE 0 1 x | SAY 2 COMMIT 0 1 x | SAY 3 PREPARE 0 2 y
    """)
}

test "votes that come before the proposal count once it arrives" {
  _ = replica_after("""
    2 COMMIT 0 7 x -> OK unproposed
    3 COMMIT 0 7 x -> OK unproposed
    2 PREPARE 0 7 x -> OK unproposed
    3 PREPARE 0 7 x -> OK unproposed
    1 PREPARE 0 7 x -> OK unproposed
    1 LOG -> OK 0
    1 PROPOSE 0 7 x -> OK committed
    1 LOG -> OK 1 | 7 x
    """)
}

test "only the leader proposes, and only its first proposal for a position is backed" {
  _ = replica_after("""
    2 PROPOSE 0 1 y -> ERR not_leader
    1 PROPOSE 0 1 x -> OK proposed
    1 PROPOSE 0 1 y -> ERR contradiction
    2 PREPARE 0 1 y -> OK proposed
    3 PREPARE 0 1 y -> OK proposed
    2 COMMIT 0 1 y -> OK proposed
    3 COMMIT 0 1 y -> OK proposed
    1 FOLLOW -> OK following | SAY 1 PREPARE 0 1 x
    1 LOG -> OK 0
    """)
}

test "votes in another view or for another position don't count" {
  _ = replica_after("""
    1 PROPOSE 0 1 x -> OK proposed
    2 PROPOSE 1 1 x -> WAIT view
    3 PREPARE 1 1 x -> WAIT view
    3 PREPARE 0 2 x -> OK unproposed
    1 PROPOSE 0 1 x -> OK proposed
    """)
}

test "one request can commit at two positions, and the log is in order of position" {
  var replica = script.new_replica()
  for position in [9, 2] {
    play(edit replica, """
      1 PROPOSE 0 {position} a -> OK proposed
      2 PREPARE 0 {position} a -> OK prepared
      1 COMMIT 0 {position} a -> OK prepared
      2 COMMIT 0 {position} a -> OK committed
      """)
  }

  play(edit replica, """
    3 LOG -> OK 2 | 2 a | 9 a
    3 CONTRADICTIONS -> OK 0
    """)
}

// ## Reports

test "one member can't change the leader, however often it asks, but two can" {
  _ = replica_after("""
    3 REPORT 1 -> WAIT view
    3 REPORT 1 -> WAIT view
    3 REPORT 1000000000 -> WAIT view
    1 STATUS -> OK members 4 quorum 3 view 0 leader 1 active
    2 REPORT 4 -> OK reported
    1 STATUS -> OK members 4 quorum 3 view 4 leader 2 changing
    1 REPORT 2 -> ERR stale
    1 FOLLOW -> OK following | SAY 1 REPORT 4
    """)
}

test "the replica reports its votes, and casts no more under the old leader or yet under the new" {
  var replica = replica_after(commit_x)
  play(edit replica, """
    1 PROPOSE 0 2 y -> OK proposed
    3 PREPARE 0 3 z -> OK unproposed
    2 REPORT 1 COMMIT 0 1 x -> WAIT view
    3 REPORT 1 PREPARE 0 3 z -> OK reported
    1 PROPOSE 0 3 z -> ERR stale
    2 PROPOSE 1 4 w -> WAIT view
    1 FOLLOW 3 -> OK following | SAY 4 REPORT 1 COMMIT 0 1 x PREPARE 0 2 y
    """)
}

test "a vote that's only reported doesn't move a request on" {
  _ = replica_after("""
    1 PROPOSE 0 1 x -> OK proposed
    2 REPORT 1 COMMIT 0 1 x -> WAIT view
    1 PROPOSE 0 1 x -> OK proposed
    """)
}

test "a proposal that's only reported isn't backed, whoever reports it" {
  _ = replica_after("""
    {each(1, 2)} REPORT 1 PROPOSE 0 1 x -> WAIT view
    3 PREPARE 0 1 x -> OK unproposed
    3 FOLLOW -> OK following
    """)
}

// ## Plans

test "a new leader carries the log over, fills a gap, and goes on to commit more" {
  var replica = replica_after(commit_x)
  play(edit replica, """
    1 PROPOSE 0 3 z -> OK proposed
    2 PREPARE 0 3 z -> OK prepared
    2 REPORT 1 COMMIT 0 1 x COMMIT 0 3 z -> WAIT view
    3 REPORT 1 -> OK reported
    3 PLAN 1 x - z -> ERR not_leader
    2 PLAN 1 x - z -> OK accepted
    2 PLAN 1 x - z -> OK accepted
    3 STATUS -> OK members 4 quorum 3 view 1 leader 2 active
    3 FOLLOW 5 -> OK following | SAY 6 PREPARE 1 1 x | SAY 7 PREPARE 1 2 - | SAY 8 PREPARE 1 3 z
    3 PREPARE 1 1 x -> OK prepared
    3 COMMIT 1 1 x -> OK prepared
    2 COMMIT 1 1 x -> OK committed
    2 PROPOSE 1 2 y -> ERR contradiction
    2 PROPOSE 1 4 w -> OK proposed
    3 PREPARE 1 4 w -> OK prepared
    3 COMMIT 1 4 w -> OK prepared
    2 COMMIT 1 4 w -> OK committed
    1 LOG -> OK 2 | 1 x | 4 w
    """)
}

test "a plan that drops a committed request is refused, even if all three callers lie" {
  var replica = replica_after(commit_x)
  play(edit replica, """
    1 REPORT 1 -> WAIT view
    2 REPORT 1 -> OK reported
    3 REPORT 1 -> OK reported
    2 PLAN 1{each("", " -", " y", " - x")} -> ERR drops 1
    2 PLAN 1 x -> ERR contradiction
    3 STATUS -> OK members 4 quorum 3 view 1 leader 2 changing
    3 FOLLOW 3 -> OK following
    3 LOG -> OK 1 | 1 x
    """)
}

test "a plan that comes early is checked against what commits while it waits" {
  var replica = replica_after("2 PLAN 1 -> WAIT reports\n" + commit_x)
  play(edit replica, """
    1 REPORT 1 -> WAIT view
    2 REPORT 1 -> OK reported
    3 REPORT 1 -> OK reported
    3 STATUS -> OK members 4 quorum 3 view 1 leader 2 changing
    2 PLAN 1 -> ERR drops 1
    """)
}

test "a plan waits for the report that supports it, and then the votes that waited count" {
  _ = replica_after("""
    2 PLAN 1 x -> WAIT reports
    2 PROPOSE 1 2 y -> WAIT view
    3 PREPARE 1 2 y -> WAIT view
    2 REPORT 1 COMMIT 0 1 x -> WAIT view
    3 REPORT 1 -> OK reported
    2 PLAN 1 x -> WAIT unsupported 1
    1 REPORT 1 PREPARE 0 1 x -> OK reported
    1 FOLLOW 1 -> OK following | SAY 2 PREPARE 1 1 x | SAY 3 PREPARE 1 2 y | SAY 4 COMMIT 1 2 y
    """)
}

test "votes that waited can commit a position beyond the plan, just as the view begins" {
  _ = replica_after("""
    2 PROPOSE 1 1 y -> WAIT view
    3 PREPARE 1 1 y -> WAIT view
    2 COMMIT 1 1 y -> WAIT view
    3 COMMIT 1 1 y -> WAIT view
    2 REPORT 1 -> WAIT view
    3 REPORT 1 -> OK reported
    2 PLAN 1 -> OK accepted
    1 LOG -> OK 1 | 1 y
    """)
}

test "a plan that nobody supports is refused once all have reported, and the next leader's isn't" {
  _ = replica_after("""
    2 REPORT 1 COMMIT 0 1 x -> WAIT view
    3 REPORT 1 -> OK reported
    1 REPORT 1 -> OK reported
    2 PLAN 1 x -> ERR unsupported 1
    1 REPORT 2 -> WAIT view
    3 PLAN 2 -> WAIT reports
    3 REPORT 2 -> OK reported
    3 STATUS -> OK members 4 quorum 3 view 2 leader 3 active
    2 PLAN 1 x -> ERR stale
    """)
}

test "in a group of seven, three callers change the leader, and a refusal waits for all six" {
  _ = replica_after(
    """
      5 REPORT 4 COMMIT 0 1 x -> WAIT view
      6 REPORT 4 COMMIT 0 1 x -> WAIT view
      1 STATUS -> OK members 7 quorum 5 view 0 leader 1 active
      1 REPORT 4 -> OK reported
      1 STATUS -> OK members 7 quorum 5 view 4 leader 5 changing
      5 PLAN 4 x -> WAIT reports
      2 REPORT 4 -> OK reported
      3 REPORT 4 -> OK reported
      5 PLAN 4 x -> WAIT unsupported 1
      4 REPORT 4 -> OK reported
      5 PLAN 4 x -> ERR unsupported 1
      """,
    members: 7,
  )
}

test "a proposal that's slipped in ahead of a plan doesn't take the place of the plan's request" {
  var replica = replica_after(commit_x)
  play(edit replica, """
    2 PROPOSE 1 1 y -> WAIT view
    2 REPORT 1 COMMIT 0 1 x -> WAIT view
    1 REPORT 1 COMMIT 0 1 x -> OK reported
    2 PLAN 1 x -> OK accepted
    2 PLAN 1 y -> ERR contradiction
    3 FOLLOW 3 -> OK following | SAY 4 PREPARE 1 1 x
    3 CONTRADICTIONS -> OK 2 | 1 2 votes 1 1 y x | 2 2 plans 1
    """)
}

// ## Contradictions

test "two requests from one member in one round are listed once, whatever the phases or the view" {
  _ = replica_after("""
    1 PROPOSE 0 1 x -> OK proposed
    1 PREPARE 0 1 y -> ERR contradiction
    1 PROPOSE 0 1 z -> ERR contradiction
    2 PREPARE 0 1 y -> OK proposed
    2 COMMIT 0 1 x -> ERR contradiction
    2 COMMIT 9 1 x -> WAIT view
    2 COMMIT 9 1 y -> ERR contradiction
    3 CONTRADICTIONS -> OK 3 | 1 1 votes 0 1 x y | 2 2 votes 0 1 y x | 3 2 votes 9 1 x y
    """)
}

test "it's no contradiction to repeat a vote, to disagree, or to vote otherwise in another round" {
  _ = replica_after("""
    1 PROPOSE 0 1 x -> OK proposed
    1 PROPOSE 0 1 x -> OK proposed
    2 PREPARE 0 1 y -> OK proposed
    2 PREPARE 0 2 x -> OK unproposed
    2 PREPARE 1 1 x -> WAIT view
    3 CONTRADICTIONS -> OK 0
    """)
}

test "a second report for a view is listed, unless it says the same in other words" {
  _ = replica_after("""
    3 REPORT 1 COMMIT 0 1 x PREPARE 0 2 y -> WAIT view
    3 REPORT 1 PREPARE 0 2 y PREPARE 0 1 x COMMIT 0 1 x -> WAIT view
    3 CONTRADICTIONS -> OK 0
    3 REPORT 1 COMMIT 0 1 x -> ERR contradiction
    3 CONTRADICTIONS -> OK 1 | 1 3 reports 1
    """)
}

test "a member is held to the votes in its report" {
  _ = replica_after("""
    3 REPORT 1 PREPARE 0 1 x PREPARE 0 2 y PREPARE 0 2 z -> WAIT view
    3 PREPARE 0 1 y -> ERR contradiction
    3 CONTRADICTIONS -> OK 2 | 1 3 votes 0 2 y z | 2 3 votes 0 1 x y
    """)
}

test "a report that denies a vote is listed, whichever comes first" {
  var replica = script.new_replica()
  (vote, report) = ("COMMIT 0 1 x", "REPORT 2 PREPARE 0 1 x")
  for line in each([vote, report], [report, vote]) { _ = send(edit replica, 3, line) }
  expect send(edit replica, 1, "CONTRADICTIONS") == "OK 1\n1 3 denies 2 COMMIT 0 1 x"
}

test "a report that takes back an earlier report is listed, whichever comes first" {
  var replica = script.new_replica()
  (earlier, later) = ("REPORT 1 COMMIT 0 1 x", "REPORT 2")
  for line in each([earlier, later], [later, earlier]) { _ = send(edit replica, 3, line) }
  expect send(edit replica, 1, "CONTRADICTIONS") == "OK 1\n1 3 denies 2 COMMIT 0 1 x"
}

test "a denial can't hide behind a report for a far-off view that admits the vote" {
  _ = replica_after("""
    3 REPORT 99 COMMIT 98 1 x -> WAIT view
    3 COMMIT 0 1 x -> OK unproposed
    3 REPORT 1 -> WAIT view
    3 CONTRADICTIONS -> OK 1 | 1 3 denies 1 COMMIT 0 1 x
    """)
}

test "a report needn't have the votes from its own view, or those that a later vote replaced" {
  _ = replica_after("""
    3 COMMIT 0 1 x -> OK unproposed
    3 COMMIT 1 1 x -> WAIT view
    3 COMMIT 2 1 y -> WAIT view
    3 REPORT 2 COMMIT 1 1 x -> WAIT view
    3 PREPARE 0 1 x -> OK unproposed
    3 PREPARE 2 2 y -> WAIT view
    3 CONTRADICTIONS -> OK 0
    """)
}

test "each kind of lie about each view gets one line" {
  var replica = replica_after("2 COMMIT 0 1 x -> OK unproposed")
  for view in [1, 4] {
    for line in ["REPORT {view}", "PLAN {view}"] { _ = send(edit replica, 2, line) }
    for request in ["y", "z"] {
      play(edit replica, """
        2 REPORT {view} PREPARE 0 2 {request} -> ERR contradiction
        2 PLAN {view} {request} -> ERR contradiction
        """)
    }

    _ = send(edit replica, 2, "COMMIT {view} 1 x")
  }

  expect send(edit replica, 1, "CONTRADICTIONS") == """
    OK 6
    1 2 denies 1 COMMIT 0 1 x
    2 2 reports 1
    3 2 plans 1
    4 2 denies 4 COMMIT 1 1 x
    5 2 reports 4
    6 2 plans 4
    """
}

test "contradictions are listed 1,000 at a time" {
  var replica = script.new_replica()
  for position in 1..=1_001 {
    for request in ["x", "y"] { _ = send(edit replica, 2, "PREPARE 0 {position} {request}") }
  }

  expect send(edit replica, 1, "CONTRADICTIONS").ends_with("\n1000 2 votes 0 1000 x y")
  expect send(edit replica, 1, "CONTRADICTIONS 1000") == "OK 1\n1001 2 votes 0 1001 x y"
}

// ## Quotas

test "a member that has used its quota adds nothing more, but is still caught lying" {
  _ = replica_with_quota(3, """
    2 PLAN 1 x y z -> ERR quota
    2 REPORT 1 PREPARE 0 1 x -> WAIT view
    2 PREPARE 0 2 y -> OK unproposed
    2 PREPARE 0 3 z -> ERR quota
    2 REPORT 2 -> ERR quota
    2 COMMIT 0 2 y -> OK unproposed
    2 COMMIT 0 2 z -> ERR contradiction
    3 PREPARE 0 3 z -> OK unproposed
    """)
}

test "a reworded report pays for each new round that it names, and gets the same reply regardless" {
  _ = replica_with_quota(3, """
    3 REPORT 3 COMMIT 2 1 x -> WAIT view
    3 REPORT 3 COMMIT 2 1 x -> WAIT view
    3 REPORT 3 COMMIT 2 1 x COMMIT 1 1 x COMMIT 0 1 x -> WAIT view
    3 PREPARE 0 1 y -> ERR quota
    3 PREPARE 1 1 y -> ERR contradiction
    """)
}

// ## Refused messages

test "a proposal from a member who doesn't lead is compared with that member's own vote" {
  _ = replica_after("""
    2 PREPARE 0 1 x -> OK unproposed
    2 PROPOSE 0 1 y -> ERR not_leader
    1 CONTRADICTIONS -> OK 1 | 1 2 votes 0 1 x y
    2 PREPARE 0 1 y -> ERR contradiction
    1 CONTRADICTIONS -> OK 1 | 1 2 votes 0 1 x y
    1 PROPOSE 0 1 x -> OK prepared
    """)
}

test "so is a plan, and it's never compared with the leader's" {
  _ = replica_after("""
    3 PREPARE 1 1 x -> WAIT view
    3 PLAN 1 y -> ERR not_leader
    2 PLAN 1 z -> WAIT reports
    1 PLAN 1 w -> ERR not_leader
    1 CONTRADICTIONS -> OK 1 | 1 3 votes 1 1 x y
    """)
}

test "a report that hides a vote is listed though the quota can't cover it, and moves nothing on" {
  _ = replica_with_quota(1, """
    2 PREPARE 0 1 x -> OK unproposed
    2 REPORT 1 -> ERR quota
    1 CONTRADICTIONS -> OK 1 | 1 2 denies 1 PREPARE 0 1 x
    3 REPORT 1 -> WAIT view
    1 STATUS -> OK members 4 quorum 3 view 0 leader 1 active
    """)
}

test "refused votes that a report hid get one line between them" {
  _ = replica_with_quota(1, """
    3 REPORT 1 -> WAIT view
    3 PREPARE 0 1 x -> ERR quota
    3 COMMIT 0 2 y -> ERR quota
    1 CONTRADICTIONS -> OK 1 | 1 3 denies 1 PREPARE 0 1 x
    """)
}

test "a vote that's left out of a reworded report is listed if an earlier report hid it" {
  _ = replica_with_quota(3, """
    3 REPORT 1 -> WAIT view
    3 REPORT 2 PREPARE 1 1 x -> WAIT view
    3 REPORT 2 PREPARE 0 1 x PREPARE 1 1 x -> WAIT view
    1 CONTRADICTIONS -> OK 1 | 1 3 denies 1 PREPARE 0 1 x
    """)
}

test "an honest member isn't listed when its messages are refused" {
  _ = replica_with_quota(1, """
    2 PREPARE 0 1 x -> OK unproposed
    2 PREPARE 0 2 y -> ERR quota
    2 REPORT 1 PREPARE 0 1 x PREPARE 0 2 y -> ERR quota
    2 PROPOSE 0 1 x -> ERR not_leader
    1 CONTRADICTIONS -> OK 0
    """)
}

test "a refused message isn't held against a later one, and a bad line is no evidence" {
  _ = replica_after("""
    2 PROPOSE 0 1 y -> ERR not_leader
    2 PREPARE 0 1 x -> OK unproposed
    2 PREPARE 0 1 y z -> ERR bad
    1 CONTRADICTIONS -> OK 0
    """)
}

test "a listed member gets no line for a refused lie, but still does for a kept one" {
  _ = replica_after("""
    2 PREPARE 0 1 x -> OK unproposed
    2 PREPARE 0 2 x -> OK unproposed
    2 PREPARE 0 1 y -> ERR contradiction
    2 PROPOSE 0 2 y -> ERR not_leader
    1 CONTRADICTIONS -> OK 1 | 1 2 votes 0 1 x y
    2 PREPARE 0 2 y -> ERR contradiction
    1 CONTRADICTIONS -> OK 2 | 1 2 votes 0 1 x y | 2 2 votes 0 2 x y
    """)
}

test "a hidden proposal is quoted as a vote to prepare, unless it was the member's to make" {
  (member, reply, phase) = each((2, "ERR quota", "PROPOSE"), (3, "ERR not_leader", "PREPARE"))
  _ = replica_with_quota(1, """
    {member} REPORT 2 -> WAIT view
    {member} {each("PROPOSE 1 1 x", "PLAN 1 x y")} -> {reply}
    1 CONTRADICTIONS -> OK 1 | 1 {member} denies 2 {phase} 1 1 x
    """)
}

test "a refused report with two requests in a round is listed, though nothing else is kept" {
  _ = replica_with_quota(0, """
    3 REPORT 1 PREPARE 0 1 x PREPARE 0 1 y PREPARE 0 2 x PREPARE 0 2 y -> ERR quota
    1 CONTRADICTIONS -> OK 1 | 1 3 votes 0 1 x y
    """)
}

test "a vote that's left out of a reworded report isn't held against the next" {
  _ = replica_with_quota(3, """
    3 REPORT 3 PREPARE 1 1 x PREPARE 2 1 y -> WAIT view
    3 REPORT 3 PREPARE 0 1 x PREPARE 0 1 y PREPARE 1 1 x PREPARE 2 1 y -> WAIT view
    1 CONTRADICTIONS -> OK 0
    """)
}

// ## The store's rules, which these tests break on purpose

fn is_allowed(make_edit: fn(edit Replica)) -> Bool {
  before = replica_after(commit_x + "\n1 PROPOSE 0 2 y -> OK proposed")
  var after = copy before
  make_edit(edit after)
  follows_rules(before, after)
}

test "the group can't change its size" {
  expect not is_allowed(replica => { replica.group_size = 5 })
}

test "what the replica backed can't be forgotten" {
  expect not is_allowed(replica => replica.rounds.put((0, 2), Round(4)))
  expect not is_allowed(replica => replica.rounds.remove((0, 2)))
}

test "the log can't lose a request, or gain one that wasn't committed" {
  expect not is_allowed(replica => replica.log.remove(1))
  expect not is_allowed(replica => replica.log.put(1, Decision { view: 0, request: "y" }))
  expect not is_allowed(replica => replica.log.put(2, Decision { view: 0, request: "y" }))
}

test "the replica can't send a vote that it hasn't cast, or take one back" {
  prepare = Vote { phase: :prepare, view: 0, position: 2, request: "y" }
  expect is_allowed(replica => replica.broadcast(:vote(prepare)))
  expect not is_allowed(replica => replica.broadcast(:vote(Vote { ..prepare, request: "z" })))
  expect not is_allowed(replica => replica.broadcast(:vote(Vote { ..prepare, phase: :commit })))
  expect not is_allowed(replica => replica.outbox.remove(1))
}

test "a view can't begin without a plan, or with one that drops a committed request" {
  expect not is_allowed(replica => { replica.view = 1 })
  for (request, is_kept) in [("x", true), ("y", false)] {
    expect is_kept == is_allowed(replica => {
      replica.plans.put(1, Plan { requests: [request] })
      replica.view = 1
    })
  }
}

test "a round can't count its votes against a group of another size" {
  expect not is_allowed(replica => replica.rounds.put((0, 3), Round(5)))
}

fn back(edit replica: Replica, view: View, position: Position) {
  var round = replica.round(view, position)
  expect round.back("z")
  replica.rounds.put((view, position), round)
}

test "the replica can't vote in a view that it has left, or that hasn't begun" {
  expect is_allowed(replica => back(edit replica, 0, 3))
  expect not is_allowed(replica => back(edit replica, 1, 3))
  expect not is_allowed(replica => {
    replica.move_to(1)
    back(edit replica, each(0, 1), 3)
  })
}

test "the replica can't send a vote from a view that it has left" {
  expect is_allowed(replica => replica.move_to(1))
  expect not is_allowed(replica => {
    replica.move_to(1)
    replica.broadcast(:vote(Vote { phase: :prepare, view: 0, position: 2, request: "y" }))
  })
}

// Rewrites a position's DECIDED votes, as if callers from 1 on, and maybe the replica, had sent
// one.
fn put_tally(
  edit replica: Replica,
  position: Position,
  request: Request,
  callers: Int,
  is_own: Bool,
) {
  var tally = Tally(4)
  for member in 1..=callers { tally.count_vote(member, request) }
  if is_own { tally.decide(request) }
  replica.tallies.put(position, tally)
}

test "DECIDED votes can't be counted against a group of another size" {
  expect not is_allowed(replica => replica.tallies.put(3, Tally(5)))
}

test "the replica can say DECIDED only after f + 1 callers, or after one for what's in its log" {
  for callers in 0..=3 {
    expect (callers >= 2) == is_allowed(replica => put_tally(edit replica, 3, "z", callers, true))
    expect (callers >= 1) == is_allowed(replica => put_tally(edit replica, 1, "x", callers, true))
    expect not is_allowed(replica => put_tally(edit replica, 1, "z", callers, true))
  }

  expect not is_allowed(replica => replica.broadcast(:decided(1, "x")))
}

test "DECIDED votes put a request in the log only as a quorum that includes the replica" {
  (request, is_own) = (each<Request>("z", "w"), each(true, false))
  expect (request == "z" and is_own) == is_allowed(replica => {
    put_tally(edit replica, 3, "z", 3, is_own)
    replica.log.put(3, Decision { view: none, request })
  })
}

test "once the replica has said DECIDED, it can't take that back, or vote for or log another" {
  var before = replica_after("1 PROPOSE 0 1 y -> OK proposed\n2 PREPARE 0 1 y -> OK prepared")
  put_tally(edit before, 1, "x", 2, true)

  var after = copy before
  expect follows_rules(before, after)
  match each(0..5) {
    0 => after.tallies.remove(1)
    1 => put_tally(edit after, 1, "x", 2, false)
    2 => put_tally(edit after, 1, "y", 2, true)
    3 => after.broadcast(:vote(Vote { phase: :commit, view: 0, position: 1, request: "y" }))
    else => {
      var round = after.round(0, 1)
      for member in 1..=2 { expect round.count_vote(member, :commit, "y") is none }
      expect round.try_commit()
      after.rounds.put((0, 1), round)
      after.log.put(1, Decision { view: 0, request: "y" })
    }
  }

  expect not follows_rules(before, after)
}
