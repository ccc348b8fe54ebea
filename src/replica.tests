// These tests break the store's rules on purpose. Each part's tests are beside that part.
import ./script { commit_x, follows_rules, replica_after }

// These let cluster.tests reach two private methods.
pub fn force_move(edit replica: Replica, view: View) { replica.move_to(view) }

pub fn settled_request(replica: Replica, position: Position) -> Request? {
  replica.settled_on(position)
}

fn is_allowed(make_edit: fn(edit Replica)) -> Bool {
  before = replica_after(commit_x + "\n1 PROPOSE 0 2 y -> OK proposed")
  var after = copy before
  make_edit(edit after)
  follows_rules(before, after)
}

test "the group can't change its size" {
  expect not is_allowed(replica => { replica.group_size = 5 })
}

test "what the replica backed can't be forgotten" {
  expect not is_allowed(replica => replica.rounds.put((0, 2), Round(4)))
  expect not is_allowed(replica => replica.rounds.remove((0, 2)))
}

test "the log can't lose a request, or gain one that wasn't committed" {
  expect not is_allowed(replica => replica.log.remove(1))
  expect not is_allowed(replica => replica.log.put(1, LogEntry { view: 0, request: "y" }))
  expect not is_allowed(replica => replica.log.put(2, LogEntry { view: 0, request: "y" }))
}

test "the replica can't send a vote that it hasn't cast, or take one back" {
  prepare = Vote { phase: :prepare, view: 0, position: 2, request: "y" }
  expect is_allowed(replica => replica.broadcast(:vote(prepare)))
  expect not is_allowed(replica => replica.broadcast(:vote(Vote { ..prepare, request: "z" })))
  expect not is_allowed(replica => replica.broadcast(:vote(Vote { ..prepare, phase: :commit })))
  expect not is_allowed(replica => replica.outbox.remove(1))
}

test "a view can't begin without a plan, or with one that drops a committed request" {
  expect not is_allowed(replica => { replica.view = 1 })
  for (request, is_kept) in [("x", true), ("y", false)] {
    expect is_kept == is_allowed(replica => {
      replica.plans.put(1, Plan { requests: [request] })
      replica.view = 1
    })
  }
}

test "a round can't count its votes against a group of another size" {
  expect not is_allowed(replica => replica.rounds.put((0, 3), Round(5)))
}

fn back(edit replica: Replica, view: View, position: Position) {
  var round = replica.round(view, position)
  expect round.back("z")
  replica.rounds.put((view, position), round)
}

test "the replica can't vote in a view that it has left, or that hasn't begun" {
  expect is_allowed(replica => back(edit replica, 0, 3))
  expect not is_allowed(replica => back(edit replica, 1, 3))
  expect not is_allowed(replica => {
    replica.move_to(1)
    back(edit replica, each(0, 1), 3)
  })
}

test "the replica can't send a vote from a view that it has left" {
  expect is_allowed(replica => replica.move_to(1))
  expect not is_allowed(replica => {
    replica.move_to(1)
    replica.broadcast(:vote(Vote { phase: :prepare, view: 0, position: 2, request: "y" }))
  })
}

// Rewrites a position's DECIDED votes, as if callers from 1 on, and maybe the replica, had sent
// one.
fn put_tally(
  edit replica: Replica,
  position: Position,
  request: Request,
  callers: Int,
  is_own: Bool,
) {
  var tally = Tally(4)
  for member in 1..=callers { tally.count_vote(member, request) }
  if is_own { tally.decide(request) }
  replica.tallies.put(position, tally)
}

test "DECIDED votes can't be counted against a group of another size" {
  expect not is_allowed(replica => replica.tallies.put(3, Tally(5)))
}

test "the replica can say DECIDED only after f + 1 callers, or after one for what's in its log" {
  for callers in 0..=3 {
    expect (callers >= 2) == is_allowed(replica => put_tally(edit replica, 3, "z", callers, true))
    expect (callers >= 1) == is_allowed(replica => put_tally(edit replica, 1, "x", callers, true))
    expect not is_allowed(replica => put_tally(edit replica, 1, "z", callers, true))
  }

  expect not is_allowed(replica => replica.broadcast(:decided(1, "x")))
}

test "DECIDED votes put a request in the log only as a quorum that includes the replica" {
  (request, is_own) = (each<Request>("z", "w"), each(true, false))
  expect (request == "z" and is_own) == is_allowed(replica => {
    put_tally(edit replica, 3, "z", 3, is_own)
    replica.log.put(3, LogEntry { view: none, request })
  })
}

test "once the replica has said DECIDED, it can't take that back, or vote for or log another" {
  var before = replica_after("1 PROPOSE 0 1 y -> OK proposed\n2 PREPARE 0 1 y -> OK prepared")
  put_tally(edit before, 1, "x", 2, true)

  var after = copy before
  expect follows_rules(before, after)
  match each(0..5) {
    0 => after.tallies.remove(1)
    1 => put_tally(edit after, 1, "x", 2, false)
    2 => put_tally(edit after, 1, "y", 2, true)
    3 => after.broadcast(:vote(Vote { phase: :commit, view: 0, position: 1, request: "y" }))
    else => {
      var round = after.round(0, 1)
      for member in 1..=2 { expect round.count_vote(member, :commit, "y") is none }
      expect round.try_commit()
      after.rounds.put((0, 1), round)
      after.log.put(1, LogEntry { view: 0, request: "y" })
    }
  }

  expect not follows_rules(before, after)
}
