import random
import ./evidence { Conflict }
import ./script { new_replica, replica_after, send }

fn orders_of(lines: [Text]) -> List<List<Text>> {
  if lines.is_empty() { return [[]] }
  var orders = List<List<Text>>()
  for index, first in lines {
    var others = copy lines
    others.remove(index)
    for rest in orders_of(others) { orders.push([first] + rest) }
  }

  orders
}

// What CONTRADICTIONS gives once member 3 has sent these lines.
fn listed_after(lines: [Text]) -> Text {
  var replica = new_replica()
  for line in lines { expect not send(edit replica, 3, line).starts_with("ERR") }
  send(edit replica, 1, "CONTRADICTIONS")
}

fn expect_in_every_order(lines: [Text], expected: Str) {
  for order in orders_of(lines) { expect listed_after(order) == expected }
}

test "a report that denies a vote is listed, whichever comes first" {
  var replica = script.new_replica()
  (vote, report) = ("COMMIT 0 1 x", "REPORT 2 PREPARE 0 1 x")
  for line in each([vote, report], [report, vote]) { _ = send(edit replica, 3, line) }
  expect send(edit replica, 1, "CONTRADICTIONS") == "OK 1\n1 3 denies 2 COMMIT 0 1 x"
}

test "a report that takes back an earlier report is listed, whichever comes first" {
  var replica = script.new_replica()
  (earlier, later) = ("REPORT 1 COMMIT 0 1 x", "REPORT 2")
  for line in each([earlier, later], [later, earlier]) { _ = send(edit replica, 3, line) }
  expect send(edit replica, 1, "CONTRADICTIONS") == "OK 1\n1 3 denies 2 COMMIT 0 1 x"
}

test "a denial can't hide behind a report for a far-off view that admits the vote" {
  _ = replica_after("""
    3 REPORT 99 COMMIT 98 1 x -> WAIT view
    3 COMMIT 0 1 x -> OK unproposed
    3 REPORT 1 -> WAIT view
    3 CONTRADICTIONS -> OK 1 | 1 3 denies 1 COMMIT 0 1 x
    """)
}

test "a report needn't have the votes from its own view, or those that a later vote replaced" {
  _ = replica_after("""
    3 COMMIT 0 1 x -> OK unproposed
    3 COMMIT 1 1 x -> WAIT view
    3 COMMIT 2 1 y -> WAIT view
    3 REPORT 2 COMMIT 1 1 x -> WAIT view
    3 PREPARE 0 1 x -> OK unproposed
    3 PREPARE 2 2 y -> WAIT view
    3 CONTRADICTIONS -> OK 0
    """)
}

test "a member who holds up a plan with a vote that its earlier report hid is listed" {
  _ = replica_after("""
    2 REPORT 1 -> WAIT view
    3 REPORT 1 -> OK reported
    2 PLAN 1 -> OK accepted
    1 REPORT 2 -> WAIT view
    2 REPORT 2 COMMIT 0 1 pay-bob -> OK reported
    3 PLAN 2 -> WAIT unsupported 1
    3 CONTRADICTIONS -> OK 1 | 1 2 denies 1 COMMIT 0 1 pay-bob
    """)
}

test "a reported vote to commit is listed as one, if an earlier report hides it or plays it down" {
  expect_in_every_order(
    [each("REPORT 1", "REPORT 1 PREPARE 0 1 x"), "REPORT 2 COMMIT 0 1 x"],
    "OK 1\n1 3 denies 1 COMMIT 0 1 x",
  )
}

test "a denial names the report that hides the vote, and not one from before the vote" {
  expect_in_every_order(
    ["REPORT 1 COMMIT 0 1 x", "REPORT 2 COMMIT 0 1 x", "REPORT 5 COMMIT 0 1 x PREPARE 1 2 y"],
    "OK 1\n1 3 denies 2 PREPARE 1 2 y",
  )
}

test "a reported vote binds its member even if a later vote in that report replaces it" {
  expect_in_every_order(
    ["REPORT 1", "REPORT 2 PREPARE 1 1 x", "REPORT 3 PREPARE 0 1 x PREPARE 1 1 x"],
    "OK 1\n1 3 denies 1 PREPARE 0 1 x",
  )
  expect_in_every_order(
    ["REPORT 1 PREPARE 0 1 x", "REPORT 2 COMMIT 0 1 x COMMIT 1 1 x"],
    "OK 1\n1 3 denies 1 COMMIT 0 1 x",
  )
}

test "a vote binds its member even if only a rewording of a report names it" {
  expect_in_every_order(
    ["REPORT 1", "REPORT 2 COMMIT 1 1 x", "REPORT 2 COMMIT 0 1 x COMMIT 1 1 x"],
    "OK 1\n1 3 denies 1 COMMIT 0 1 x",
  )
}

test "a reported vote that contradicts an earlier one is listed as it would be alone" {
  lie = each("PREPARE 0 1 y", "REPORT 2 PREPARE 0 1 x PREPARE 0 1 y")
  var replica = replica_after("3 REPORT 1 PREPARE 0 1 x -> WAIT view")
  _ = send(edit replica, 3, lie)
  expect send(edit replica, 1, "CONTRADICTIONS") == "OK 1\n1 3 votes 0 1 x y"
}

test "an honest member's reports list nothing" {
  expect_in_every_order(
    [
      "REPORT 1 COMMIT 0 1 x",
      "REPORT 2 PREPARE 0 1 x COMMIT 1 1 y",
      "REPORT 3 PREPARE 0 1 x COMMIT 2 1 y PREPARE 2 2 z",
    ],
    "OK 0",
  )
}

test "a reported vote to commit binds its member, but doesn't help to commit" {
  _ = replica_after("""
    1 PROPOSE 0 1 x -> OK proposed
    2 PREPARE 0 1 x -> OK prepared
    3 REPORT 1 -> WAIT view
    3 REPORT 2 COMMIT 0 1 x -> WAIT view
    1 COMMIT 0 1 x -> OK prepared
    1 LOG -> OK 0
    1 CONTRADICTIONS -> OK 1 | 1 3 denies 1 COMMIT 0 1 x
    """)
}

// ## Any story, in any order
// The model keeps every message whole, and compares each with all the others.

const views = 4

// A report, a plan with the proposals that it stands for, or else a vote that was sent alone.
data Said { member: Member, report_view: View? = none, plan_view: View? = none, votes: List<Vote> }

fn words_of(vote: Vote) -> Text {
  "{vote.phase.word} {vote.view} {vote.position} {vote.request}"
}

fn Said.line(self) -> Text {
  if @plan_view is some(view) {
    return "PLAN {view} {@votes.map(vote => vote.request).join(" ")}"
  }

  words = @votes.map(vote => words_of(vote)).join(" ")
  if @report_view is some(view) { "REPORT {view} {words}" } else { words }
}

// A report needs, at each position, the latest vote to commit and the latest for each request.
fn Said.hides(self, cast: Vote) -> Bool {
  view = @report_view else return false
  if cast.view >= view { return false }

  since = @votes.filter(vote => vote.position == cast.position and vote.view >= cast.view)
  has_request = since.any(vote => vote.request == cast.request)
  has_commit = since.any(vote => vote == cast or (vote.phase is :commit and vote.view > cast.view))
  not has_request or (cast.phase is :commit and not has_commit)
}

fn has_two_requests_in_a_round(votes: [Vote]) -> Bool {
  votes.any(a => {
    votes.any(b => (a.view, a.position) == (b.view, b.position) and a.request != b.request)
  })
}

fn has_two_plans_for_a_view(story: [Said]) -> Bool {
  story.any(a => {
    story.any(b => a.plan_view is not none and a.plan_view == b.plan_view and a.votes != b.votes)
  })
}

fn can_be_true(story: [Said]) -> Bool {
  votes = story.flat_map(said => said.votes)
  not votes.any(vote => story.any(said => said.hides(vote)))
    and not has_two_requests_in_a_round(votes)
    and not has_two_plans_for_a_view(story)
}

fn leads(member: Member, view: View) -> Bool { [1, 2, 3, 1][view] == member }

fn draw_vote(edit rng: random.Rng, view: View, position: Position) -> Vote {
  phase = [Phase.propose, :prepare, :commit, :commit][rng.below(4)]
  Vote { phase, view, position, request: ["x", "x", "y"][rng.below(3)] }
}

// Some of the messages that a member with one past might send. A report or a plan may be sent
// twice, and a report may have any of the votes that it doesn't need. It may also send its votes
// to prepare as proposals or a plan, in a view that it doesn't lead.
fn draw_honest(edit rng: random.Rng, member: Member) -> List<Said> {
  var past = List<Vote>(), messages = List<Said>()
  for view in 0..views {
    var plan = Said { member, plan_view: view, votes: [] }
    for position in 1..=2 {
      if rng.below(2) == 0 { continue }
      vote = draw_vote(edit rng, view, position)
      first = Vote { ..vote, phase: if leads(member, view) { :propose } else { :prepare } }
      past.push(first)
      if vote.phase is :commit { past.push(vote) }
      if plan.votes.size == position - 1 { plan.votes.push(first) }
    }

    if view > 0 and (leads(member, view) or rng.below(4) == 0) {
      for _ in 0..rng.below(3) { messages.push(plan) }
    }

    for _ in 0..[0, 1, 1, 2][rng.below(4)] {
      var report = Said { member, report_view: view + 1, votes: past }
      rng.shuffle(edit report.votes)
      for index in reverse 0..past.size {
        var shorter = copy report
        shorter.votes.remove(index)
        if rng.below(3) > 0 and not past.any(vote => shorter.hides(vote)) { report = shorter }
      }

      messages.push(report)
    }
  }

  for vote in past {
    if rng.below(4) == 0 { messages.push(Said { member, votes: [vote] }) }
    if vote.phase is :prepare and rng.below(8) == 0 {
      messages.push(Said { member, votes: [Vote { ..vote, phase: :propose }] })
    }
  }

  messages
}

// Drops, alters or invents one vote. With more lies than that, one would be listed for another.
fn tamper(edit rng: random.Rng, edit said: Said) {
  invented = draw_vote(edit rng, rng.below(said.report_view else views), 1 + rng.below(2))
  if said.plan_view is some(view) {
    next = said.votes.size + 1
    match rng.below(3) {
      0 => said.votes.push(Vote { ..invented, phase: :propose, view, position: next })
      1 => _ = said.votes.pop()
      else => if next > 1 { said.votes[rng.below(next - 1)].request = "z" }
    }
  } else if said.report_view is none {
    said.votes = [invented]
  } else if said.votes.is_empty() or rng.below(3) == 0 {
    said.votes.push(invented)
  } else {
    changed = said.votes.remove(rng.below(said.votes.size))
    if rng.below(2) == 0 { said.votes.push(Vote { ..changed, phase: invented.phase }) }
  }
}

fn conflicts_of(replica: Replica, member: Member) -> List<Conflict> {
  listed = replica.evidence.listed.all().values()
  listed.filter(entry => entry.member == member).map(entry => entry.conflict)
}

// `conflicts` is what the ledger's member is listed for.
fn Ledger.expect_fair_listing(self, conflicts: [Conflict]) {
  heard = if @refused_lie is some(lie) { @story + [lie] } else { @story }
  if conflicts.is_empty() != (can_be_true(@story) and @refused_lie is none) {
    panic("{conflicts.size} lines are listed after {heard.map(said => said.line())}")
  }

  // The rest is about a member whose every word was kept.
  if conflicts.any(conflict => conflict is not :denies(_, _)) { return }

  // Each line quotes a vote of the member's, and names a report that hides it.
  votes = heard.flat_map(said => said.votes)
  for conflict in conflicts {
    :denies(view, quoted) = conflict else continue
    expect votes.any(vote => quoted == vote or quoted == Vote { ..vote, phase: :prepare })
    expect heard.any(said => said.report_view == view and said.hides(quoted))
  }

  // Each kept vote that's hidden has a line for one of the reports that hide it.
  for vote in @story.flat_map(said => said.votes) {
    if not @story.any(said => said.hides(vote)) { continue }
    expect conflicts.any(conflict => {
      conflict is :denies(view, _)
        and @story.any(said => said.report_view == view and said.hides(vote))
    })
  }
}

// What the replica should keep of one member's messages, by the rules on leaders and quotas.
type Ledger {
  quota_left: Int,
  rounds: Set<(View, Position)> = Set(),
  story: List<Said> = [],
  refused_lie: Said? = none,  // The first refused message that didn't fit a story that was true.
}

fn Ledger.pay(edit self, cost: Int, votes: [Vote]) -> Bool {
  if cost > @quota_left { return false }
  @quota_left -= cost
  for vote in votes { @rounds.add((vote.view, vote.position)) }
  true
}

fn Ledger.pay_for_vote(edit self, vote: Vote) -> Bool {
  @pay(if @rounds.has((vote.view, vote.position)) { 0 } else { 1 }, [vote])
}

fn Ledger.refuse(edit self, said: Said) {
  if @refused_lie is none and can_be_true(@story) and not can_be_true(@story + [said]) {
    @refused_lie = said
  }
}

// Returns the reply if the message should be turned away.
fn Ledger.hear(edit self, said: Said) -> Text? {
  var kept = copy said
  if said.report_view is none and said.plan_view is none {
    vote = said.votes[0]
    if vote.phase is :propose and not leads(said.member, vote.view) { return "ERR not_leader" }
    if not @pay_for_vote(vote) { return "ERR quota" }
  } else if said.plan_view is some(view) and not leads(said.member, view) {
    return "ERR not_leader"
  } else if @story.first_where(earlier => is_same_subject(earlier, said)) is some(first) {
    if is_rewording(first, said) {
      kept.votes.clear()
      for vote in said.votes {
        if @pay_for_vote(vote) {
          kept.votes.push(vote)
        } else {
          @refuse(Said { member: said.member, votes: [vote] })
        }
      }
    }
  } else if not @pay(1 + said.votes.size, said.votes) {
    return "ERR quota"
  }

  @story.push(kept)
  none
}

fn is_same_subject(a: Said, b: Said) -> Bool {
  (a.report_view, a.plan_view) == (b.report_view, b.plan_view)
}

fn is_rewording(a: Said, b: Said) -> Bool {
  a.report_view is not none
    and not a.votes.any(vote => b.hides(vote))
    and not b.votes.any(vote => a.hides(vote))
}

// A refused message gives a member at most its first line, which is one that it would have got if
// there had been room to keep the message.
fn expect_refusal(before: Replica, after: Replica, said: Said, reply: Str) {
  (earlier, now) = (conflicts_of(before, said.member), conflicts_of(after, said.member))
  if now == earlier { return }
  expect earlier.is_empty() and now.size == 1

  var roomy = copy before
  roomy.quota = default_quota
  lines: List<Text> = if reply == "ERR quota" {
    [said.line()]
  } else {
    said.votes.map(vote => words_of(Vote { ..vote, phase: :prepare }))
  }

  for line in lines { _ = send(edit roomy, said.member, line) }
  expect conflicts_of(roomy, said.member).has(now[0])
}

// How a run ended: what member 3 is listed for, whether its quota turned anything away, and what
// it was caught by if that was refused.
data Outcome { conflicts: List<Conflict>, ran_out: Bool, refused_lie: Said? }

// Member 3 tells at most one lie, member 2 is honest, and their messages come in any order.
fn run_stories(seed: Int, quota: Size) -> Outcome {
  var rng = random.new(u64(seed))
  var messages = draw_honest(edit rng, 3)
  if not messages.is_empty() { tamper(edit rng, edit messages[rng.below(messages.size)]) }
  messages += draw_honest(edit rng, 2)
  rng.shuffle(edit messages)

  var replica = new_replica(), ran_out = false
  replica.quota = quota
  var ledgers = List.filled(4, Ledger { quota_left: quota })
  for latest in messages {
    edit ledger = ledgers[latest.member]

    // A report with two requests in one round has no one meaning, so the model can't tell whether
    // another repeats it, or what that costs. Its member has been listed by then.
    is_clear = not has_two_requests_in_a_round(ledger.story.flat_map(said => said.votes))
    refusal = ledger.hear(latest)
    if refusal is not none { ledger.refuse(latest) }

    before = copy replica
    reply = send(edit replica, latest.member, latest.line())
    is_refused = reply is "ERR quota" | "ERR not_leader"
    if is_clear {
      expect refusal == if is_refused { some(reply) } else { none }
    }

    if is_refused { expect_refusal(before, replica, latest, reply) }

    ledger.expect_fair_listing(conflicts_of(replica, latest.member))
    if latest.member == 3 and reply == "ERR quota" { ran_out = true }
  }

  expect conflicts_of(replica, 2).is_empty()
  Outcome { conflicts: conflicts_of(replica, 3), ran_out, refused_lie: ledgers[3].refused_lie }
}

test "a member is listed as soon as its votes, reports and plans can't all be true, and not before" {
  set_time_limit(120s)
  outcomes = List.filled_by(2_000, seed => run_stories(seed, default_quota))

  // The runs would show little if few lies were of these kinds and no other.
  expect outcomes.count(outcome => outcome.conflicts is [:denies(_, _)]) >= 150
  expect outcomes.count(outcome => outcome.conflicts is [:plans(_)]) >= 20
  expect outcomes.count(outcome => outcome.conflicts is [:votes(_, _, _, _)]) >= 20
  expect outcomes.count(outcome => outcome.refused_lie is not none) >= 30
}

test "as quotas run out, a member is listed for just what contradicts itself or what's kept" {
  set_time_limit(120s)
  outcomes = List.filled_by(1_500, seed => run_stories(seed, seed % 20))

  // The runs would show little if few members had both lied and run out.
  expect outcomes.count(outcome => outcome.ran_out and not outcome.conflicts.is_empty()) >= 100

  // Or if few had been caught by each kind of refused message.
  lies = outcomes.filter_map(outcome => outcome.refused_lie)
  expect lies.count(lie => lie.report_view is not none) >= 70
  expect lies.count(lie => lie.plan_view is not none) >= 12
  expect lies.count(lie => lie.report_view is none and lie.plan_view is none) >= 18
}
