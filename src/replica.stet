// The replica's saved state, and the rules that every change to it has to follow. Its parts say
// what each message does, and nothing in them waits, apart from the one-time `upgrade`.
part voting
part view_change
part catching_up
part denials
part refusals
part upgrade
part proofs/steps
part proofs/views
part proofs/settling
part proofs/decided_lines
part proofs/records
part proofs/honesty
part proofs/liars
part proofs/harms

import server/rules
import server/saved_state
import server/store
import ./conduct { Conduct }
import ./evidence { Evidence }
import ./group { GroupSize, Member, View }
import ./plan
import ./report { carried_vote_is_shown, Prepared, Report }
import ./round { Round, Stage, Story }
import ./tally { Tally }
import ./vote { Phase, Position, Request, Vote }

// How many votes, reports and plans are kept for each member, so that a liar can't fill the store.
pub const default_quota = 1_000_000

// A committed request, and the view in which it first committed. That's none if DECIDED votes did
// it.
pub data LogEntry { view: View?, request: Request }

// The lowest position at which a member's DECIDED differs from the log, and the member's request.
pub data Dissent { position: Position, request: Request }

// A new leader's history, with a request for each position from 1 on.
data Plan { requests: List<Request> }

// A message from the replica to all the other members.
pub type Broadcast = vote(Vote) | report(View) | decided(position: Position, request: Request)

pub type Replica {
  group_size: GroupSize? = none,  // This is none only until the first start has saved it.
  pub quota: Size = default_quota,
  spent: store.Table<Member, Size> = store.Table(),  // How much of the quota each member has used.
  pub readonly view: View = 0,
  pub readonly is_active: Bool = true,  // False while the view waits for its leader's plan.
  rounds: store.Table<(View, Position), Round> = store.Table(),
  tallies: store.Table<Position, Tally> = store.Table(),
  pub readonly log: store.Table<Position, LogEntry> = store.Table(),
  pub readonly reports: store.Table<(Member, View), Report> = store.Table(),
  plans: store.Table<View, Plan> = store.Table(),
  pub readonly evidence: Evidence = Evidence(),
  is_upgraded: Bool = false,  // The one-time upgrade of the first build's data has been done.

  // This follows from the tallies and the log. It's kept up to date so that a query needn't read
  // them all.
  pub readonly dissent: store.Table<Member, Dissent> = store.Table(),

  // All that the replica has said, numbered from 1. Sessions send only what's been saved here, so
  // a crash can't make the replica forget a vote that a member has seen.
  pub readonly outbox: store.Table<Int, Broadcast> = store.Table(),
}

// What became of a message. README.md explains each case.
pub type Answer =
  | counted(Stage)
  | reported
  | accepted
  | logged
  | early
  | no_quorum
  | too_few_reports
  | unsupported(position: Position, is_final: Bool)
  | drops(Position)
  | settled_on_another
  | stale
  | not_leader
  | contradiction
  | over_quota

pub Replica is store.Tables { is_upgraded as "has_rechecked_reports" }

pub const database = saved_state.Database<Replica>.new()

pub Replica is saved_state.Stored {
  // This runs after every change, and nothing is saved if a rule is broken.
  fn rules(before: Replica, after: Replica, edit tx: saved_state.Tx) {
    same_group = before.group_size is none or after.group_size == before.group_size
    kept_same_group = tx.keeps_rule("the group keeps its size", same_group)
    proved require kept_same_group

    same_quorums = after.rounds.all_new_values(
      before.rounds,
      round => round.members,
      size => after.group_size == size,
    )
    same_tallies = after.tallies.all_new_values(
      before.tallies,
      tally => tally.members,
      size => after.group_size == size,
    )
    kept_same_quorums =
      tx.keeps_rule("votes are counted against the whole group", same_quorums and same_tallies)
    proved require kept_same_quorums

    kept_view_order = tx.keeps_rule("the view never goes back", after.view >= before.view)
    proved require kept_view_order

    backing_stays = after.rounds.all_changes(before.rounds, (_, old_round, new_round) => {
      old_round?.backed() is none or new_round?.backed() == old_round?.backed()
    })

    kept_backing_stays =
      tx.keeps_rule("the replica never changes what it backs in a round", backing_stays)
    proved require kept_backing_stays

    log_stays = after.log.all_old_rows(before.log, _ => false)
    kept_log_stays = tx.keeps_rule("a committed request is never changed or removed", log_stays)
    proved require kept_log_stays

    log_was_voted = after.log.all_changes(before.log, (position, _, added) => {
      added is some(entry) and after.has_votes_for(position, entry)
    })

    kept_log_was_voted =
      tx.keeps_rule("a request enters the log only when the group has committed it", log_was_voted)
    proved require kept_log_was_voted

    // It's what was settled before, since votes that waited may commit more as the view begins.
    has_begun = after.is_active and (not before.is_active or after.view != before.view)
    kept_settled_in_plan = tx.keeps_rule(
      "a view begins only with a plan that keeps every settled request",
      not has_begun
        or (after.plans.get(after.view) is some(begun) and before.settled_is_kept_by(begun)),
    )
    proved require kept_settled_in_plan

    says_its_votes = after.outbox.all_changes(before.outbox, (_, old_message, new_message) => {
      old_message is none and new_message is some(message) and after.stands_by(message)
    })

    kept_says_its_votes =
      tx.keeps_rule("the replica sends only the votes that it has cast", says_its_votes)
    proved require kept_says_its_votes

    casts_in_view = after.rounds.all_changes(before.rounds, (key, old_round, new_round) => {
      after.votes_in(key.0) or own_story(new_round) == own_story(old_round)
    })

    sends_in_view = after.outbox.all_changes(before.outbox, (_, _, message) => {
      if message is some(:vote(vote)) { after.votes_in(vote.view) } else { true }
    })

    kept_in_view = tx.keeps_rule(
      "the replica votes only in its current view, once that has begun",
      casts_in_view and sends_in_view,
    )
    proved require kept_in_view

    own_word_stays = after.tallies.all_changes(before.tallies, (position, old_tally, new_tally) => {
      new_tally?.own == old_tally?.own
        or (old_tally?.own is none and after.is_of_one_mind(position))
    })

    log_agrees =
      after.log.all_changes(before.log, (position, _, _) => after.is_of_one_mind(position))
    kept_one_request = tx.keeps_rule(
      "the replica settles on one request at most at a position",
      own_word_stays and log_agrees,
    )
    proved require kept_one_request

    proof new_words_have_grounds(before, after)
    has_grounds = after.tallies.all_changes(before.tallies, (position, old_tally, new_tally) => {
      new_tally?.own == old_tally?.own or after.has_grounds_at(position)
    })

    kept_has_grounds = tx.keeps_rule("the liars alone can't make the replica settle", has_grounds)
    proved require kept_has_grounds

    sends_no_rival = after.outbox.all_changes(before.outbox, (_, _, message) => {
      if message is some(:vote(vote)) {
        not before.has_settled_on_another(vote.position, vote.request)
      } else {
        true
      }
    })

    kept_sends_no_rival =
      tx.keeps_rule("once the replica has settled, it votes for no other request", sends_no_rival)
    proved require kept_sends_no_rival

    // These rules would cost too much to check as it runs, so they're only proved. The `if` leaves
    // out the tests that break a rule on purpose.
    if not tx.skips_proof {
      proved require after.logs_what_commits(before)
      proved require after.reports_truly(before)
      proved require after.moves_when_asked(before)
      proved require after.begins_with_support(before)
      proved require after.remembers(before)
      proved require after.catches_liars(before)
      proved require after.keeps_to_settled(before)
      proved require after.keeps_up(before)

      proof rules_keep_it_valid(before, after)
      proved require if before.is_valid() { after.is_valid() }
    }
  }
}

fn Replica.votes_in(self, view: View) -> Bool { @is_active and @view == view }

fn own_story(round: Round?) -> Story? { (try round).stories.get(group.own_member) }

fn Replica.has_votes_for(self, position: Position, entry: LogEntry) -> Bool {
  if entry.view is some(view) {
    @rounds.get((view, position)) is some(round)
      and round.is_committed
      and round.backed() == entry.request
  } else {
    @tallies.get(position) is some(tally) and tally.has_quorum_for(entry.request)
  }
}

// Its own DECIDED and its log don't name different requests.
fn Replica.is_of_one_mind(self, position: Position) -> Bool {
  claim result == @agrees_with_log(position)

  own = @tallies.get(position)?.own else return true
  entry = @log.get(position) else return true
  own == entry.request
}

// If it has said DECIDED, then so have a third of the group, or one caller if it's in the log.
fn Replica.has_grounds_at(self, position: Position) -> Bool {
  claim result == @has_callers_behind_it(position)

  tally = @tallies.get(position) else return true
  own = tally.own else return true
  callers = tally.callers_for(own)
  3 * callers >= tally.members or (callers > 0 and @log.get(position)?.request == own)
}

fn Replica.settled_is_kept_by(self, new_plan: Plan) -> Bool {
  claim result == @settled_is_in(new_plan.requests)

  @settled().all(((position, request)) => new_plan.requests.get(position - 1) == request)
}

fn Replica.stands_by(self, message: Broadcast) -> Bool {
  claim result == @has_made(message)

  match message {
    :vote(vote) => @rounds.get((vote.view, vote.position)) is some(round)
      and round.stories.get(group.own_member) is some(own)
      and own.request == vote.request
      and (own.has_committed or vote.phase is :prepare)
    :report(view) => @reports.has((group.own_member, view))
    :decided(position, request) => @tallies.get(position)?.own == request
  }
}

pub fn Replica.new() -> Replica { Replica {} }

// Returns false if the saved votes are from a group of another size, whose quorums were different.
pub fn Replica.join_group(edit self, members: GroupSize) -> Bool {
  if @group_size is none { @group_size = members }
  @group_size == members
}

pub fn Replica.members(self) -> GroupSize {
  @group_size else panic("main joins a group before it listens")
}

fn Replica.can_pay(self, member: Member, cost: Size) -> Bool {
  cost <= @quota - (@spent.get(member) else 0)
}

fn Replica.pay(edit self, member: Member, cost: Size) {
  proved require cost <= @quota_left(member)

  @spent.put(member, (@spent.get(member) else 0) + cost)
}

// Returns false, and spends nothing, if the member hasn't that much of its quota left.
fn Replica.spend(edit self, member: Member, cost: Size) -> Bool {
  if not @can_pay(member, cost) { return false }
  @pay(member, cost)
  true
}

fn Replica.broadcast(edit self, message: Broadcast) { @outbox.insert(@outbox.size() + 1, message) }
