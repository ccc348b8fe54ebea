// What must never happen, said of all that the replica has ever logged and sent. Each follows from
// `is_valid`, which is true of a new replica and which every change keeps true.
part of replica

// **Rule 1.** More than two thirds of the real group have voted to commit each request in the log,
// or else have said DECIDED for it.
pub proof fn log_has_quorums(replica: Replica, position: Position) {
  require replica.is_valid()
  claim if replica.log.row(position) is some(entry) {
    replica.group_size is some(members)
      and if entry.view is some(view) {
        replica.rounds.row((view, position)) is some(round)
          and 3 * round.stories.values()
              .count(story => story.request == entry.request and story.has_committed)
            > 2 * members
      } else {
        replica.tallies.row(position) is some(tally)
          and tally.own == entry.request
          and 3 * (1 + tally.callers.values().count(said => said == entry.request)) > 2 * members
      }
  }
}

// **Rule 2.** The replica never sends votes for two requests at one position in one view.
pub proof fn sends_one_request(replica: Replica, first: Vote, second: Vote) {
  require replica.is_valid(), replica.has_sent(first), replica.has_sent(second)
  claim if first.view == second.view and first.position == second.position {
    first.request == second.request
  }
}

// **Rule 3.** Once a request has committed, the replica never votes for another in its place.
pub proof fn never_turns_on_log(replica: Replica, vote: Vote) {
  require replica.is_valid(), replica.has_sent(vote)
  claim if replica.log.row(vote.position) is some(entry)
      and entry.view is some(view)
      and vote.view >= view {
    vote.request == entry.request
  }
}

// **Rule 4.** The replica's report shows each vote that it ever sends for an earlier view, and has
// no vote that it didn't cast.
pub proof fn owns_up_to_votes(replica: Replica, view: View, vote: Vote) {
  require replica.is_valid(), vote.phase is not :propose
  claim if replica.reports.row((group.own_member, view)) is some(report) {
    (not replica.has_sent(vote) or vote.view >= view or report.shows(vote))
      and (not report.names(vote) or replica.has_made(:vote(vote)))
  }
}

// **Rule 8.** Each DECIDED that the replica ever sends for a position names the same request, and
// its log has no other there.
pub proof fn settles_on_one_request(
  replica: Replica,
  position: Position,
  first: Request,
  second: Request,
) {
  require replica.is_valid(), replica.has_sent_decided(position, first)
  claim if replica.has_sent_decided(position, second) or replica.logged_at(position) == second {
    first == second
  }
}

// **Rule 8.** Whatever it has logged or sent DECIDED for, callers who make up a third of the group
// have each sent DECIDED for, or have each voted to commit in one round. The liars are fewer.
pub proof fn liars_cannot_settle_it(replica: Replica, position: Position, request: Request) {
  require replica.is_valid()
  require replica.has_sent_decided(position, request) or replica.logged_at(position) == request
  claim replica.group_size is some(members)
    and if replica.log.row(position)?.view is some(view) {
      replica.rounds.row((view, position)) is some(round)
        and 3 * (
          round.stories.values().count(story => story.request == request and story.has_committed)
            - 1
        ) >= members
    } else {
      replica.tallies.row(position) is some(tally)
        and 3 * tally.callers.values().count(said => said == request) >= members
    }
}

// Where nobody has sent DECIDED, being settled holds no vote back, since the replica already backs
// what's in its log.
pub proof fn only_decided_bars_votes(replica: Replica, position: Position) {
  require replica.is_valid(), replica.is_active
  require if replica.tallies.row(position) is some(tally) { tally.callers.is_empty() }
  claim if replica.settled_at(position) is some(request) {
    replica.backed_at(replica.view, position) == request
  }
}

spec fn Replica.has_sent_decided(self, position: Position, request: Request) -> Bool {
  any number: Int {
    @outbox.row(number) is some(:decided(at, sent)) and at == position and sent == request
  }
}

spec fn Replica.has_sent(self, vote: Vote) -> Bool {
  any number: Int { @outbox.row(number) is some(:vote(sent)) and sent == vote }
}

// ## Valid states

spec fn Replica.is_valid(self) -> Bool {
  @has_valid_rounds()
    and @has_valid_tallies()
    and @has_valid_log()
    and @has_valid_reports()
    and every number: Int {
      if @outbox.row(number) is some(message) { @has_made(message) }
    }
}

spec fn Replica.has_valid_rounds(self) -> Bool {
  every key: (View, Position) {
    if @rounds.row(key) is some(round) {
      @group_size == round.members
        and if round.stories.get(group.own_member) is some(own) {
          (key.0 < @view or (key.0 == @view and @is_active)) and not own.has_reported_commit
        }
    }
  }
}

spec fn Replica.has_valid_tallies(self) -> Bool {
  every position: Position {
    if @tallies.row(position) is some(tally) {
      @group_size == tally.members
        and @agrees_with_log(position)
        and @has_callers_behind_it(position)
    }
  }
}

spec fn Replica.has_valid_log(self) -> Bool {
  every position: Position { @stands_by_entry(position) }
}

spec fn Replica.stands_by_entry(self, position: Position) -> Bool {
  entry = @log.row(position) else return true
  first = entry.view else return @has_votes_for(position, entry)
  @rounds.row((first, position))?.is_committed == true
    and @backed_at(first, position) == entry.request
    and (not @is_active or @backed_at(@view, position) == entry.request)
    and every view: View {
      if view >= first and @backed_at(view, position) is some(request) { request == entry.request }
    }
}

spec fn Replica.has_valid_reports(self) -> Bool {
  @is_consistent(group.own_member) and every view: View {
    view <= @view or @reports.row((group.own_member, view)) is none
  }
}

pub proof fn new_replica_is_valid() { claim Replica {}.is_valid() }

proof fn rules_keep_it_valid(before: Replica, after: Replica) {
  claim if before.is_valid() and after.keeps_rules(before) { after.is_valid() }

  if before.is_valid() and after.keeps_rules(before) {
    prove every position: Position { after.stands_by_entry(position) } by {
      entry_stands(before, after, position)
    }
  }
}

// In its own view the replica has backed the request already, and a later view's plan has it.
proof fn entry_stands(before: Replica, after: Replica, position: Position) {
  require before.has_valid_rounds(), after.has_valid_rounds(), before.stands_by_entry(position)
  require after.builds_on(before), after.votes_in_view(before), after.begins_safely(before)
  claim after.stands_by_entry(position)
}
