// What each step of a change keeps true, so that the rules in replica.stet can be proved.
part of replica

// All that the rules ask of a whole change.
spec fn Replica.keeps_rules(self, earlier: Replica) -> Bool {
  @builds_on(earlier)
    and @begins_safely(earlier)
    and @votes_in_view(earlier)
    and @reports_truly(earlier)
    and @moves_when_asked(earlier)
    and @begins_with_support(earlier)
    and @remembers(earlier)
    and @keeps_up(earlier)
}

spec fn Replica.builds_on(self, earlier: Replica) -> Bool {
  @keeps_rounds(earlier)
    and @keeps_tallies(earlier)
    and @keeps_log(earlier)
    and @settles_safely(earlier)
    and @keeps_to_settled(earlier)
    and @logs_what_commits(earlier)
    and @keeps_reports(earlier)
    and @keeps_outbox(earlier)
    and @never_witnesses_itself(earlier)
    and @group_size == earlier.group_size
    and @view >= earlier.view
    and (@view > earlier.view or @is_active or not earlier.is_active)
}

// No round loses the replica's votes, and a new one is for the whole group.
spec fn Replica.keeps_rounds(self, earlier: Replica) -> Bool {
  every key: (View, Position) {
    if earlier.rounds.row(key) is some(was) {
      @rounds.row(key) is some(now)
        and now.members == was.members
        and (was.backed() is none or now.backed() == was.backed())
        and (now.has_voted_to_commit() or not was.has_voted_to_commit())
        and (now.is_committed or not was.is_committed)
    } else {
      @rounds.row(key) is none or @rounds.row(key)?.members == @group_size
    }
  }
}

spec fn Replica.never_witnesses_itself(self, earlier: Replica) -> Bool {
  every key: (View, Position) {
    if @story_at(group.own_member, key)?.has_reported_commit == true {
      earlier.story_at(group.own_member, key)?.has_reported_commit == true
    }
  }
}

spec fn Replica.keeps_log(self, earlier: Replica) -> Bool {
  every position: Position {
    @log.row(position) == earlier.log.row(position)
      or (earlier.log.row(position) is none
        and @log.row(position) is some(entry)
        and @has_votes_for(position, entry))
  }
}

spec fn Replica.logs_what_commits(self, earlier: Replica) -> Bool {
  every key: (View, Position) {
    if @rounds.row(key)?.is_committed == true {
      earlier.rounds.row(key)?.is_committed == true or @log.row(key.1) is not none
    }
  }
}

spec fn Replica.keeps_reports(self, earlier: Replica) -> Bool {
  every key: (Member, View) {
    earlier.reports.row(key) is none or identical(@reports.row(key), earlier.reports.row(key))
  }
}

spec fn Replica.keeps_outbox(self, earlier: Replica) -> Bool {
  every number: Int {
    @outbox.row(number) == earlier.outbox.row(number)
      or (earlier.outbox.row(number) is none
        and @outbox.row(number) is some(message)
        and @has_made(message))
  }
}

spec fn Replica.has_made(self, message: Broadcast) -> Bool {
  match message {
    :vote(vote) => @rounds.row((vote.view, vote.position)) is some(round)
      and round.backed() == vote.request
      and (round.has_voted_to_commit() or vote.phase is :prepare)
    :report(view) => @reports.row((group.own_member, view)) is not none
    :decided(position, request) => @tallies.row(position)?.own == request
  }
}

// ## Beginning a view

spec fn Replica.settled_is_in(self, requests: [Request]) -> Bool {
  every position: Position {
    if @settled_at(position) is some(request) { requests.get(position - 1) == request }
  }
}

spec fn Replica.has_begun_since(self, earlier: Replica) -> Bool {
  @is_active and (not earlier.is_active or @view != earlier.view)
}

spec fn Replica.begins_safely(self, earlier: Replica) -> Bool {
  if @has_begun_since(earlier) {
    @plans.row(@view) is some(begun)
      and earlier.settled_is_in(begun.requests)
      and @backs_plan(earlier, begun.requests)
  }
}

// The replica backs each of these requests, unless it had already backed one there in this view.
spec fn Replica.backs_plan(self, earlier: Replica, requests: [Request]) -> Bool {
  every position: Position {
    if requests.get(position - 1) is some(request) and earlier.backed_at(@view, position) is none {
      @backed_at(@view, position) == request
    }
  }
}

// ## Who votes, and when

spec fn Replica.story_at(self, member: Member, key: (View, Position)) -> Story? {
  (try @rounds.row(key)).stories.get(member)
}

spec fn Replica.backed_at(self, view: View, position: Position) -> Request? {
  @story_at(group.own_member, (view, position))?.request
}

spec fn Replica.proposal_at(self, view: View, position: Position) -> Request? {
  @rounds.row((view, position))?.proposal
}

// Whatever the replica has come to back since then had already been proposed in that round.
spec fn Replica.backs_only_proposals_in(self, earlier: Replica) -> Bool {
  every key: (View, Position) {
    @backed_at(key.0, key.1) == earlier.backed_at(key.0, key.1)
      or @backed_at(key.0, key.1) == earlier.proposal_at(key.0, key.1)
  }
}

// All that the replica has cast, sent or committed since then is in its current view, which has
// begun, or else has no view.
spec fn Replica.votes_in_view(self, earlier: Replica) -> Bool {
  casts_in_view = every key: (View, Position) {
    @story_at(group.own_member, key) == earlier.story_at(group.own_member, key)
      or (@is_active and key.0 == @view)
  }

  commits_in_view = every position: Position {
    @log.row(position) == earlier.log.row(position)
      or @log.row(position)?.view is none
      or (@is_active and @log.row(position)?.view == @view)
  }

  casts_in_view and commits_in_view and every number: Int {
    if @outbox.row(number) is some(:vote(vote)) and earlier.outbox.row(number) is none {
      @is_active and vote.view == @view
    }
  }
}

// It has only taken note of what this member said.
spec fn Replica.only_notes(self, earlier: Replica, member: Member) -> Bool {
  identical(self, Replica { ..earlier, rounds: @rounds, evidence: @evidence, spent: @spent })
    and @keeps_other_stories(earlier, member)
    and @evidence.adds_only_for(earlier.evidence, member)
    and @keeps_votes(earlier, member)
}

// It has done nothing, or else listed this member.
spec fn Replica.only_lists(self, earlier: Replica, member: Member) -> Bool {
  identical(self, Replica { ..earlier, evidence: @evidence })
    and @evidence.adds_only_for(earlier.evidence, member)
}

// **A refused message changes nothing but the list,** and can only give its member a first line.
spec fn Replica.only_refuses(self, earlier: Replica, member: Member) -> Bool {
  @only_lists(earlier, member)
    and @evidence.listed.size() <= earlier.evidence.listed.size() + 1
    and (identical(self, earlier)
      or (@evidence.lists(member) and not earlier.evidence.lists(member)))
}

spec fn Replica.keeps_other_stories(self, earlier: Replica, member: Member) -> Bool {
  every other: Member {
    every key: (View, Position) {
      other == member or @story_at(other, key) == earlier.story_at(other, key)
    }
  }
}

// It has only voted and committed, in the view that it was in, and caught up with what that gave.
spec fn Replica.only_votes(self, earlier: Replica) -> Bool {
  identical(self, Replica {
    ..earlier,
    rounds: @rounds,
    tallies: @tallies,
    log: @log,
    dissent: @dissent,
    outbox: @outbox,
  })
    and @keeps_other_decided(earlier, group.own_member)
    and @keeps_up(earlier)
    and @keeps_other_stories(earlier, group.own_member)
    and @votes_in_view(earlier)
}

// It has only moved to another view, and reported.
spec fn Replica.only_moves(self, earlier: Replica) -> Bool {
  identical(self, Replica {
    ..earlier,
    view: @view,
    is_active: false,
    reports: @reports,
    outbox: @outbox,
  })
    and @reports.differs_only_at(earlier.reports, (group.own_member, @view))
    and earlier.reports.row((group.own_member, @view)) is none
    and every number: Int {
      @outbox.row(number) == earlier.outbox.row(number)
        or (earlier.outbox.row(number) is none
          and @outbox.row(number) is some(:report(view))
          and view == @view)
    }
}

// ## Progress

spec fn Replica.has_counted(self, member: Member, vote: Vote) -> Bool {
  @story_at(member, (vote.view, vote.position)) is some(story)
    and story.request == vote.request
    and if vote.phase is :commit { story.has_committed } else { story.has_prepared }
}

spec fn Replica.is_fully_advanced(self, position: Position) -> Bool {
  if @rounds.row((@view, position)) is some(round) and round.backed() is some(request) {
    round.is_fully_advanced() or not @is_open_to(position, request)
  }
}
