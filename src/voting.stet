// Moves each request through proposal, preparation and commitment.
part of replica

// A vote is kept whatever its view, but only those in the current view move a request on.
pub fn Replica.hear_vote(edit self, member: Member, vote: Vote) -> Answer {
  proved require member != group.own_member
  claim @keeps_rules(old self) and @heard_only(old self, member)
  claim @is_fair_to(old self, member, [vote])
  claim @catches_liars(old self) and @catches_lies_in(old self, member, [vote])

  // A vote is turned away only for these reasons. Otherwise it's kept, or its member is listed.
  spec story = (old self).story_at(member, (vote.view, vote.position))
  claim (result is :not_leader) == (vote.phase is :propose and not @leads(member, vote.view))
  claim if result is :over_quota { story is none and (old self).quota_left(member) < 1 }
  claim result is :not_leader | :over_quota or @binds(member, [vote])
  claim if result is :not_leader | :over_quota { @only_refuses(old self, member) }

  // One that's kept in the current view is counted, and takes its request as far as it can go.
  // That's no further, if the replica has settled on another.
  spec backed = (old self).backed_at(vote.view, vote.position)
  spec is_open = (old self).is_open_to(vote.position, backed else vote.request)
  claim if @votes_in(vote.view) and (story is none or story?.request == vote.request) {
    result is :not_leader | :over_quota
      or (@has_counted(member, vote)
        and @is_fully_advanced(vote.position)
        and (vote.phase is not :propose
          or not is_open
          or @backed_at(@view, vote.position) == (backed else vote.request))
        and (result is :settled_on_another)
          == (vote.phase is :propose and backed is none and not is_open))
  }

  // A vote to prepare or to commit never gives the replica a request to back.
  claim vote.phase is :propose or @backs_only_proposals_in(old self)

  if vote.phase is :propose and member != group.leader(@members(), vote.view) {
    @check_refused_votes(member, [Vote { ..vote, phase: :prepare }])
    return :not_leader
  }

  if not @spend_on_vote(member, vote) {
    @check_refused_votes(member, [vote])
    return :over_quota
  }

  is_counted = @note_vote(member, vote, :cast)
  proof new_votes_hide_no_lie(self, old self, member)
  if not is_counted { return :contradiction }
  if vote.view < @view { return :stale }
  if vote.view > @view or not @is_active { return :early }

  // A proposal is left unbacked only if the replica has settled on another request.
  stage = @advance(vote.position, @round(@view, vote.position).proposal)
  if vote.phase is :propose and stage is :unproposed {
    :settled_on_another
  } else {
    :counted(stage)
  }
}

// Only a member's first word in a round costs.
fn Replica.spend_on_vote(edit self, member: Member, vote: Vote) -> Bool {
  @story(member, vote) is not none or @spend(member, 1)
}

// What the member has said so far in a vote's round.
fn Replica.story(self, member: Member, vote: Vote) -> Story? {
  try @rounds.read((vote.view, vote.position), round => copy round.stories.get(member))
}

fn Replica.round(self, view: View, position: Position) -> Round {
  @rounds.get((view, position)) else Round(@members())
}

// A vote that's cast counts toward a quorum. One that's only reported just binds its member.
type Source = cast | reported

// Keeps a vote in its round. Returns false if it contradicts an earlier one there, and then it's
// listed and not kept.
fn Replica.note_vote(edit self, member: Member, vote: Vote, source: Source) -> Bool {
  proved require member != group.own_member
  claim @builds_on(old self)
  claim @only_notes(old self, member)
  claim @is_fair_to(old self, member, [vote])
  claim @binds(member, [vote]) and @checks_new_votes(old self, member)
  claim if result and source is :cast { @has_counted(member, vote) }
  claim @proposal_at(vote.view, vote.position)
    == if result and source is :cast and vote.phase is :propose {
      some(vote.request)
    } else {
      (old self).proposal_at(vote.view, vote.position)
    }

  var round = @round(vote.view, vote.position)
  rival = match source {
    :cast => round.count_vote(member, vote.phase, vote.request)
    :reported => round.witness(member, vote.phase, vote.request)
  }

  if rival is some(earlier) {
    prove @has_said(member, Vote { ..vote, phase: :prepare, request: earlier })
    @evidence.add(member, :votes(vote.view, vote.position, earlier, vote.request))
    return false
  }

  @rounds.put((vote.view, vote.position), round)
  @check_next_report(member, vote.view, [vote])
  true
}

// Holds a member to a vote that it says it has cast, without counting that vote.
fn Replica.witness(edit self, member: Member, vote: Vote) {
  proved require member != group.own_member
  claim @builds_on(old self)
  claim @only_notes(old self, member)
  claim @is_fair_to(old self, member, [vote])
  claim @binds(member, [vote]) and @checks_new_votes(old self, member)

  // Reports mostly repeat what's known, and then the round needn't be saved again.
  is_known = @story(member, vote) is some(story)
    and story.request == vote.request
    and (vote.phase is not :commit or story.says_committed())
  if is_known {
    @check_next_report(member, vote.view, [vote])
  } else {
    _ = @note_vote(member, vote, :reported)
  }
}

// Takes a position as far as its votes in the current view allow, unless the replica has settled on
// another request there.
fn Replica.advance(edit self, position: Position, proposal: Request?) -> Stage {
  proved require @is_active
  claim @builds_on(old self)
  claim @only_votes(old self)
  spec is_barred = proposal is some(proposed) and not (old self).is_open_to(position, proposed)
  claim @backed_at(@view, position)
    == ((old self).backed_at(@view, position) else if is_barred { none } else { proposal })
  claim (result is :unproposed) == (@backed_at(@view, position) is none)
  claim every other: Position {
    other == position
      or (@backed_at(@view, other) == (old self).backed_at(@view, other)
        and @settled_at(other) == (old self).settled_at(other))
  }

  claim @is_fully_advanced(position)

  // The followers get each vote that it casts.
  claim every cast: Vote {
    if cast.phase is not :propose
        and @has_made(:vote(cast))
        and not (old self).has_made(:vote(cast)) {
      @has_sent(cast)
    }
  }

  var round = @round(@view, position)
  request = round.backed() else proposal else return :unproposed
  if @has_settled_on_another(position, request) { return round.stage() }

  if round.back(request) {
    @broadcast(:vote(Vote { phase: :prepare, view: @view, position, request }))
  }

  if round.try_prepare() {
    @broadcast(:vote(Vote { phase: :commit, view: @view, position, request }))
  }

  enters_log = round.try_commit() and not @log.has(position)
  stage = round.stage()
  @rounds.put((@view, position), round)
  if enters_log {
    @log.insert(position, LogEntry { view: @view, request })

    // Catching up builds on this in turn, and the step keeps the proof short.
    prove @builds_on(old self)
    @catch_up(position, request)
  }

  stage
}
