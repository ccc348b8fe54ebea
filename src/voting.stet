// Moves each request through proposal, preparation and commitment.
part of replica

// A vote is kept whatever its view, but only those in the current view move a request on.
pub fn Replica.hear_vote(edit self, member: Member, vote: Vote) -> Answer {
  claim @builds_on(old self)

  if vote.phase is :propose and member != group.leader(@members(), vote.view) { return :not_leader }

  // Only a member's first word in a round costs, so running out can't hide a contradiction.
  is_first = not @round(vote.view, vote.position).stories.has(member)
  if is_first and not @spend(member, 1) { return :over_quota }

  if not @count_vote(member, vote) { return :contradiction }
  if vote.view < @view { return :stale }
  if vote.view > @view or not @is_active { return :early }

  :counted(@advance(vote.position, @round(@view, vote.position).proposal))
}

fn Replica.round(self, view: View, position: Position) -> Round {
  @rounds.get((view, position)) else Round(@members())
}

// Returns false if the vote contradicts an earlier one. Then it's listed, and doesn't count.
fn Replica.count_vote(edit self, member: Member, vote: Vote) -> Bool {
  claim @builds_on(old self)

  var round = @round(vote.view, vote.position)
  if round.count_vote(member, vote.phase, vote.request) is some(earlier) {
    @evidence.add(member, :votes(vote.view, vote.position, earlier, vote.request))
    return false
  }

  @rounds.put((vote.view, vote.position), round)
  @check_next_report(member, vote.view, [vote])
  true
}

// Holds a member to a vote that it says it has cast, without counting that vote.
fn Replica.witness(edit self, member: Member, vote: Vote) {
  claim @builds_on(old self)

  var round = @round(vote.view, vote.position)
  if round.stories.get(member)?.request == vote.request { return }

  if round.witness(member, vote.request) is some(earlier) {
    @evidence.add(member, :votes(vote.view, vote.position, earlier, vote.request))
  } else {
    @rounds.put((vote.view, vote.position), round)
  }
}

// Takes a position as far as its votes in the current view allow.
fn Replica.advance(edit self, position: Position, proposal: Request?) -> Stage {
  claim @builds_on(old self)

  var round = @round(@view, position)
  if proposal is some(request) and round.back(request) {
    @broadcast(:vote(Vote { phase: :prepare, view: @view, position, request }))
  }

  backed = round.backed() else return :unproposed
  if round.try_prepare() {
    @broadcast(:vote(Vote { phase: :commit, view: @view, position, request: backed }))
  }

  if round.try_commit() and not @log.has(position) {
    @log.insert(position, Decision { view: @view, request: backed })
  }

  stage = round.stage()
  @rounds.put((@view, position), round)
  stage
}
