// Catches up with what the group has decided, whatever the leader has told the replica.
part of replica

// A member's first DECIDED for a position counts at once, whatever the view.
pub fn Replica.hear_decided(
  edit self,
  member: Member,
  position: Position,
  request: Request,
) -> Answer {
  proved require member != group.own_member

  var tally = @tally(position)
  if tally.callers.get(member) is some(first) {
    if first != request {
      @evidence.add(member, :decides(position, first, request))
      return :contradiction
    }
  } else {
    if not @spend(member, 1) { return :over_quota }
    tally.count_vote(member, request)
    @tallies.put(position, tally)
    @catch_up(position, request)
  }

  if @has_settled_on_another(position, request) { return :decided }
  if @log.get(position)?.request == request { :logged } else { :no_quorum }
}

fn Replica.tally(self, position: Position) -> Tally {
  @tallies.get(position) else Tally(@members())
}

// Acts on a request that has just gained a DECIDED, or entered the log.
fn Replica.catch_up(edit self, position: Position, request: Request) {
  var tally = @tallies.get(position) else return

  // Unless the replica has committed the request itself, it needs the word of an honest member.
  needed = if @log.has(position) { 1 } else { group.max_liars(@members()) + 1 }
  is_free_to_speak = tally.own is none and not @has_settled_on_another(position, request)
  if is_free_to_speak and tally.callers_for(request) >= needed {
    tally.decide(request)
    @tallies.put(position, tally)
    @broadcast(:decided(position, request))
  }

  if tally.has_quorum_for(request) and not @log.has(position) {
    @log.insert(position, Decision { view: none, request })
  }

  @note_dissent(position, tally)
}

fn Replica.note_dissent(edit self, position: Position, tally: Tally) {
  decision = @log.get(position) else return
  for member, request in tally.callers {
    if request == decision.request { continue }
    if @dissent.get(member) is some(earlier) and earlier.position <= position { continue }
    @dissent.put(member, Dissent { position, request })
  }
}

// ## What's settled

// The request that the replica has in its log at a position, or has said DECIDED for.
fn Replica.settled_on(self, position: Position) -> Request? {
  if @log.get(position) is some(decision) { return decision.request }
  try @tallies.read(position, tally => copy tally.own)
}

fn Replica.has_settled_on_another(self, position: Position, request: Request) -> Bool {
  @settled_on(position) is some(settled) and settled != request
}
