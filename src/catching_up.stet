// Catches up with what the group has decided, whatever the leader has told the replica.
part of replica

// A member's first DECIDED for a position counts at once, whatever the view.
pub fn Replica.hear_decided(
  edit self,
  member: Member,
  position: Position,
  request: Request,
) -> Answer {
  proved require member != group.own_member

  var tally = @tally(position)
  if tally.callers.get(member) is some(first) {
    if first != request {
      @evidence.add(member, :decides(position, first, request))
      return :contradiction
    }
  } else {
    if not @spend(member, 1) { return :over_quota }
    tally.count_vote(member, request)
    @tallies.put(position, tally)
  }

  if @log.get(position)?.request == request { :logged } else { :no_quorum }
}

fn Replica.tally(self, position: Position) -> Tally {
  @tallies.get(position) else Tally(@members())
}
