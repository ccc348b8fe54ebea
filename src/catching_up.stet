// Catches up with what the group has decided, whatever the leader has told the replica.
part of replica

// Takes a line's requests in order, one for each position from `first` on. A message that gets
// `:over_quota` may change nothing but the list, so none counts unless the quota covers them all.
pub fn Replica.hear_decided(
  edit self,
  member: Member,
  first: Position,
  requests: [Request],
) -> Answer {
  proved require member != group.own_member, vote.fits_in_log(first, requests)
  claim @keeps_rules(old self) and @heard_only(old self, member)
  claim every honest: Conduct {
    if (old self).trusts(member, honest) and honest.has_decided(first, requests) {
      @trusts(member, honest)
    }
  }

  claim @catches_liars(old self)

  // It's refused just if the quota can't cover it. Otherwise each of its first words is kept.
  spec end = first + requests.size
  spec cost = (old self).decided_cost(member, first, end)
  claim (result is :over_quota) == (cost > 0 and cost > (old self).quota_left(member))
  claim if result is :over_quota {
    @only_refuses(old self, member)
  } else {
    @has_heard(old self, member, first, requests, end)
      and @is_answer_to(member, first, requests, end, result)
      and @quota_left(member) == (old self).quota_left(member) - cost
  }

  // Either way, a contradiction is listed, and nothing else is.
  claim @catches_lies_in_decided(old self, member, first, requests, end)

  // It's never added to the votes in a round.
  claim identical(@rounds, old @rounds)

  if not @can_pay_for_decided(member, first, requests.size) {
    @check_refused_decided(member, first, requests)
    return :over_quota
  }

  var answer: Answer = :logged
  for index, request in requests {
    invariant @builds_on(old self) and @only_decides(old self, member)
    invariant @has_heard(old self, member, first, requests, first + index)
    invariant @is_answer_to(member, first, requests, first + index, answer)
    invariant @catches_lies_in_decided(old self, member, first, requests, first + index)
    invariant @quota_left(member) - (old self).decided_cost(member, first + index, end)
      == (old self).quota_left(member) - cost

    answer = worse_of(answer, @count_decided(member, first + index, request))
  }

  answer
}

// Only a member's first word for a position costs. A line with none is free, even if a restart has
// cut the quota to less than the member has spent.
fn Replica.can_pay_for_decided(self, member: Member, first: Position, count: Size) -> Bool {
  spec price = @decided_cost(member, first, first + count)
  claim result == (price == 0 or price <= @quota_left(member))

  if @can_pay(member, count) { return true }  // This usually saves reading each tally twice.

  var cost: Size = 0
  for position in first..first + count {
    invariant cost + @decided_cost(member, position, first + count) == price

    if @first_word(member, position) is none { cost += 1 }
  }

  cost == 0 or @can_pay(member, cost)
}

fn Replica.first_word(self, member: Member, position: Position) -> Request? {
  claim result == @decided_by(member, position)

  try @tallies.read(position, tally => copy tally.callers.get(member))
}

// A line gets the worst answer that any of its requests does.
table worse_of(one: Answer, other: Answer) -> Answer {
  :contradiction      | _                   => :contradiction
  _                   | :contradiction      => :contradiction
  :settled_on_another | _                   => :settled_on_another
  _                   | :settled_on_another => :settled_on_another
  :logged             | :logged             => :logged
  _                   | _                   => :no_quorum
}

// A member's first DECIDED for a position counts at once, whatever the view.
fn Replica.count_decided(
  edit self,
  member: Member,
  position: Position,
  request: Request,
) -> Answer {
  proved require member != group.own_member
  proved require @decided_by(member, position) is not none or @quota_left(member) >= 1
  claim @builds_on(old self) and @only_decides(old self, member)
  claim every other: Position { other == position or @is_same_at(old self, member, other) }

  // It's kept unless it isn't the member's first word, which stands.
  spec earlier = (old self).decided_by(member, position)
  claim (result is :contradiction) == (earlier is not none and earlier != request)
  claim match result {
    :contradiction => @evidence.lists(member) and @only_lists(old self, member)
    :settled_on_another =>
      @decided_by(member, position) == request and not @is_open_to(position, request)
    :logged => @decided_by(member, position) == request and @logged_at(position) == request
    :no_quorum => @decided_by(member, position) == request
      and @is_open_to(position, request)
      and @logged_at(position) is none
    else => false
  }

  claim result is :contradiction or identical(@evidence, old @evidence)
  claim @quota_left(member) == (old self).quota_left(member) - if earlier is none { 1 } else { 0 }

  var tally = @tally(position)
  if tally.callers.get(member) is some(first) {
    if first != request {
      @evidence.add(member, :decides(position, first, request))
      return :contradiction
    }
  } else {
    @pay(member, 1)
    tally.count_vote(member, request)
    @tallies.put(position, tally)
    @catch_up(position, request)
  }

  if @has_settled_on_another(position, request) { return :settled_on_another }
  if @log.get(position)?.request == request { :logged } else { :no_quorum }
}

fn Replica.tally(self, position: Position) -> Tally {
  @tallies.get(position) else Tally(@members())
}

// Acts on a request that has just gained a DECIDED, or entered the log.
fn Replica.catch_up(edit self, position: Position, request: Request) {
  claim @builds_on(old self)
  claim @has_acted_on(position, request)

  // The followers get what it says.
  claim @own_decided(position) == (old self).own_decided(position)
    or @has_sent_decided(position, request)

  var tally = @tallies.get(position) else return

  // Unless the replica has committed the request itself, it needs the word of an honest member.
  needed = if @log.has(position) { 1 } else { group.max_liars(tally.members) + 1 }
  is_free_to_speak = tally.own is none and not @has_settled_on_another(position, request)
  if is_free_to_speak and tally.callers_for(request) >= needed {
    tally.decide(request)
    @tallies.put(position, tally)
    @broadcast(:decided(position, request))
  }

  if tally.has_quorum_for(request) and not @log.has(position) {
    @log.insert(position, LogEntry { view: none, request })
  }

  @note_dissent(position, tally)
}

fn Replica.note_dissent(edit self, position: Position, tally: Tally) {
  proved require identical(@tallies.row(position), some(tally))
  claim identical(self, Replica { ..old self, dissent: @dissent })
  claim every member: Member { @notes_dissent(old self, member, position) }

  entry = @log.get(position) else return
  for member, request in tally.callers {
    if request == entry.request { continue }
    if @dissent.get(member) is some(earlier) and earlier.position <= position { continue }
    @dissent.put(member, Dissent { position, request })
  }
}

// ## What's settled

// The request that the replica has in its log at a position, or has said DECIDED for.
fn Replica.settled_on(self, position: Position) -> Request? {
  claim result == @settled_at(position)

  if @log.get(position) is some(entry) { return entry.request }
  try @tallies.read(position, tally => copy tally.own)
}

fn Replica.has_settled_on_another(self, position: Position, request: Request) -> Bool {
  @settled_on(position) is some(settled) and settled != request
}
