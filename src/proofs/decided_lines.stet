// What a line of DECIDED votes costs, changes and gets. Where a term takes `end`, it's about the
// line's requests for the positions before that one.
part of replica

// How many of these positions the member has no DECIDED for.
spec fn Replica.decided_cost(self, member: Member, first: Int, end: Int) -> Int {
  claim 0 <= result <= max(end - first, 0)
  decreases end - first

  if first >= end { return 0 }
  is_new = Position.of(first) is some(position) and @decided_by(member, position) is none
  @decided_cost(member, first + 1, end) + if is_new { 1 } else { 0 }
}

// It has only taken this member's DECIDED votes, and caught up with what they gave.
spec fn Replica.only_decides(self, earlier: Replica, member: Member) -> Bool {
  keeps_first_words = every position: Position {
    earlier.decided_by(member, position) is none
      or @decided_by(member, position) == earlier.decided_by(member, position)
  }

  identical(self, Replica {
    ..earlier,
    spent: @spent,
    tallies: @tallies,
    log: @log,
    dissent: @dissent,
    evidence: @evidence,
    outbox: @outbox,
  })
    and keeps_first_words
    and @keeps_other_decided(earlier, member)
    and @evidence.adds_only_for(earlier.evidence, member)
    and @keeps_up(earlier)
    and @votes_in_view(earlier)
}

spec fn Replica.is_same_at(self, earlier: Replica, member: Member, position: Position) -> Bool {
  @decided_by(member, position) == earlier.decided_by(member, position)
    and @own_decided(position) == earlier.own_decided(position)
    and @logged_at(position) == earlier.logged_at(position)
}

// Each request is the member's word at its own position, unless it had one there. No other position
// has changed.
spec fn Replica.has_heard(
  self,
  earlier: Replica,
  member: Member,
  first: Position,
  requests: [Request],
  end: Int,
) -> Bool {
  every position: Position {
    if position < end and requests.get(position - first) is some(request) {
      @decided_by(member, position) == (earlier.decided_by(member, position) else request)
    } else {
      @is_same_at(earlier, member, position)
    }
  }
}

// The answer is the first of these that's true of any request: it isn't the member's first word,
// the replica has settled on another, or it isn't in the log. So `:logged` means that all are.
spec fn Replica.is_answer_to(
  self,
  member: Member,
  first: Position,
  requests: [Request],
  end: Int,
  answer: Answer,
) -> Bool {
  are_first_words = every position: Position {
    if position < end and requests.get(position - first) is some(request) {
      @decided_by(member, position) == request
    }
  }

  are_open = every position: Position {
    if position < end and requests.get(position - first) is some(request) {
      @is_open_to(position, request)
    }
  }

  are_logged = every position: Position {
    if position < end and requests.get(position - first) is some(request) {
      @logged_at(position) == request
    }
  }

  match answer {
    :contradiction => not are_first_words
    :settled_on_another => are_first_words and not are_open
    :no_quorum => are_first_words and are_open and not are_logged
    :logged => are_first_words and are_logged
    else => false
  }
}

// The member is listed if any of the requests differs from its earlier word. If none does, the list
// is as it was.
spec fn Replica.catches_lies_in_decided(
  self,
  earlier: Replica,
  member: Member,
  first: Position,
  requests: [Request],
  end: Int,
) -> Bool {
  are_consistent = every position: Position {
    if position < end and requests.get(position - first) is some(request) {
      earlier.decided_by(member, position) is none
        or earlier.decided_by(member, position) == request
    }
  }

  if are_consistent { identical(@evidence, earlier.evidence) } else { @evidence.lists(member) }
}
