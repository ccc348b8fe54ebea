// Rule 8: what the replica settles on, what that binds it to, and that it doesn't fall behind.
part of replica

spec fn Replica.logged_at(self, position: Position) -> Request? { @log.row(position)?.request }
spec fn Replica.own_decided(self, position: Position) -> Request? { @tallies.row(position)?.own }

spec fn Replica.decided_by(self, member: Member, position: Position) -> Request? {
  (try @tallies.row(position)).callers.get(member)
}

spec fn Replica.settled_at(self, position: Position) -> Request? {
  @logged_at(position) else @own_decided(position)
}

spec fn Replica.is_open_to(self, position: Position, request: Request) -> Bool {
  @settled_at(position) is none or @settled_at(position) == request
}

spec fn Replica.agrees_with_log(self, position: Position) -> Bool {
  @own_decided(position) is none or @own_decided(position) == @settled_at(position)
}

// The replica's own DECIDED has a third of the group behind it, or one caller if it's in the log.
spec fn Replica.has_callers_behind_it(self, position: Position) -> Bool {
  if @tallies.row(position) is some(tally) and tally.own is some(own) {
    callers = tally.votes_for(own)
    3 * callers >= tally.members or (callers > 0 and @logged_at(position) == own)
  }
}

// ## What each change keeps true

// No tally loses the replica's vote or the support for it, and a new one is for the whole group.
spec fn Replica.keeps_tallies(self, earlier: Replica) -> Bool {
  every position: Position {
    if earlier.tallies.row(position) is some(was) {
      @tallies.row(position) is some(now)
        and now.members == was.members
        and if was.own is some(own) { now.own == own and now.votes_for(own) >= was.votes_for(own) }
    } else {
      @tallies.row(position) is none or @tallies.row(position)?.members == @group_size
    }
  }
}

spec fn Replica.settles_safely(self, earlier: Replica) -> Bool {
  every position: Position {
    if @own_decided(position) == earlier.own_decided(position) {
      @logged_at(position) == earlier.logged_at(position) or @agrees_with_log(position)
    } else {
      @agrees_with_log(position) and @has_callers_behind_it(position)
    }
  }
}

proof fn new_words_have_grounds(before: Replica, after: Replica) {
  claim every position: Position {
    if after.settles_safely(before)
        and after.own_decided(position) != before.own_decided(position) {
      after.has_grounds_at(position)
    }
  }
}

// **Once it has settled,** the replica never backs, votes to commit or commits another request.
spec fn Replica.keeps_to_settled(self, earlier: Replica) -> Bool {
  casts_no_rival = every key: (View, Position) {
    if @backed_at(key.0, key.1) is some(request) and not earlier.is_open_to(key.1, request) {
      @story_at(group.own_member, key) == earlier.story_at(group.own_member, key)
        and @rounds.row(key)?.is_committed == earlier.rounds.row(key)?.is_committed
    }
  }

  casts_no_rival and every number: Int {
    if @outbox.row(number) is some(:vote(vote)) and earlier.outbox.row(number) is none {
      earlier.is_open_to(vote.position, vote.request)
    }
  }
}

// No caller but this one has gained or lost a DECIDED.
spec fn Replica.keeps_other_decided(self, earlier: Replica, member: Member) -> Bool {
  every other: Member {
    every position: Position {
      other == member or @decided_by(other, position) == earlier.decided_by(other, position)
    }
  }
}

// ## Progress

// The replica has said DECIDED and committed, as far as the votes for this request call for.
spec fn Replica.has_acted_on(self, position: Position, request: Request) -> Bool {
  tally = @tallies.row(position) else return true
  callers = tally.votes_for(request)
  is_due = 3 * callers >= tally.members or (callers > 0 and @logged_at(position) == request)
  if @is_open_to(position, request) and is_due {
    tally.own is not none
      and (tally.own != request
        or 3 * (1 + callers) <= 2 * tally.members
        or @logged_at(position) == request)
  }
}

spec fn Replica.is_caught_up(self) -> Bool {
  every position: Position {
    every request: Request { @has_acted_on(position, request) }
  }
}

// The member's DECIDED at a position, if the log has another request there.
spec fn Replica.dissent_at(self, member: Member, position: Position) -> Request? {
  said = try @decided_by(member, position)
  logged = try @logged_at(position)
  if said == logged { none } else { said }
}

// The member has a row just if it dissents anywhere, and that row is for the lowest such position.
spec fn Replica.tracks_dissent_of(self, member: Member) -> Bool {
  is_true = if @dissent.row(member) is some(row) {
    @dissent_at(member, row.position) == row.request
  }

  is_true and every position: Position {
    if @dissent_at(member, position) is not none {
      @dissent.row(member) is some(row) and row.position <= position
    }
  }
}

// The member's row takes account of this position too.
spec fn Replica.notes_dissent(self, earlier: Replica, member: Member, position: Position) -> Bool {
  was = earlier.dissent.row(member)
  if earlier.dissent_at(member, position) is some(request)
      and not (was is some(row) and row.position <= position) {
    @dissent.row(member) == Dissent { position, request }
  } else {
    @dissent.row(member) == was
  }
}

// **Nothing is put off.** Each change acts on all the DECIDED votes, and notes all the dissent.
spec fn Replica.keeps_up(self, earlier: Replica) -> Bool {
  (@is_caught_up() or not earlier.is_caught_up()) and every member: Member {
    if earlier.tracks_dissent_of(member) { @tracks_dissent_of(member) }
  }
}

pub proof fn new_replica_is_up_to_date(member: Member) {
  claim Replica {}.is_caught_up() and Replica {}.tracks_dissent_of(member)
}
