// What a member tells the others when it gives up on a leader: its latest votes at each position.
import ./group { View }
import ./vote { Position, Request, Vote }

pub data Prepared { view: View, request: Request }

// One member's past at one position. In PBFT's terms, these are its entries in the sets P and Q.
pub data Past {
  prepared: Prepared? = none,          // Its latest vote to commit.
  backed: Map<Request, View> = Map(),  // The latest view in which it voted for each request.
}

pub data Report { pasts: Map<Position, Past> = Map() }

pub fn Report.of(votes: [Vote]) -> Report {
  claim result.is_made_of(votes)

  var report = Report {}
  for vote in votes { report.add(vote) }
  report
}

// Votes may be added in any order. A vote to commit implies the vote to prepare before it.
pub fn Report.add(edit self, vote: Vote) {
  claim @covers(vote)
  claim if (old self).has_no_blanks() { @has_no_blanks() }
  claim every other: Vote {
    if (old self).covers(other) { @covers(other) }
  }

  claim every named: Vote {
    if @names(named) { (old self).names(named) or vote.implies(named) }
  }

  edit past = @pasts.get_or_insert(vote.position, Past {})
  edit latest = past.backed.get_or_insert(vote.request, vote.view)
  latest = max(latest, vote.view)

  is_superseded = past.prepared is some(prepared) and prepared.view >= vote.view
  if vote.phase is :commit and not is_superseded {
    past.prepared = Prepared { view: vote.view, request: vote.request }
  }
}

// Returns the fewest votes that make up this report, by position and then by view.
pub fn Report.votes(self) -> List<Vote> {
  claim every vote in result { @names(vote) }
  claim every vote: Vote {
    if @needs(vote) { result.has(vote) }
  }

  claim every named: Vote {
    if @names(named) {
      any vote in result { vote.implies(named) }
    }
  } by {
    prove @needs(Vote { ..named, phase: :commit }) or @needs(Vote { ..named, phase: :prepare })
  }

  var votes = List<Vote>()
  for position, past in @pasts {
    invariant every vote: Vote {
      if @needs(vote) and not _rest.has(vote.position) { votes.has(vote) }
    }

    if past.prepared is some(Prepared { view, request }) {
      votes.push(Vote { phase: :commit, view, position, request })
    }

    for request, view in past.backed {
      invariant every vote: Vote {
        if @needs(vote)
            and vote.position == position
            and vote.phase is :prepare
            and not _rest.has(vote.request) {
          votes.has(vote)
        }
      }

      if past.prepared != Prepared { view, request } {
        votes.push(Vote { phase: :prepare, view, position, request })
      }
    }
  }

  votes.sorted_by(vote => (vote.position, vote.view))
}

pub fn Report.prepared_at(self, position: Position) -> Prepared? { @pasts.get(position)?.prepared }

// Whether the member has voted for a request in a view or a later one.
pub fn Report.backed_since(self, position: Position, request: Request, view: View) -> Bool {
  @pasts.get(position) is some(past) and past.backed.get(request) is some(latest) and latest >= view
}

// Whether a member who had cast this vote could honestly go on to send this report.
pub fn Report.admits(self, vote: Vote) -> Bool {
  claim result == @shows(vote)

  if not @backed_since(vote.position, vote.request, vote.view) { return false }
  if vote.phase is not :commit { return true }

  prepared = @prepared_at(vote.position) else return false
  prepared.view > vote.view or prepared == Prepared { view: vote.view, request: vote.request }
}

// ## What a report says, for claims

// The report has this very vote as the latest for its request, or as the latest to commit.
pub spec fn Report.names(self, vote: Vote) -> Bool {
  past = @pasts.get(vote.position) else return false
  if vote.phase is :commit {
    past.prepared is some(prepared)
      and prepared.view == vote.view
      and prepared.request == vote.request
  } else {
    past.backed.get(vote.request) == vote.view
  }
}

// It names the vote, and no other vote that it names implies this one.
pub spec fn Report.needs(self, vote: Vote) -> Bool {
  @names(vote)
    and (vote.phase is :commit
      or (vote.phase is :prepare and not @names(Vote { ..vote, phase: :commit })))
}

// It has a vote for the request from that view or later, and likewise a vote to commit if it's one.
pub spec fn Report.covers(self, vote: Vote) -> Bool {
  past = @pasts.get(vote.position) else return false
  past.backed.get(vote.request) is some(latest)
    and latest >= vote.view
    and (vote.phase is not :commit
      or (past.prepared is some(prepared) and prepared.view >= vote.view))
}

// It has the vote, or one from a later view that replaces it.
pub spec fn Report.shows(self, vote: Vote) -> Bool {
  @covers(vote)
    and (vote.phase is not :commit
      or @names(vote)
      or (@pasts.get(vote.position)?.prepared is some(prepared) and prepared.view > vote.view))
}

// It leaves none of the votes out, and makes none up.
pub spec fn Report.is_made_of(self, votes: [Vote]) -> Bool {
  covers_all = every vote in votes { @covers(vote) }
  covers_all and @has_no_blanks() and every named: Vote {
    if @names(named) {
      any vote in votes { vote.implies(named) }
    }
  }
}

pub spec fn Report.has_no_blanks(self) -> Bool {
  every position: Position {
    if @pasts.get(position) is some(past) { not past.backed.is_empty() }
  }
}

// It shows every vote in the other report.
pub spec fn Report.carries(self, other: Report) -> Bool {
  every vote: Vote {
    if other.names(vote) { @shows(vote) }
  }
}

pub proof fn carried_vote_is_shown(later: Report, earlier: Report, vote: Vote) {
  require later.carries(earlier)
  claim if earlier.shows(vote) { later.shows(vote) }

  if earlier.pasts.get(vote.position) is some(was) {
    if was.backed.get(vote.request) is some(view) {
      prove later.shows(Vote { ..vote, phase: :prepare, view })
    }

    if was.prepared is some(Prepared { view, request }) {
      prove later.shows(Vote { phase: :commit, view, position: vote.position, request })
    }
  }
}

pub proof fn mutual_reports_are_equal(first: Report, second: Report) {
  require first.has_no_blanks(), second.has_no_blanks()
  require first.carries(second), second.carries(first)
  claim first == second

  prove every position: Position { first.pasts.get(position) == second.pasts.get(position) } by {
    // Each has votes at least as late as the other's, so they have the same ones.
    carried_past(first, second, position)

    // The prover can do without this half, but it gives the reason.
    carried_past(second, first, position)
  }
}

proof fn carried_past(later: Report, earlier: Report, position: Position) {
  require later.carries(earlier), earlier.has_no_blanks()
  claim if earlier.pasts.get(position) is some(was) {
    later.pasts.get(position) is some(now)
      and (was.prepared is none
        or now.prepared == was.prepared
        or (was.prepared is some(a) and now.prepared is some(b) and b.view > a.view))
      and every request: Request {
        if was.backed.get(request) is some(view) {
          now.backed.get(request) is some(latest) and latest >= view
        }
      }
  }

  if earlier.pasts.get(position) is some(was) {
    prove every request: Request {
      if was.backed.get(request) is some(view) {
        later.shows(Vote { phase: :prepare, view, position, request })
      }
    }

    if was.prepared is some(Prepared { view, request }) {
      prove later.shows(Vote { phase: :commit, view, position, request })
    }
  }
}
