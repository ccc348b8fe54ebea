// Rule 5, for the liars: a member whose kept votes and reports can't all be true is listed, and so
// is one who contradicts them in a message that's refused.
//
// The code compares a vote or a report only with its neighbors. These lemmas show that that's as
// good as comparing it with all of them, as long as the member hasn't been caught already.
part of replica

// Each of the member's reports shows all of its earlier votes, and has only votes that bind it.
spec fn Replica.is_consistent(self, member: Member) -> Bool {
  every view: View {
    if @reports.row((member, view)) is some(report) { @is_true_report(member, view, report) }
  }
}

spec fn Replica.hides_no_lie(self, member: Member) -> Bool {
  @evidence.lists(member) or @is_consistent(member)
}

pub proof fn new_replica_hides_no_lie(member: Member) { claim Replica {}.hides_no_lie(member) }

// **Liars are listed,** in whatever order their messages come.
spec fn Replica.catches_liars(self, earlier: Replica) -> Bool {
  every member: Member {
    if member != group.own_member and earlier.hides_no_lie(member) { @hides_no_lie(member) }
  }
}

// The member is held to these votes from now on, unless it's listed.
spec fn Replica.binds(self, member: Member, votes: [Vote]) -> Bool {
  @evidence.lists(member) or every vote in votes { @has_said(member, vote) }
}

spec fn Replica.has_proposed(self, leader: Member, view: View, requests: [Request]) -> Bool {
  every index, request in requests {
    Position.of(index + 1) is some(position)
      and @has_said(leader, Vote { phase: :propose, view, position, request })
  }
}

// ## Lies, whether or not they're kept

// The member has named another request in the vote's round, or has a report that hides the vote.
spec fn Replica.is_belied_by(self, member: Member, vote: Vote) -> Bool {
  story = @story_at(member, (vote.view, vote.position))
  (story is some(told) and told.request != vote.request) or any later: View {
    later > vote.view and @reports.row((member, later)) is some(report) and not report.shows(vote)
  }
}

// **A member who contradicts what's kept is listed,** whatever becomes of the new votes.
spec fn Replica.catches_lies_in(self, earlier: Replica, member: Member, votes: [Vote]) -> Bool {
  if earlier.hides_no_lie(member) and not @evidence.lists(member) {
    every vote in votes { not earlier.is_belied_by(member, vote) }
  }
}

// The same, for the votes to prepare that a plan stands for.
spec fn Replica.catches_lies_in_plan(
  self,
  earlier: Replica,
  member: Member,
  view: View,
  requests: [Request],
) -> Bool {
  if earlier.hides_no_lie(member) and not @evidence.lists(member) {
    every index, request in requests {
      Position.of(index + 1) is some(position)
        and not earlier.is_belied_by(member, Vote { phase: :prepare, view, position, request })
    }
  }
}

// The same, for the kept votes that a report hides.
spec fn Replica.catches_denials_in(
  self,
  earlier: Replica,
  member: Member,
  view: View,
  report: Report,
) -> Bool {
  if earlier.hides_no_lie(member) and not @evidence.lists(member) {
    every vote: Vote {
      if vote.view < view and earlier.has_said(member, vote) { report.shows(vote) }
    }
  }
}

// ## What the code checks

// Each of the member's reports for a view after `view` shows the vote, or follows one that does.
spec fn Replica.is_shown_after(self, member: Member, view: View, vote: Vote) -> Bool {
  every later: View {
    if later > view and @reports.row((member, later)) is not none {
      any next: View {
        view < next <= later and @reports.row((member, next)) is some(report) and report.shows(vote)
      }
    }
  }
}

spec fn Replica.checks_new_votes(self, earlier: Replica, member: Member) -> Bool {
  @evidence.lists(member) or every vote: Vote {
    if @has_said(member, vote) and not earlier.has_said(member, vote) {
      @is_shown_after(member, vote.view, vote)
    }
  }
}

// The report shows the vote, or else carries a report that the member made since that vote.
spec fn Replica.accounts_for(self, member: Member, view: View, report: Report, vote: Vote) -> Bool {
  report.shows(vote) or any previous: View {
    vote.view < previous < view
      and @reports.row((member, previous)) is some(carried)
      and report.carries(carried)
  }
}

spec fn Replica.fits_neighbors(self, member: Member, view: View, report: Report) -> Bool {
  fits_earlier = every vote: Vote {
    if vote.view < view and @has_said(member, vote) { @accounts_for(member, view, report, vote) }
  }

  fits_earlier and every vote: Vote {
    if report.names(vote) { @is_shown_after(member, view, vote) }
  }
}

// ## Why that's enough

// What one of a consistent member's reports shows, all of its later ones do.
proof fn stays_shown(replica: Replica, member: Member, first: View, later: View, vote: Vote) {
  require replica.is_consistent(member), first <= later
  claim if replica.reports.row((member, first)) is some(shown)
      and shown.shows(vote)
      and replica.reports.row((member, later)) is some(report) {
    report.shows(vote)
  }

  if replica.reports.row((member, first)) is some(shown)
      and replica.reports.row((member, later)) is some(report)
      and first < later {
    carried_vote_is_shown(report, shown, vote)
  }
}

proof fn shown_votes_stay_shown(replica: Replica, member: Member) {
  require replica.is_consistent(member)
  claim every vote: Vote {
    every first: View {
      every later: View {
        if first <= later
            and replica.reports.row((member, first)) is some(shown)
            and shown.shows(vote)
            and replica.reports.row((member, later)) is some(report) {
          report.shows(vote)
        }
      }
    }
  } by {
    stays_shown(replica, member, first, later, vote)
  }
}

// So it's enough to compare a vote with the first report after it.
proof fn next_report_speaks_for_all(replica: Replica, member: Member, vote: Vote) {
  claim if replica.is_consistent(member) and replica.is_shown_after(member, vote.view, vote) {
    every later: View {
      if later > vote.view and replica.reports.row((member, later)) is some(report) {
        report.shows(vote)
      }
    }
  }

  if replica.is_consistent(member) { shown_votes_stay_shown(replica, member) }
}

// Nothing is forgotten, so a vote that contradicts the record always will.
proof fn lies_stay_lies(now: Replica, earlier: Replica, member: Member, vote: Vote) {
  require now.keeps_votes(earlier, member), now.keeps_reports(earlier)
  claim if earlier.is_belied_by(member, vote) { now.is_belied_by(member, vote) }

  if earlier.story_at(member, (vote.view, vote.position)) is some(story) {
    prove now.has_said(member, Vote { ..vote, phase: :prepare, request: story.request })
  }
}

// A vote that's on record for a consistent member can't contradict what was on record before it.
proof fn kept_votes_fit(now: Replica, earlier: Replica, member: Member) {
  require now.keeps_votes(earlier, member), now.keeps_reports(earlier)
  claim every vote: Vote {
    if now.is_consistent(member) and now.has_said(member, vote) {
      not earlier.is_belied_by(member, vote)
    }
  } by {
    lies_stay_lies(now, earlier, member, vote)
  }
}

proof fn new_votes_hide_no_lie(now: Replica, earlier: Replica, member: Member) {
  require identical(now.reports, earlier.reports), now.keeps_votes(earlier, member)
  require now.evidence.adds_only_for(earlier.evidence, member),
    now.checks_new_votes(earlier, member)
  claim if earlier.hides_no_lie(member) { now.hides_no_lie(member) }

  if earlier.is_consistent(member) { shown_votes_stay_shown(earlier, member) }
}

proof fn new_report_hides_no_lie(
  now: Replica,
  earlier: Replica,
  member: Member,
  view: View,
  report: Report,
  votes: [Vote],
) {
  require earlier.reports.row((member, view)) is none,
    identical(now.reports.row((member, view)), some(report))
  require now.reports.differs_only_at(earlier.reports, (member, view))
  require now.keeps_votes(earlier, member), now.checks_new_votes(earlier, member)
  require now.evidence.adds_only_for(earlier.evidence, member)
  require now.evidence.lists(member) or now.fits_neighbors(member, view, report)
  require report.is_made_of(votes),
    now.binds(member, votes),
    every vote in votes { vote.view < view }
  claim if earlier.hides_no_lie(member) { now.hides_no_lie(member) }

  if now.evidence.lists(member) or not earlier.is_consistent(member) { return }

  // The new report shows the votes that were on record.
  prove every vote: Vote {
    if vote.view < view and earlier.has_said(member, vote) { report.shows(vote) }
  } by {
    prove every previous: View {
      if vote.view < previous < view
          and now.reports.row((member, previous)) is some(carried)
          and report.carries(carried) {
        report.shows(vote)
      }
    } by {
      if now.reports.row((member, previous)) is some(carried) {
        carried_vote_is_shown(report, carried, vote)
      }
    }
  }

  // The later reports show its votes.
  prove every vote: Vote {
    every later: View {
      if report.names(vote) and later > view and now.reports.row((member, later)) is some(next) {
        next.shows(vote)
      }
    }
  } by {
    prove every first: View {
      if view < first <= later
          and earlier.reports.row((member, first)) is some(shown)
          and shown.shows(vote)
          and earlier.reports.row((member, later)) is some(next) {
        next.shows(vote)
      }
    } by {
      stays_shown(earlier, member, first, later, vote)
    }
  }

  // So each report still carries all those before it.
  prove every vote: Vote {
    every first: View {
      every later: View {
        if first < later
            and now.reports.row((member, first)) is some(shown)
            and shown.shows(vote)
            and now.reports.row((member, later)) is some(next) {
          next.shows(vote)
        }
      }
    }
  } by {
    if now.reports.row((member, first)) is some(shown)
        and now.reports.row((member, later)) is some(next) {
      // The prover can do without this lemma, but it gives the reason.
      carried_vote_is_shown(next, shown, vote)
    }
  }
}
