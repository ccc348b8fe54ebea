// Catches a member whose report denies a vote that it cast, whichever of the two arrives first.
//
// A vote, whether it was sent alone or in a report, is compared with just the member's first report
// for a view after the vote's, and that report with the one after it. If a later report denies the
// vote, then one of those comparisons fails too.
part of replica

// Binds a member to a stored report, and to the votes that it was made of. Storing it first keeps
// those votes from being compared with a later report in its place.
fn Replica.hold_to_report(edit self, member: Member, view: View, report: Report, votes: [Vote]) {
  proved require member != group.own_member, identical(@reports.row((member, view)), some(report))
  claim @builds_on(old self)
  claim @only_notes(old self, member)
  claim @is_fair_to(old self, member, votes)
  claim @binds(member, votes) and @checks_new_votes(old self, member)
  claim @evidence.lists(member) or @fits_neighbors(member, view, report)

  @witness_all(member, votes)
  @check_report(member, view, report)
}

fn Replica.witness_all(edit self, member: Member, votes: [Vote]) {
  proved require member != group.own_member
  claim @builds_on(old self)
  claim @only_notes(old self, member)
  claim @is_fair_to(old self, member, votes)
  claim @binds(member, votes) and @checks_new_votes(old self, member)

  for vote in votes { @witness(member, vote) }
}

// The same report in other words may name more of the votes that its latest ones replaced. Each
// that the quota can't cover is refused, as if it had been sent alone.
fn Replica.hold_to_rewording(edit self, member: Member, votes: [Vote]) {
  proved require member != group.own_member
  claim @builds_on(old self)
  claim @only_notes(old self, member)
  claim @is_fair_to(old self, member, votes)
  claim @checks_new_votes(old self, member)
  claim if (old self).quota_left(member) >= votes.size { @binds(member, votes) }
  claim @catches_lies_in(old self, member, votes)

  for done, vote in votes {
    invariant @quota_left(member) >= (old self).quota_left(member) - done
    invariant if (old self).quota_left(member) >= votes.size { @binds(member, votes[..done]) }

    // A lie among the votes so far is caught, whether that vote was kept or left out.
    invariant @catches_lies_in(old self, member, votes[..done])

    if @spend_on_vote(member, vote) {
      @witness(member, vote)
      proof new_votes_hide_no_lie(self, old self, member)
      proof kept_votes_fit(self, old self, member)
    } else {
      proof new_votes_hide_no_lie(self, old self, member)
      proof lies_stay_lies(self, old self, member, vote)
      @check_left_out_vote(member, vote)
    }
  }
}

// Checks a report against the member's reports on either side, and the votes since the earlier.
fn Replica.check_report(edit self, member: Member, view: View, report: Report) {
  proved require identical(@reports.row((member, view)), some(report))
  claim @only_lists(old self, member)
  claim @is_fair_to(old self, member, [])
  claim @evidence.lists(member) or @fits_neighbors(member, view, report)

  earlier_reports = @reports.all().under(member).before((member, view)).reversed().limit(1).keys()
  previous: View = if earlier_reports.first() is some(key) { key.1 } else { 0 }
  var earlier_votes = @reports.get((member, previous))?.votes() else []
  earlier_votes.append(@votes_between(member, previous, view))
  prove every honest: Conduct {
    if @trusts(member, honest) {
      every vote in earlier_votes {
        vote.view < view and honest.has_cast(vote) and report.shows(vote)
      }
    }
  }

  if first_denied(report, earlier_votes) is some(vote) {
    @evidence.add(member, :denies(view, vote))
  } else {
    // The votes since the previous report were compared directly, and it stands for the rest.
    prove every vote: Vote {
      if previous <= vote.view < view and @has_said(member, vote) { report.shows(vote) }
    }

    // No report is for view 0.
    prove previous == 0
      or (previous < view
        and @reports.row((member, previous)) is some(carried)
        and report.carries(carried))
  }

  @check_next_report(member, view, report.votes())
}

// Checks votes against the member's first report for a view after `view`.
fn Replica.check_next_report(edit self, member: Member, view: View, votes: [Vote]) {
  claim @only_lists(old self, member)
  claim (old self).evidence.lists(member) or @only_refuses(old self, member)
  claim if votes.all(vote => vote.view <= view) { @is_fair_to(old self, member, votes) }
  claim @evidence.lists(member) or every vote in votes { @is_shown_after(member, view, vote) }

  later = @reports.all().under(member).after((member, view)).limit(1).keys()
  key = later.first() else return
  if @reports.read(key, report => first_denied(report, votes)) is some(some(vote)) {
    @evidence.add(member, :denies(key.1, vote))
  }
}

fn first_denied(report: Report, votes: [Vote]) -> Vote? {
  votes.first_where(vote => not report.admits(vote))
}
