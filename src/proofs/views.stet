// Rule 4: what the replica reports, and what it takes for a view to change or begin.
part of replica

// Whether the replica has kept this vote of the member's, sent alone or in a report.
spec fn Replica.has_said(self, member: Member, vote: Vote) -> Bool {
  @story_at(member, (vote.view, vote.position)) is some(story)
    and story.request == vote.request
    and (vote.phase is not :commit or story.has_committed or story.has_reported_commit)
}

// The report shows each of the member's votes from before its view, and makes none up.
spec fn Replica.is_true_report(self, member: Member, view: View, report: Report) -> Bool {
  shows_all = every vote: Vote {
    if vote.view < view and @has_said(member, vote) { report.shows(vote) }
  }

  shows_all and every vote: Vote {
    if report.names(vote) { vote.view < view and @has_said(member, vote) }
  }
}

// **The replica's own reports are true.** It makes one as it moves to a view, and at no other time.
spec fn Replica.reports_truly(self, earlier: Replica) -> Bool {
  every view: View {
    key = (group.own_member, view)
    if view == @view and view != earlier.view {
      @reports.row(key) is some(report) and earlier.is_true_report(group.own_member, view, report)
    } else {
      identical(@reports.row(key), earlier.reports.row(key))
    }
  }
}

// A member has one request in a round, so a report that covers its vote to commit can't have
// another in that vote's place.
proof fn covering_report_is_true(replica: Replica, member: Member, view: View, report: Report) {
  require every vote: Vote {
    if vote.view < view and replica.has_said(member, vote) { report.covers(vote) }
  }

  require every vote: Vote {
    if report.names(vote) { vote.view < view and replica.has_said(member, vote) }
  }

  claim replica.is_true_report(member, view, report)

  prove every vote: Vote {
    if vote.view < view and replica.has_said(member, vote) { report.shows(vote) }
  } by {
    if report.pasts.get(vote.position)?.prepared is some(prepared) {
      prove report.names(Vote {
        phase: :commit,
        view: prepared.view,
        position: vote.position,
        request: prepared.request,
      })
    }
  }
}
