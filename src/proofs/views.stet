// Rule 4: what the replica reports, and what it takes for a view to change or begin.
part of replica

// The report shows each of the member's votes from before its view, and makes none up.
spec fn Replica.is_true_report(self, member: Member, view: View, report: Report) -> Bool {
  shows_all = every vote: Vote {
    if vote.view < view and @has_said(member, vote) { report.shows(vote) }
  }

  shows_all and every vote: Vote {
    if report.names(vote) { vote.view < view and @has_said(member, vote) }
  }
}

// **The replica's own reports are true.** It makes one as it moves to a view, and at no other time.
spec fn Replica.reports_truly(self, earlier: Replica) -> Bool {
  every view: View {
    key = (group.own_member, view)
    if view == @view and view != earlier.view {
      @reports.row(key) is some(report) and earlier.is_true_report(group.own_member, view, report)
    } else {
      identical(@reports.row(key), earlier.reports.row(key))
    }
  }
}

// A member has one request in a round, so a report that covers its vote to commit can't have
// another in that vote's place.
proof fn covering_report_is_true(replica: Replica, member: Member, view: View, report: Report) {
  require every vote: Vote {
    if vote.view < view and replica.has_said(member, vote) { report.covers(vote) }
  }

  require every vote: Vote {
    if report.names(vote) { vote.view < view and replica.has_said(member, vote) }
  }

  claim replica.is_true_report(member, view, report)

  prove every vote: Vote {
    if vote.view < view and replica.has_said(member, vote) { report.shows(vote) }
  } by {
    if report.pasts.get(vote.position)?.prepared is some(prepared) {
      prove report.names(Vote {
        phase: :commit,
        view: prepared.view,
        position: vote.position,
        request: prepared.request,
      })
    }
  }
}

// ## Changing the view

spec fn Replica.has_asked_for(self, member: Member, view: View) -> Bool {
  any later: View { later >= view and @reports.row((member, later)) is not none }
}

// **No coups.** The view changes only once a third of the group, not counting the replica, have
// each asked for that view or a later one. The liars are fewer than a third.
spec fn Replica.moves_when_asked(self, earlier: Replica) -> Bool {
  @view == earlier.view or @is_wanted(@view)
}

spec fn Replica.is_wanted(self, view: View) -> Bool {
  @group_size is some(members)
    and 3 * range_list(1, members).count(member => @has_asked_for(member, view)) >= members
}

// No later view has that many callers asking for it.
spec fn Replica.has_followed(self) -> Bool {
  every later: View { later <= @view or not @is_wanted(later) }
}

// If any callers have reached a view, then all of those have reached the view that one is at.
proof fn some_caller_is_at(views: [View], least: View) {
  spec reached = views.count(view => view >= least)
  claim reached == 0 or any nearest in views {
    nearest >= least and views.count(view => view >= nearest) == reached
  }

  if views.filter(view => view >= least).min() is some(nearest) {
    prove every view in views { (view >= nearest) == (view >= least) }
  }
}

// ## Beginning a view

// Each member's report for just this view, if it has sent one.
spec fn Replica.reports_in(self, members: GroupSize, view: View) -> [Report] {
  range_list(0, members).filter_map(member => @reports.row((member, view)))
}

// **A view begins only with a plan that its reports support.**
spec fn Replica.begins_with_support(self, earlier: Replica) -> Bool {
  if @has_begun_since(earlier) {
    @group_size is some(members)
      and @plans.row(@view) is some(begun)
      and plan.has_support(members, begun.requests, @reports_in(members, @view))
  }
}

// **So no view begins with a plan that drops what may have committed elsewhere.**
pub proof fn begun_view_keeps_committed(
  before: Replica,
  after: Replica,
  members: GroupSize,
  position: Position,
  committed: Prepared,
) {
  spec reports = after.reports_in(members, after.view)

  require after.has_begun_since(before), after.begins_with_support(before)
  require after.group_size == members, plan.follow_commit(members, reports, position, committed)

  claim after.plans.row(after.view) is some(begun)
    and begun.requests.get(position - 1) == committed.request

  if after.plans.row(after.view) is some(begun) {
    plan.supported_plan_keeps_committed(members, begun.requests, reports, position, committed)
  }
}
