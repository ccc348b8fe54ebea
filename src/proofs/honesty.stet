// Rule 5, for the honest: a member who only ever says what it has done is never listed.
//
// A new replica trusts every member, and each change keeps that trust unless the member itself says
// something that isn't so. `protocol.deliver` makes that claim for a whole message.
part of replica

// The member isn't listed, and all that's on record for it is true of this conduct.
pub spec fn Replica.trusts(self, member: Member, honest: Conduct) -> Bool {
  true_votes = every vote: Vote {
    if @has_said(member, vote) { honest.has_cast(vote) }
  }

  true_reports = every view: View {
    if @reports.row((member, view)) is some(report) { honest.is_told_by(view, report) }
  }

  true_plans = every view: View {
    if @leads(member, view) and @plans.row(view) is some(saved) {
      honest.plans.get(view) == saved.requests
    }
  }

  true_decided = every position: Position {
    if @decided_by(member, position) is some(request) { honest.decided.get(position) == request }
  }

  not @evidence.lists(member) and true_votes and true_reports and true_plans and true_decided
}

// That's so whatever settings the first start has saved.
pub proof fn new_replica_trusts_all(
  members: GroupSize,
  quota: Size,
  member: Member,
  honest: Conduct,
) {
  claim Replica { group_size: members, quota, is_upgraded: true }.trusts(member, honest)
}

// Hearing these votes costs the member no trust, if it has really cast them.
spec fn Replica.is_fair_to(self, earlier: Replica, member: Member, votes: [Vote]) -> Bool {
  every honest: Conduct {
    if earlier.trusts(member, honest) and honest.has_cast_all(votes) { @trusts(member, honest) }
  }
}

// An honest report tells all, and is the same as any that the member has sent for that view.
proof fn honest_report_is_expected(
  replica: Replica,
  member: Member,
  view: View,
  votes: [Vote],
  report: Report,
) {
  require report.is_made_of(votes)
  claim every honest: Conduct {
    if replica.trusts(member, honest) and honest.may_report(view, votes) {
      honest.is_told_by(view, report)
        and if replica.reports.row((member, view)) is some(earlier) { earlier == report }
    }
  } by {
    conduct.honest_report_tells_all(honest, view, votes, report)
    if replica.reports.row((member, view)) is some(earlier) {
      conduct.honest_reports_agree(honest, view, earlier, report)
    }
  }
}
