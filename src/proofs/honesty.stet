// Rule 5, for the honest: a member who only ever says what it has done is never listed.
//
// A new replica trusts every member, and each change keeps that trust unless the member itself says
// something that isn't so. `protocol.deliver` makes that claim for a whole message.
part of replica

// The member isn't listed, and all that's on record for it is true of this conduct.
pub spec fn Replica.trusts(self, member: Member, honest: Conduct) -> Bool {
  true_votes = every vote: Vote {
    if @has_said(member, vote) { honest.has_cast(vote) }
  }

  true_reports = every view: View {
    if @reports.row((member, view)) is some(report) { honest.is_told_by(view, report) }
  }

  true_plans = every view: View {
    if @leads(member, view) and @plans.row(view) is some(saved) {
      honest.plans.get(view) == saved.requests
    }
  }

  not @evidence.lists(member) and true_votes and true_reports and true_plans
}

pub proof fn new_replica_trusts_all(member: Member, honest: Conduct) {
  claim Replica {}.trusts(member, honest)
}
