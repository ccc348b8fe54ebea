// Rule 5, for the honest: a member who only ever says what it has done is never listed.
//
// A new replica trusts every member, and each change keeps that trust unless the member itself says
// something that isn't so. `protocol.deliver` makes that claim for a whole message.
part of replica

// The member isn't listed, and all that's on record for it is true of this conduct.
pub spec fn Replica.trusts(self, member: Member, honest: Conduct) -> Bool {
  true_votes = every vote: Vote {
    if @has_said(member, vote) { honest.has_cast(vote) }
  }

  true_reports = every view: View {
    if @reports.row((member, view)) is some(report) { honest.is_told_by(view, report) }
  }

  true_plans = every view: View {
    if @leads(member, view) and @plans.row(view) is some(saved) {
      honest.plans.get(view) == saved.requests
    }
  }

  not @evidence.lists(member) and true_votes and true_reports and true_plans
}

pub proof fn new_replica_trusts_all(member: Member, honest: Conduct) {
  claim Replica {}.trusts(member, honest)
}

// Hearing these votes costs the member no trust, if it has really cast them.
spec fn Replica.is_fair_to(self, earlier: Replica, member: Member, votes: [Vote]) -> Bool {
  every honest: Conduct {
    if earlier.trusts(member, honest) and honest.has_cast_all(votes) { @trusts(member, honest) }
  }
}

pub proof fn same_record_keeps_trust(now: Replica, earlier: Replica, member: Member) {
  require now.has_same_record(earlier, member)
  claim now.is_fair_to(earlier, member, [])
}
