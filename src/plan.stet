// Checks the history that a new leader proposes, by the rule in Castro and Liskov's "Practical
// Byzantine Fault Tolerance and Proactive Recovery" (2002). Reports aren't signed, so the leader
// can't pass them on, and the replica goes by those that members have sent to it.
import ./group { GroupSize, View }
import ./report { Prepared, Report }
import ./vote { max_position, Position, Request }

// The request that fills a gap in a plan.
pub const no_op: Request = "-"

pub type Verdict =
  | accepted
  | drops(Position)  // The replica has settled on something else there. This is final.
  | too_few_reports
  | unsupported(Position)  // More reports may change this.

// A plan has a request for each position from 1 on. `reports` has at most one from each member.
pub fn check(
  members: GroupSize,
  plan: [Request],
  settled: [(Position, Request)],
  reports: [Report],
) -> Verdict {
  // **Settled requests stay,** whatever the reports say.
  spec keeps_settled = every (position, request) in settled {
    position <= plan.size and plan[position - 1] == request
  }

  claim (result is :drops(_)) == not keeps_settled

  // A plan is accepted exactly when it also has the reports' support, even beyond its end.
  claim (result is :accepted) == (keeps_settled and has_support(members, plan, reports))

  if lowest_dropped(plan, settled) is some(position) { return :drops(position) }
  if reports.size < group.quorum(members) { return :too_few_reports }

  for position in 1..=max_position {
    if not is_supported(members, reports, position, plan.get(position - 1)) {
      return :unsupported(position)
    }
  }

  :accepted
}

fn lowest_dropped(plan: [Request], settled: [(Position, Request)]) -> Position? {
  claim if result is some(lowest) {
    any (position, request) in settled { position == lowest and plan.get(position - 1) != request }
  }

  claim every (position, request) in settled {
    plan.get(position - 1) == request or (result is some(lowest) and lowest <= position)
  }

  var dropped: Position? = none
  for (position, request) in settled {
    if plan.get(position - 1) != request { dropped = min(position, dropped else position) }
  }

  dropped
}

pub spec fn has_support(members: GroupSize, plan: [Request], reports: [Report]) -> Bool {
  3 * reports.size > 2 * members
    and reports.size <= 1 << 48
    and every position in 1..=max_position {
      is_supported(members, reports, position, plan.get(position - 1))
    }
}

// `entry` is none if the plan ends before the position, which leaves it open to a new proposal.
fn is_supported(
  members: GroupSize,
  reports: [Report],
  position: Position,
  entry: Request?,
) -> Bool {
  request = entry else return is_free(members, reports, position)
  if request == no_op and is_free(members, reports, position) { return true }

  reports.any(report => {
    report.prepared_at(position) is some(prepared)
      and prepared.request == request
      and can_carry_over(members, reports, position, prepared)
  })
}

// A quorum has prepared nothing at the position, so nothing can have committed there.
fn is_free(members: GroupSize, reports: [Report], position: Position) -> Bool {
  reports.count(report => report.prepared_at(position) is none) >= group.quorum(members)
}

// A quorum knows of nothing that could have replaced the request, and it isn't a liar's invention.
fn can_carry_over(
  members: GroupSize,
  reports: [Report],
  position: Position,
  candidate: Prepared,
) -> Bool {
  consenting = reports.count(report => consents(report, position, candidate))
  vouching =
    reports.count(report => report.backed_since(position, candidate.request, candidate.view))
  consenting >= group.quorum(members) and vouching > group.max_liars(members)
}

fn consents(report: Report, position: Position, candidate: Prepared) -> Bool {
  prepared = report.prepared_at(position) else return true
  prepared.view < candidate.view or prepared == candidate
}

// ## Why that's safe

// The report is one that a member might honestly send after voting to commit that request.
spec fn upholds(report: Report, position: Position, committed: Prepared) -> Bool {
  report.prepared_at(position) is some(prepared)
    and prepared.request == committed.request
    and prepared.view >= committed.view
}

// What holds of the reports once a request has committed at any member, while the liars are few.
pub spec fn follow_commit(
  members: GroupSize,
  reports: [Report],
  position: Position,
  committed: Prepared,
) -> Bool {
  // A quorum voted to commit it, and all but the liars among them uphold it.
  reports.count(report => not upholds(report, position, committed))
      <= members - group.quorum(members) + group.max_liars(members)
    // No earlier plan has dropped it, so only liars can say that they've backed a rival since.
    and every rival: Prepared {
      if rival.request != committed.request and rival.view > committed.view {
        reports.count(report => report.backed_since(position, rival.request, rival.view))
          <= group.max_liars(members)
      }
    }
}

// **No accepted plan drops what may have committed elsewhere.**
pub proof fn accepted_plan_keeps_committed(
  members: GroupSize,
  plan: [Request],
  settled: [(Position, Request)],
  reports: [Report],
  position: Position,
  committed: Prepared,
) {
  require follow_commit(members, reports, position, committed)
  claim if check(members, plan, settled, reports) is :accepted {
    plan.get(position - 1) == committed.request
  }

  supported_plan_keeps_committed(members, plan, reports, position, committed)
}

pub proof fn supported_plan_keeps_committed(
  members: GroupSize,
  plan: [Request],
  reports: [Report],
  position: Position,
  committed: Prepared,
) {
  require reports.size <= 1 << 48, follow_commit(members, reports, position, committed)
  claim if has_support(members, plan, reports) { plan.get(position - 1) == committed.request }

  // To drop it, the plan would have to find the position free, or else carry a rival over.
  committed_is_not_free(members, reports, position, committed)
  prove every rival: Prepared {
    if rival.request != committed.request { not can_carry_over(members, reports, position, rival) }
  } by {
    // The prover can do without this lemma, but it gives the reason.
    rival_is_not_carried(members, reports, position, committed, rival)
  }
}

proof fn committed_is_not_free(
  members: GroupSize,
  reports: [Report],
  position: Position,
  committed: Prepared,
) {
  require follow_commit(members, reports, position, committed)
  claim not is_free(members, reports, position)
}

// An earlier rival lacks the consent of a quorum, and a later one has only liars to vouch for it.
proof fn rival_is_not_carried(
  members: GroupSize,
  reports: [Report],
  position: Position,
  committed: Prepared,
  rival: Prepared,
) {
  require follow_commit(members, reports, position, committed)
  claim if rival.request != committed.request {
    not can_carry_over(members, reports, position, rival)
  }
}
