// Catches a member whose report denies a vote that it cast, whichever of the two arrives first.
//
// A vote is compared with just the member's next report, and that report with the one after it. To
// compare every pair would let a liar with many reports keep the replica busy.
part of replica

// Call this before a new report is stored.
fn Replica.check_report(edit self, member: Member, view: View, report: Report) {
  previous = @latest_report_view(member)
  if view < previous { return @check_next_report(member, view, report.votes()) }

  var earlier_votes = @reports.get((member, previous))?.votes() else []
  for row in @rounds.all().from(previous).before(view) {
    if latest_vote(row.key(), row.value(), member) is some(vote) { earlier_votes.push(vote) }
  }

  if first_denied(report, earlier_votes) is some(vote) {
    @evidence.add(member, :denies(view, vote))
  }
}

// Checks votes that have arrived late, against the member's first report for a view after `view`.
fn Replica.check_next_report(edit self, member: Member, view: View, votes: [Vote]) {
  later = @reports.all().under(member).after((member, view)).limit(1).keys()
  key = later.first() else return
  if @reports.read(key, report => first_denied(report, votes)) is some(some(vote)) {
    @evidence.add(member, :denies(key.1, vote))
  }
}

fn first_denied(report: Report, votes: [Vote]) -> Vote? {
  votes.first_where(vote => not report.admits(vote))
}
