// Catches a member whose lie is in a message that the replica refuses to keep.
//
// The member gets one of the lines that keeping the message would have given it. A member who has a
// line gets no more this way, since refused messages take no quota and could fill the memory.
part of replica

// ## Checks that use a trial

// Has `keep` put the message in a trial copy of the replica, and lists one of the lines that the
// member gets there.
//
// The trial shares the replica's rows. But it does copy each one that the change has edited so far,
// so it has to come before any edits.
fn Replica.list_by_trial(edit self, member: Member, keep: fn(edit Replica)) {
  if @evidence.line_for(member) is not none { return }

  var trial = copy self

  // allow(lost-edit): It's a dry run.
  keep(edit trial)
  if trial.evidence.line_for(member) is some(conflict) { @evidence.add(member, conflict) }
}

fn Replica.check_refused_votes(edit self, member: Member, votes: [Vote]) {
  proved require member != group.own_member
  claim @only_refuses(old self, member)
  claim @is_fair_to(old self, member, votes)
  claim @catches_lies_in(old self, member, votes)

  @list_by_trial(member, trial => {
    trial.witness_all(member, votes)
    proof new_votes_hide_no_lie(trial, old self, member)
    proof kept_votes_fit(trial, old self, member)
  })
}

fn Replica.check_refused_report(
  edit self,
  member: Member,
  view: View,
  report: Report,
  votes: [Vote],
) {
  proved require member != group.own_member, @reports.row((member, view)) is none
  proved require report.is_made_of(votes), every vote in votes { vote.view < view }
  claim @only_refuses(old self, member)
  claim every honest: Conduct {
    if (old self).trusts(member, honest) and honest.may_report(view, votes) {
      @trusts(member, honest)
    }
  }

  claim @catches_lies_in(old self, member, votes)
  claim @catches_denials_in(old self, member, view, report)

  proof honest_report_is_expected(self, member, view, votes, report)
  @list_by_trial(member, trial => {
    trial.reports.insert((member, view), report)
    trial.hold_to_report(member, view, report, votes)
    proof new_report_hides_no_lie(trial, old self, member, view, report, votes)
    proof kept_votes_fit(trial, old self, member)
  })
}

// A leader's plan stands for proposals, and another member's for votes to prepare.
fn Replica.check_refused_plan(
  edit self,
  member: Member,
  phase: Phase,
  view: View,
  requests: [Request],
) {
  proved require member != group.own_member, phase is not :commit
  claim @only_refuses(old self, member)
  claim every honest: Conduct {
    if (old self).trusts(member, honest) and honest.has_planned(view, requests) {
      @trusts(member, honest)
    }
  }

  claim @catches_lies_in_plan(old self, member, view, requests)

  votes = List.filled_by(requests.size, index => {
    Vote { phase, view, position: index + 1, request: requests[index] }
  })

  @check_refused_votes(member, votes)
}

// ## Checks that need no trial

// A vote that's left out of a reworded report is its member's first in that round. So only a report
// can contradict it.
fn Replica.check_left_out_vote(edit self, member: Member, vote: Vote) {
  proved require @story_at(member, (vote.view, vote.position)) is none
  claim @only_refuses(old self, member)
  claim @is_fair_to(old self, member, [vote])
  claim @catches_lies_in(old self, member, [vote])

  if @evidence.line_for(member) is not none { return }
  proof next_report_speaks_for_all(self, member, vote)
  @check_next_report(member, vote.view, [vote])
}

// A DECIDED can contradict only the member's first word for its position.
fn Replica.check_refused_decided(edit self, member: Member, first: Position, requests: [Request]) {
  proved require vote.fits_in_log(first, requests)
  claim @only_refuses(old self, member)
  claim every honest: Conduct {
    if (old self).trusts(member, honest) and honest.has_decided(first, requests) {
      @trusts(member, honest)
    }
  }

  claim @catches_lies_in_decided(old self, member, first, requests, first + requests.size)

  if @evidence.line_for(member) is not none { return }

  for index, request in requests {
    position = first + index
    if @first_word(member, position) is some(earlier) and earlier != request {
      @evidence.add(member, :decides(position, earlier, request))
      return
    }
  }
}
