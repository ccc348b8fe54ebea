// What it means for a member to be honest. Only claims use this.
import ./group { View }
import ./report { mutual_reports_are_equal, Report }
import ./vote { Position, Request, Vote }

pub data Cast { request: Request, has_committed: Bool }

// All that an honest member ever does: it votes for at most one request in each round, has at most
// one plan for each view, and decides at most one request for each position. Those may be anything
// at all.
pub data Conduct {
  rounds: Map<(View, Position), Cast>,
  plans: Map<View, List<Request>>,
  decided: Map<Position, Request>,
}

pub spec fn Conduct.has_cast(self, vote: Vote) -> Bool {
  @rounds.get((vote.view, vote.position)) is some(cast)
    and cast.request == vote.request
    and (vote.phase is not :commit or cast.has_committed)
}

pub spec fn Conduct.has_cast_all(self, votes: [Vote]) -> Bool {
  every vote in votes { @has_cast(vote) }
}

// A plan is also a proposal of each of its requests.
pub spec fn Conduct.has_planned(self, view: View, requests: [Request]) -> Bool {
  @plans.get(view) is some(plan) and plan == requests and every position: Position {
    if requests.get(position - 1) is some(request) {
      @has_cast(Vote { phase: :propose, view, position, request })
    }
  }
}

// A line may have any run of the member's DECIDED votes, whatever its other lines have had.
pub spec fn Conduct.has_decided(self, first: Position, requests: [Request]) -> Bool {
  every position: Position {
    if requests.get(position - first) is some(request) { @decided.get(position) == request }
  }
}

// An honest report has only the member's own votes from before its view, in any order. It may leave
// out those that a later one replaces.
pub spec fn Conduct.may_report(self, view: View, votes: [Vote]) -> Bool {
  are_own = every vote in votes { vote.view < view and @has_cast(vote) }
  are_own and every cast: Vote {
    if cast.view < view and @has_cast(cast) { is_replaced_in(votes, cast) }
  }
}

spec fn is_replaced_in(votes: [Vote], cast: Vote) -> Bool {
  has_request = any vote in votes {
    vote.position == cast.position and vote.view >= cast.view and vote.request == cast.request
  }

  has_request
    and (cast.phase is not :commit or any vote in votes {
      vote.position == cast.position and vote.view >= cast.view and vote.phase is :commit
    })
}

// The same, for a report as it's kept.
pub spec fn Conduct.is_told_by(self, view: View, report: Report) -> Bool {
  shows_all = every vote: Vote {
    if vote.view < view and @has_cast(vote) { report.shows(vote) }
  }

  shows_all and report.has_no_blanks() and every vote: Vote {
    if report.names(vote) { vote.view < view and @has_cast(vote) }
  }
}

pub proof fn honest_report_tells_all(conduct: Conduct, view: View, votes: [Vote], report: Report) {
  require conduct.may_report(view, votes), report.is_made_of(votes)
  claim conduct.is_told_by(view, report)

  prove every vote: Vote {
    if vote.view < view and conduct.has_cast(vote) { report.shows(vote) }
  } by {
    if report.pasts.get(vote.position)?.prepared is some(prepared) {
      prove report.names(Vote {
        phase: :commit,
        view: prepared.view,
        position: vote.position,
        request: prepared.request,
      })
    }
  }
}

// However an honest member words its report for a view, it's the same report.
pub proof fn honest_reports_agree(conduct: Conduct, view: View, first: Report, second: Report) {
  require conduct.is_told_by(view, first), conduct.is_told_by(view, second)
  claim first == second

  mutual_reports_are_equal(first, second)
}
