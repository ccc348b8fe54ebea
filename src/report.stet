// What a member tells the others when it gives up on a leader: its latest votes at each position.
import ./group { View }
import ./vote { Position, Request, Vote }

pub data Prepared { view: View, request: Request }

// One member's past at one position. In PBFT's terms, these are its entries in the sets P and Q.
pub data Past {
  prepared: Prepared? = none,          // Its latest vote to commit.
  backed: Map<Request, View> = Map(),  // The latest view in which it voted for each request.
}

pub data Report { pasts: Map<Position, Past> = Map() }

pub fn Report.of(votes: [Vote]) -> Report {
  var report = Report {}
  for vote in votes { report.add(vote) }
  report
}

// Votes may be added in any order. A vote to commit implies the vote to prepare before it.
pub fn Report.add(edit self, vote: Vote) {
  edit past = @pasts.get_or_insert(vote.position, Past {})
  edit latest = past.backed.get_or_insert(vote.request, vote.view)
  latest = max(latest, vote.view)

  is_superseded = past.prepared is some(prepared) and prepared.view >= vote.view
  if vote.phase is :commit and not is_superseded {
    past.prepared = Prepared { view: vote.view, request: vote.request }
  }
}

// Returns the fewest votes that make up this report, by position and then by view.
pub fn Report.votes(self) -> List<Vote> {
  var votes = List<Vote>()
  for position, past in @pasts {
    if past.prepared is some(Prepared { view, request }) {
      votes.push(Vote { phase: :commit, view, position, request })
    }

    for request, view in past.backed {
      if past.prepared != Prepared { view, request } {
        votes.push(Vote { phase: :prepare, view, position, request })
      }
    }
  }

  votes.sorted_by(vote => (vote.position, vote.view))
}

pub fn Report.prepared_at(self, position: Position) -> Prepared? { @pasts.get(position)?.prepared }

// Whether the member has voted for a request in a view or a later one.
pub fn Report.backed_since(self, position: Position, request: Request, view: View) -> Bool {
  @pasts.get(position) is some(past) and past.backed.get(request) is some(latest) and latest >= view
}

// Whether a member who had cast this vote could honestly go on to send this report.
pub fn Report.admits(self, vote: Vote) -> Bool {
  if not @backed_since(vote.position, vote.request, vote.view) { return false }
  if vote.phase is not :commit { return true }

  prepared = @prepared_at(vote.position) else return false
  prepared.view > vote.view or prepared == Prepared { view: vote.view, request: vote.request }
}
