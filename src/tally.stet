// The DECIDED votes for one position. They have no view, and are never mixed with a round's votes.
import server/store
import ./group { GroupSize, Member, own_member }
import ./vote { Request }

pub type Tally {
  pub readonly members: GroupSize,
  pub readonly callers: Map<Member, Request> = Map(),  // Each caller's first word.
  pub readonly own: Request? = none,                   // What the replica has said.
}
  // Only callers are here, and each has one entry, so each is counted once.
  claim every member, _ in @callers { own_member < member < @members }

  // No vote is ever replaced, and that includes the replica's own.
  claim every method {
    every member, request in (old self).callers { @callers.get(member) == request }
  }

  claim every method { (old self).own is none or @own == (old self).own }

pub Tally is store.Row

pub fn Tally.new(members: GroupSize) -> Tally { Tally { members } }

// Counts a caller's first vote.
pub fn Tally.count_vote(edit self, member: Member, request: Request) {
  require own_member < member < @members, not @callers.has(member)
  claim @callers.get(member) == request
  claim every said: Request {
    @votes_for(said) == (old self).votes_for(said) + if said == request { 1 } else { 0 }
  }

  claim every other: Member {
    other == member or @callers.get(other) == (old self).callers.get(other)
  }

  @callers[member] = request
}

// Casts the replica's own vote.
pub fn Tally.decide(edit self, request: Request) {
  require @own is none

  @own = request
}

// How many callers have sent DECIDED for the request.
pub spec fn Tally.votes_for(self, request: Request) -> Int {
  @callers.values().count(said => said == request)
}

pub fn Tally.callers_for(self, request: Request) -> Size {
  claim result == @votes_for(request)

  @callers.values().count(said => said == request)
}

// Whether the replica and the rest of a quorum have said DECIDED for the request.
pub fn Tally.has_quorum_for(self, request: Request) -> Bool {
  claim result == (@own == request and 3 * (1 + @votes_for(request)) > 2 * @members)

  @own == request and 1 + @callers_for(request) >= group.quorum(@members)
}
