// The DECIDED votes for one position. They have no view, and are never mixed with a round's votes.
import server/store
import ./group { GroupSize, Member, own_member }
import ./vote { Request }

pub type Tally {
  pub readonly members: GroupSize,
  pub readonly callers: Map<Member, Request> = Map(),  // Each caller's first word.
}
  // Only callers are here, and each has one entry, so each is counted once.
  claim every member, _ in @callers { own_member < member < @members }

  // No vote is ever replaced.
  claim every method {
    every member, request in (old self).callers { @callers.get(member) == request }
  }

pub Tally is store.Row

pub fn Tally.new(members: GroupSize) -> Tally { Tally { members } }

// Counts a caller's first vote.
pub fn Tally.count_vote(edit self, member: Member, request: Request) {
  require own_member < member < @members, not @callers.has(member)
  claim @callers.get(member) == request
  claim every other: Member {
    other == member or @callers.get(other) == (old self).callers.get(other)
  }

  @callers[member] = request
}
