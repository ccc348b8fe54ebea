// The voting on one position under one leader. Other modules can't write a Round's fields, so its
// claims hold wherever one is used.
import server/store
import ./group { GroupSize, Member, own_member }
import ./vote { Phase, Request }

// The first request that a member named in a round, and the votes that it has cast for it.
pub data Story {
  request: Request,
  has_prepared: Bool = false,
  has_committed: Bool = false,
  has_reported_commit: Bool = false,  // Such a vote binds the member, but isn't counted.
}

// Whether the member has said that it voted to commit, either alone or in a report.
pub fn Story.says_committed(self) -> Bool { @has_committed or @has_reported_commit }

pub type Stage = unproposed | proposed | prepared | committed

pub type Round {
  pub readonly members: GroupSize,
  pub readonly proposal: Request? = none,
  pub readonly stories: Map<Member, Story> = Map(),  // The replica's own is here too.
  pub readonly is_committed: Bool = false,
}
  // Only members vote, and each has one entry, so each is counted once.
  claim every member, _ in @stories { member < @members }

  // **Preparing.** The replica votes to commit only what more than two thirds have prepared.
  claim if @stories.get(own_member) is some(own) and own.has_committed {
    3 * @stories.values().count(story => story.request == own.request and story.has_prepared)
      > 2 * @members
  }

  // **Committing.** Nothing commits without matching votes from more than two thirds.
  claim if @is_committed {
    @stories.get(own_member) is some(own)
      and own.has_committed
      and 3 * @stories.values().count(story => story.request == own.request and story.has_committed)
        > 2 * @members
  }

  // **One story.** No member's request is ever replaced, and that includes the replica's own.
  claim every method {
    every member, story in (old self).stories { @stories.get(member)?.request == story.request }
  }

pub Round is store.Row

pub fn Round.new(members: GroupSize) -> Round { Round { members } }

// The request that the replica has voted to prepare.
pub fn Round.backed(self) -> Request? { @stories.get(own_member)?.request }

pub spec fn Round.has_voted_to_commit(self) -> Bool {
  @stories.get(own_member) is some(own) and own.has_committed
}

// The replica's request has gone as far as the votes for it allow.
pub spec fn Round.is_fully_advanced(self) -> Bool {
  own = @stories.get(own_member) else return true
  stories = @stories.values()
  prepares = stories.count(story => story.request == own.request and story.has_prepared)
  commits = stories.count(story => story.request == own.request and story.has_committed)
  if 3 * prepares > 2 * @members {
    own.has_committed and (@is_committed or 3 * commits <= 2 * @members)
  }
}

pub fn Round.stage(self) -> Stage {
  own = @stories.get(own_member) else return :unproposed
  if @is_committed { :committed } else if own.has_committed { :prepared } else { :proposed }
}

// Notes a vote in a caller's report, unless it named another request before. Then this returns that
// one.
pub fn Round.witness(edit self, member: Member, phase: Phase, request: Request) -> Request? {
  require own_member < member < @members

  // The answer is none exactly when the member has kept to one story.
  spec earlier = (old self).stories.get(member)?.request
  claim result == if earlier == request { none } else { earlier }

  claim @proposal == old @proposal

  // It casts no vote, for this member or any other, but a vote to commit is remembered as one.
  spec before = (old self).stories.get(member) else Story { request }
  claim @stories.get(member) == Story {
    ..before,
    has_reported_commit: before.has_reported_commit or (result is none and phase is :commit),
  }

  claim every other: Member {
    other == member or @stories.get(other) == (old self).stories.get(other)
  }

  var story = @stories.get(member) else Story { request }
  if story.request != request { return story.request }

  if phase is :commit { story.has_reported_commit = true }
  @stories[member] = story
  none
}

// Counts a caller's vote, unless it named another request before. Then this returns that one.
pub fn Round.count_vote(edit self, member: Member, phase: Phase, request: Request) -> Request? {
  require own_member < member < @members

  spec earlier = (old self).stories.get(member)?.request
  claim result == if earlier == request { none } else { earlier }
  claim if result is not none { identical(self, old self) }
  claim @proposal
    == if result is none and phase is :propose { some(request) } else { old @proposal }

  // Nobody votes for another member, and a vote counts only in its own phase.
  claim every other: Member {
    other == member or @stories.get(other) == (old self).stories.get(other)
  }

  spec before = (old self).stories.get(member) else Story { request }
  claim if result is none {
    @stories.get(member) == Story {
      request,
      has_prepared: before.has_prepared or phase is not :commit,
      has_committed: before.has_committed or phase is :commit,
      has_reported_commit: before.has_reported_commit,
    }
  }

  var story = @stories.get(member) else Story { request }
  if story.request != request { return story.request }

  if phase is :commit { story.has_committed = true } else { story.has_prepared = true }
  if phase is :propose { @proposal = request }
  @stories[member] = story
  none
}

// Casts the replica's vote to prepare. Returns false if it has cast that already.
pub fn Round.back(edit self, request: Request) -> Bool {
  claim result == ((old self).backed() is none)
  claim @backed() == if result { some(request) } else { (old self).backed() }

  if @stories.has(own_member) { return false }
  @stories[own_member] = Story { request, has_prepared: true }
  true
}

// Casts the replica's vote to commit, if a quorum has prepared. Returns whether it just did.
pub fn Round.try_prepare(edit self) -> Bool {
  claim result
    == ((old self).stories.get(own_member) is some(own)
      and not own.has_committed
      and 3 * (old self).prepares(own.request) > 2 * @members)

  own = @stories.get(own_member) else return false
  if own.has_committed or @prepares(own.request) < group.quorum(@members) { return false }
  @stories[own_member] = Story { ..own, has_committed: true }
  true
}

// Commits, if the replica and the rest of a quorum have voted to. Returns whether it just did.
pub fn Round.try_commit(edit self) -> Bool {
  claim @is_committed == (old @is_committed or result)
  claim result
    == (not old @is_committed
      and @stories.get(own_member) is some(own)
      and own.has_committed
      and 3 * @commits(own.request) > 2 * @members)

  own = @stories.get(own_member) else return false
  if @is_committed or not own.has_committed { return false }
  @is_committed = @commits(own.request) >= group.quorum(@members)
  @is_committed
}

fn Round.prepares(self, request: Request) -> Size {
  @stories.values().count(story => story.request == request and story.has_prepared)
}

fn Round.commits(self, request: Request) -> Size {
  @stories.values().count(story => story.request == request and story.has_committed)
}
