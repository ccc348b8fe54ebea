# Notes

## Rules that must always hold
1. Nothing commits without matching votes from more than two thirds of the members, each counted
   once. They're all votes to commit in one round, or else all `DECIDED` votes.
2. The replica never backs two requests for one position under one leader, even after a crash. It
   casts no vote to prepare or commit in a view that it has left, or in one whose plan it hasn't
   accepted.
3. A committed request stays where it is. A plan that drops a settled request (rule 8) is refused,
   however many members lie.
4. A lying minority can't get a plan accepted that drops a request which another member may have
   committed, and can't change the leader by itself.
5. A member who contradicts a message that the replica has kept is listed, whether or not the new
   message is kept. An honest member never is, even when its quota has run out, and however it
   splits its `DECIDED` votes among lines. So a member whose kept votes and reports can't all be
   true is listed, in whatever order they arrived. A `DECIDED` can contradict only the member's own
   `DECIDED` for that position.
6. Nobody speaks for a member without that member's token. No reply depends on a token, apart from
   the reply to `HELLO`.
7. A refused message changes nothing but the list, and all of a member's refused messages add one
   line at most. That's one that gets `ERR not_leader` or `ERR quota`, or a vote that's left out of
   a reworded report. A plan that fails its check is kept, so it isn't one.
8. The replica settles on one request at most at a position, even after a crash, and f liars alone
   can't make it settle. It has *settled* on a request if it has it in its log there, or has said
   `DECIDED` for it. From then on it never backs, votes to commit, or commits another there.
9. Whatever f liars send, they get no more than their share of the time, and the honest members keep
   the rest. README.md's limits give the two things that the shares don't cover.

## Other rules
These are the ones that neither SPEC.md nor README.md gives.

### Votes
- There are no clients. The leader may propose any request at any position, even the same one twice.
  Positions commit in any order, so the log may have gaps.
- There are no checkpoints. So nothing is ever discarded, and a replica that misses a position
  catches up only through `DECIDED` votes or a later plan.
- A vote to commit isn't counted as a vote to prepare, though in a report it stands for both.
  However many there are, they put a request in the log only if the replica has backed and prepared
  it in the current view.
- A `PROPOSE` gets `ERR decided` only in a view that's under way, and in a round in which the
  replica has backed nothing. Any other gets its usual reply, whatever the replica has settled on.

### Reports and plans
- The replica doesn't suspect a leader by itself. It has no timer, so the same messages in the same
  order always have the same effect.
- A report's votes all have to be from before its view. Each binds its member, in its phase, as it
  would if sent alone, even if a later vote in that report replaces it.
- A report that repeats an earlier one in other words is kept, and gets the reply of a repeat. Each
  of its votes binds the member and takes from the quota what it would alone, or is left out if the
  quota can't cover it. Those that are left out aren't compared with each other, since each is a
  refused message. The votes in a report that gets `ERR quota` are, since it's one message.
- A leader may not mend its plan, even if it failed its check. So if a liar reports one thing to an
  honest leader and another to the replica, that leader's plan may never pass here, and the group
  needs another view.
- A plan that has begun its view still gets `OK accepted`, whatever the replica settles on later.

### The list of contradictions
- A member that's caught lying still has its first vote, report or plan counted. That goes for a
  report that denies a vote, and for a plan that contradicts a proposal.
- A member is listed once for each round, once for each position that it decides twice, and once
  for each kind of lie about a report or a plan. So once a refused report has a `denies` line, a
  kept report for that view gets no other.
- Where several reports hide one vote, there may be a `denies` line for only one of them. A reported
  vote that contradicts an earlier vote is listed as `votes`, and may get no `denies` line as well.
- A `denies` line may quote a `PROPOSE` as the `PREPARE` that it stands for, and always does if its
  member doesn't lead that view.

### Quotas and sessions
- A member's first vote in a round takes 1 of its quota. A report or a plan takes 1 more than it has
  entries.
- A member may have 16 sessions at once, and is still one member. A session that has signed in may
  stay silent for good.
- No other message comes between the requests of a `DECIDED` line.
- A line may have 10,000,000 bytes, and is *long* if it has over 4,096. A member's reports, plans
  and long lines are handled one at a time, and count in full toward its share of the time. A
  `DECIDED` line that isn't long is charged as one vote is.
- A member may have one long line arriving for each f × 320 MB of the memory limit, and always one.
  The rest wait unread, even behind one that has stalled, and their minute to arrive begins when
  that wait ends.
- A shutdown answers a waiting line `ERR down`. A session that's stopped for lack of memory gets no
  reply, and costs its member a second of its share.

### Starting
- The replica won't start with an empty token, one over 16,384 bytes, one that two members share, or
  saved data from a group of another size.
- The first start on the first build's data checks its reports again, and lists what they hide. That
  build saved a `COMMIT` that was only reported, and that the same report replaced, as a `PREPARE`,
  so such a vote binds as one.
- The first build can't open data that a later one has opened, and a build from before `DECIDED`
  can't open data that has one.
