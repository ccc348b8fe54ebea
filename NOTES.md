# Notes

## Open questions
SPEC.md is a brief, so these are my decisions. The owner may want others.

- **Does the replica ever lead?** No. SPEC.md has callers play the leader, so leadership rotates
  among the callers, and passes over the replica.
- **What ties a session to a member?** A token, which the operator gives to each member. A member
  may have several sessions, and is still one member.
- **How is a plan checked, with no signatures?** By the rule of Castro and Liskov's PBFT of 2002,
  which needs only the reports that members send to the replica themselves.
- **Does the replica suspect a leader by itself?** No. It has no timer, so the same messages in the
  same order always have the same effect. It follows once enough members have given up on a leader.
- **May a leader mend its plan?** No. A second plan for a view is a contradiction, even if the first
  was refused. So if a liar reports one thing to an honest leader and another to the replica, that
  leader's plan may never pass here, and the group needs another view. PBFT's acknowledgments of
  reports would close that gap, but SPEC.md says to go by the reports received directly.
- **Are there checkpoints?** No, as SPEC.md has none. So the log ends at 10,000 positions, nothing
  is ever discarded, and a replica that misses a position catches up only through a later plan.

## Rules that must always hold
1. Nothing commits without matching votes from more than two thirds of the members, each counted
   once.
2. The replica never backs two requests for one position under one leader, even after a crash.
3. A committed request stays where it is. A plan that drops it is refused, however many members lie.
4. A lying minority can't get a plan accepted that drops a request which another member may have
   committed, and can't change the leader by itself.
5. A member who contradicts a message that the replica has kept is listed, and an honest member
   never is.
6. Nobody speaks for a member without that member's token.

## Other rules
- There are no clients. The leader may propose any request at any position, even the same one twice.
- Positions commit in any order, so the log may have gaps.
- The replica commits only what it has backed and prepared itself in the current view, however many
  others vote to commit.
- A vote to commit isn't counted as a vote to prepare, though in a report it stands for both.
- A member that's caught lying still has its first vote, report or plan counted.
- The votes in a report bind its member, but don't move a request on.
- A report that denies a vote, or a plan that contradicts a proposal, is listed but still counts.
- A member is listed once for each round, and once for each kind of lie about a report or a plan.
- A message that gets `ERR not_leader`, `ERR bad` or `ERR quota` isn't kept, and isn't evidence.
- A line may have 10,000,000 bytes, and a report 100,000 votes, all from before its view.
- A member's first vote in a round takes 1 of its quota, and a report or a plan takes 1 more than it
  has entries. A full default quota takes about 500 MB of memory. A restart can change the quota.
- A member may have 16 sessions at once. One that has signed in may stay silent for good.
- The replica won't start with saved data from a group of another size.
