# Notes

## Open questions
SPEC.md is a brief, so these are my decisions. The owner may want others.

- **Does the replica ever lead?** No. SPEC.md has callers play the leader, so leadership rotates
  among the callers, and passes over the replica.
- **What ties a session to a member?** A token, which the operator gives to each member. A member
  may have several sessions, and is still one member.
- **How is a plan checked, with no signatures?** By the rule of Castro and Liskov's PBFT of 2002,
  which needs only the reports that members send to the replica themselves.
- **Does the replica suspect a leader by itself?** No. It has no timer, so the same messages in the
  same order always have the same effect. It follows once enough members have given up on a leader.

## Rules that must always hold
1. Nothing commits without matching votes from more than two thirds of the members, each counted
   once.
2. The replica never backs two requests for one position under one leader, even after a crash.
3. A committed request stays where it is. A plan that drops it is refused, however many members lie.
4. A lying minority can't get a plan accepted that drops a request which another member may have
   committed, and can't change the leader by itself.
5. A member who tells two stories is listed, and a member who tells one never is.
6. Nobody speaks for a member without that member's token.
