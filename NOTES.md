# Notes

## Open questions
- **Should a member's share also cover the saving of a vote that it sends by itself?** Liars are to
  get no more than their share of the time, and an honest group is to be as fast as before. But
  receiving, saving and answering a vote take about 30 times as long as handling it, so charging for
  them would slow an honest leader in a large group many times over. I've left them free for one
  vote at a time. A liar who sends only such votes can then use more than 1/n of the time, though
  it has just one turn for each of an honest member's.

## Rules that must always hold
1. Nothing commits without matching votes from more than two thirds of the members, each counted
   once. They're all votes to commit in one round, or else all `DECIDED` votes.
2. The replica never backs two requests for one position under one leader, even after a crash. It
   casts no vote to prepare or commit in a view that it has left, or in one whose plan it hasn't
   accepted.
3. A committed request stays where it is. A plan that drops a settled request (rule 8) is refused,
   however many members lie.
4. A lying minority can't get a plan accepted that drops a request which another member may have
   committed, and can't change the leader by itself.
5. A member who contradicts a message that the replica has kept is listed, whether or not the new
   message is kept. An honest member never is, even when its quota has run out, and however it
   splits its `DECIDED` votes among lines. So a member whose kept votes and reports can't all be
   true is listed, in whatever order they arrived. A `DECIDED` can contradict only the member's own
   `DECIDED` for that position.
6. Nobody speaks for a member without that member's token. No reply depends on a token, apart from
   the reply to `HELLO`.
7. A refused message changes nothing but the list, and all of a member's refused messages add one
   line at most. That's one that gets `ERR not_leader` or `ERR quota`, or a vote that's left out of
   a reworded report. A plan that fails its check is kept, so it isn't one.
8. The replica settles on one request at most at a position, even after a crash, and f liars alone
   can't make it settle. It has *settled* on a request if it has it in its log there, or has said
   `DECIDED` for it. From then on it never backs, votes to commit, or commits another there.
9. Whatever f liars send, they get no more than their share of the time, and the honest members keep
   the rest. README.md's limits give the two things that the shares don't cover.

## Other rules
The owner has settled these twelve:
- The replica never leads. Leadership rotates among the callers, and passes over the replica.
- A token, which the operator gives to each member, ties a session to that member. A member may have
  several sessions, and is still one member.
- A plan is checked by the rule of Castro and Liskov's PBFT of 2002, which needs no signatures, but
  only the reports that members send to the replica themselves.
- The replica doesn't suspect a leader by itself. It has no timer, so the same messages in the same
  order always have the same effect. It follows once enough members have given up on a leader.
- A leader may not mend its plan. A second plan for a view is a contradiction, even if the first
  failed its check. So if a liar reports one thing to an honest leader and another to the replica,
  that leader's plan may never pass here, and the group needs another view.
- There are no checkpoints. So the log ends at 10,000 positions, nothing is ever discarded, and a
  replica that misses a position catches up only through `DECIDED` votes or a later plan.
- A report that repeats an earlier one in other words is kept. Its votes bind the member, and each
  takes from the quota what it would alone. One that the quota can't cover is left out, and the
  reply is still that of a repeat.
- The votes that are left out of one reworded report aren't compared with each other, since each is
  a refused message. Those in a report that gets `ERR quota` are, since it's one message.
- A report may have 100,000 votes, and a longer one gets `ERR bad`. The replica's own report is
  always whole, whatever its size.
- The replica's own reports have no quota, since it takes more than f callers to cause one.
- A repeated `PROPOSE` that the replica has backed gets its round's reply, such as `OK proposed`,
  even if the replica has since settled on another request. `ERR decided` is only for a round in
  which it has backed nothing.
- A `DECIDED` line that the quota covers only in part is refused whole.

The rest are smaller:
- There are no clients. The leader may propose any request at any position, even the same one twice.
- Positions commit in any order, so the log may have gaps.
- Votes to commit put a request in the log only if the replica has backed and prepared it in the
  current view, however many there are. `DECIDED` votes need neither, and are never added to them.
- A `PROPOSE` for a view that's over or hasn't begun gets `ERR stale` or `WAIT view`, even if the
  replica has settled on another request.
- A plan that has begun its view still gets `OK accepted`, whatever the replica settles on later.
- Dissent is judged by the log alone, and not by the replica's own `DECIDED`.
- A vote to commit isn't counted as a vote to prepare, though in a report it stands for both.
- A member that's caught lying still has its first vote, report or plan counted.
- Each vote in a report binds its member, in its phase, as it would if sent alone, even if a later
  vote in that report replaces it. It doesn't move a request on.
- A report for any view after a vote's has to show that vote, or one that replaces it. Where several
  reports hide one vote, there may be a line for only one of them.
- A reported vote that contradicts an earlier vote is listed as `votes`, as it would be alone, and
  may get no `denies` line as well.
- A `denies` line may quote a `PROPOSE` as the `PREPARE` that it stands for, and always does if its
  member doesn't lead that view.
- A report that denies a vote, or a plan that contradicts a proposal, is listed but still counts.
- A member is listed once for each round, once for each position that it decides twice, and once
  for each kind of lie about a report or a plan. So once a refused report has a `denies` line, a
  kept report for that view gets no other.
- A line may have 10,000,000 bytes. A report's votes all have to be from before its view.
- A member's first vote in a round takes 1 of its quota, and so does its first `DECIDED` for a
  position, whatever line that's in. A report or a plan takes 1 more than it has entries. A full
  default quota takes up to 1,000 MB of memory. A restart can change the quota.
- A `DECIDED` line is one message. It's saved whole or not at all, and no other message comes
  between its requests.
- Each of n members gets 1/n of the time, and may run a second ahead of that. It covers reading its
  sessions' lines, handling them, and sending replies and `SAY` lines. Beyond it, all of those wait,
  but come out the same. A shutdown answers a waiting line `ERR down`.
- A vote or a `DECIDED`, in a line of up to 4,096 bytes, is charged only for its handling if the
  member has no other under way. Receiving, saving and answering it are then free.
- A session that's stopped for lack of memory gets no reply, and costs its member a second.
- A member's reports, plans and lines of over 4,096 bytes are handled one at a time. It may have one
  such long line arriving for each f × 320 MB of the memory limit, and always one. The rest wait
  unread, even behind one that has stalled, and their minute to arrive begins when that wait ends.
- A member may have 16 sessions at once. One that has signed in may stay silent for good.
- The replica won't start with an empty token, one over 16,384 bytes, or one that two members share.
- The replica won't start with saved data from a group of another size.
- The first start on an earlier build's data checks its reports again, and lists what they hide.
  That build can't open the data afterwards. It saved a `COMMIT` that was only reported, and that
  the same report replaced, as a `PREPARE`, so such a vote binds as one.
- A build from before `DECIDED` can't open data that has one.
