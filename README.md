# Replica Among Liars

One correct replica in a three-round Byzantine agreement, to test your own against. It follows PBFT
without signatures, and speaks lines of text over TCP. It's member 0, and callers play the leader
and the other members.

    stet build
    TOKENS=1:token-of-member-one,2:token-of-member-two,3:token-of-member-three \
      tmp/main --listen 127.0.0.1:9000

`TOKENS` gives each member its token, so use random ones if others can reach the port. `--members`
is the size of the group with the replica, from 4 (the default) to 64. `--data` is the folder for
its state, `data` by default. To start over, use a new folder.

Each member connects, as with `nc 127.0.0.1 9000`. Here members 1 and 2 commit a request, and then
2 and 3 replace the leader. The number is the member whose session sends the line.

    1  HELLO token-of-member-one      OK member 1
    2  HELLO token-of-member-two      OK member 2
    3  HELLO token-of-member-three    OK member 3
    1  PROPOSE 0 1 pay-ann            OK proposed
    1  PROPOSE 0 1 pay-bob            ERR contradiction
    2  PREPARE 0 1 pay-ann            OK prepared
    1  COMMIT 0 1 pay-ann             OK prepared
    2  COMMIT 0 1 pay-ann             OK committed
    2  REPORT 1 COMMIT 0 1 pay-ann    WAIT view
    3  REPORT 1                       OK reported
    2  PLAN 1 pay-ann                 OK accepted
    3  CONTRADICTIONS                 OK 1
                                      1 1 votes 0 1 pay-ann pay-bob
    3  FOLLOW                         OK following
                                      SAY 1 PREPARE 0 1 pay-ann
                                      SAY 2 COMMIT 0 1 pay-ann
                                      SAY 3 REPORT 1 COMMIT 0 1 pay-ann
                                      SAY 4 PREPARE 1 1 pay-ann

## The protocol
A *view* is one leader's term, from 0 to 1,000,000,000. Of n members, `1 + view % (n - 1)` leads. A
*position* is a place in the log, from 1 to 10,000. A *request* is up to 64 printable ASCII
characters with no spaces, and `-` is the one that does nothing. A *quorum* is more than two thirds
of the members, counting the replica. The group survives f liars, where f is `(n - 1) / 3`.

| Line | What it does |
|-|-|
| `HELLO token` | Signs the session in. It has to come first. |
| `PROPOSE view position request` | The leader's proposal, which is also its vote to prepare. The replica votes to prepare it. |
| `PREPARE view position request` | Once a quorum has prepared the proposal, the replica votes to commit it. |
| `COMMIT view position request` | Once it and the rest of a quorum have voted so, the request is committed. |
| `REPORT view vote…` | Asks for a new view. Each vote is one of the member's earlier lines, as above. When f + 1 callers have asked for a view or later ones, the replica moves there and reports too. |
| `PLAN view request…` | The new leader's history from position 1 on, as a proposal for each position. |
| `STATUS` | Gives the group's size, the quorum, the view, its leader, and `active` or `changing`. |
| `LOG` | Gives `OK n`, and then n committed positions with their requests. |
| `CONTRADICTIONS [after]` | Gives `OK n`, and then up to 1,000 lines of `number member what`. |
| `FOLLOW [after]` | From then on, the session also gets the replica's own messages, as `SAY number message`. They start after that number, or else at the first. |

A report needs, at each position, the member's latest `COMMIT` and its latest vote for each request.
A plan is accepted if it keeps all that the replica has committed, a quorum has reported, and at
each position the reports show one of these:
- A quorum reports no `COMMIT`. Then the plan may have `-` there, or end before it.
- Someone reports a `COMMIT` of the plan's request, a quorum reports no other `COMMIT` from that
  view or later, and f + 1 report a vote for the request from that view or later.

| Reply | Meaning |
|-|-|
| `OK unproposed`, `proposed`, `prepared`, `committed` | The vote counted, and its position has got this far in this view. |
| `OK reported`, `OK accepted` | The report is for the current view, or the plan has begun it. |
| `WAIT view` | It's kept, and will count when its view comes. |
| `WAIT reports`, `WAIT unsupported position` | The plan is kept, and checked again at each report. Send it again to see how it stands. |
| `ERR unsupported position` | Everyone has reported, and the plan is refused. |
| `ERR drops position` | The plan is refused, since it drops a committed request. |
| `ERR stale` | Its view is over, so it's kept only as evidence. |
| `ERR contradiction` | The member said otherwise before. Its first word stands, and it's listed. |
| `ERR not_leader`, `ERR bad` | Only that view's leader may send it, or an argument is wrong. |
| `ERR quota` | The member has used its `--quota` of saved votes, which is 1,000,000 by default. |
| `ERR down` | It may not have been saved. It's always safe to send a line again. |
| `ERR hello`, `token`, `unknown`, `long`, `busy` | The session is closed, for no `HELLO`, a wrong token, an unknown command, a line that's too long, or too many sessions. |

A contradiction is `votes view position first second` for two requests in one round, `reports view`
or `plans view` for two different ones, or `denies view vote` for a report that hides a vote. That
vote may have come alone or in any of the member's reports, before or after the one that hides it.

## What's proved
- A request enters the log only when more than two thirds of the members have voted to prepare it
  and to commit it, each counted once. It never changes after that.
- The replica never changes the request that it backs at a position in a view.
- The plan check refuses every plan that drops one of the committed requests that it's given,
  whatever the reports say.
- It also refuses a plan that drops a request which committed at another member. That assumes that
  the voters for it, apart from f liars, still report it, and that at most f report a later rival.
- The choice of view, given each caller's latest report, needs f + 1 callers. The view never goes
  back.

These are checked on every change, and nothing is saved if one fails: a view begins only with a plan
that keeps the whole log, each round counts against the group's real size, and the replica sends
only the votes that it has cast.

The rest is only tested. That includes signing in, reading each line as its sender's word, gathering
the reports for a check, the replica's own reports, listing contradictions, quotas, and that votes
survive a crash. So is agreement as a whole, by running three replicas against a lying leader on a
network that loses and reorders messages. Who is listed is compared with a plain model, on drawn
votes and reports in a shuffled order.

## Where things are
In src/, `round` counts votes and `plan` checks a plan. `replica` has the saved state and its rules,
and its parts `voting`, `view_change` and `denials` handle messages. `protocol` reads and writes
lines, and `session` runs a connection. NOTES.md has the decisions and the limits.
