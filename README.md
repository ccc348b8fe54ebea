# Replica Among Liars

This is a server to test your own agreement code against. In a *Byzantine agreement*, the members of
a group agree on one log of requests, even though fewer than a third of them may be lying. A leader
proposes each request, and the members vote to prepare it and then to commit it.

The server is one honest member of such a group, and is called the *replica*. Your programs connect
over TCP and play the leader and the other members, truthfully or not. The replica counts their
votes, checks each new leader's plan for the log, and lists any member who contradicts itself. It
follows Castro and Liskov's Practical Byzantine Fault Tolerance (PBFT), in the version of 2002 that
needs no signatures.

## Run it
Build the replica and start it in one terminal. It's member 0 of a group of four, and `TOKENS` gives
members 1 to 3 the tokens that they sign in with.

```sh
stet build
TOKENS=1:token-1,2:token-2,3:token-3 tmp/main --listen 127.0.0.1:9000 --data "$(mktemp -d)"
```

Once it says that it's listening, paste this function into bash in another terminal. It signs in as
a member, sends one line, and prints the reply.

```bash
say() {
  exec 3<>/dev/tcp/127.0.0.1/9000
  printf 'HELLO token-%s\n%s\nBYE\n' "$1" "${*:2}" >&3  # Any unknown command ends a session.
  sed '1d; $d' <&3                                      # Leave out the replies to HELLO and BYE.
}
```

Then paste these lines, whose comments show what they print. Member 1 leads, and is caught proposing
two requests for position 1 of the log. The first one commits, and members 2 and 3 then replace the
leader. The last line shows the replica's own messages.

```bash
say 1 PROPOSE 0 1 pay-ann            # OK proposed
say 1 PROPOSE 0 1 pay-bob            # ERR contradiction
say 2 PREPARE 0 1 pay-ann            # OK prepared
say 1 COMMIT 0 1 pay-ann             # OK prepared
say 2 COMMIT 0 1 pay-ann             # OK committed
say 2 REPORT 1 COMMIT 0 1 pay-ann    # WAIT view
say 3 REPORT 1                       # OK reported
say 2 PLAN 1 pay-ann                 # OK accepted
say 3 CONTRADICTIONS                 # OK 1
                                     # 1 1 votes 0 1 pay-ann pay-bob
say 3 FOLLOW                         # OK following
                                     # SAY 1 PREPARE 0 1 pay-ann
                                     # SAY 2 COMMIT 0 1 pay-ann
                                     # SAY 3 REPORT 1 COMMIT 0 1 pay-ann
                                     # SAY 4 PREPARE 1 1 pay-ann
```

Ctrl-C stops the replica. `--data` is the folder for its state, `data` by default, so use the same
one to carry on and a new one to start over. `--members` is the size of the group with the replica,
from 4 (the default) to 64. Use random tokens if others can reach the port.

## What's proved, and what's only tested
The compiler proves these for every message, in any order, starting from an empty data folder:
- Nothing commits without matching votes from more than two thirds of the members, each counted
  once. What has committed never changes.
- The replica never backs two requests for one position under one leader.
- It never accepts a new leader's plan that drops a request which it has committed.
- Fewer than a third of the members can't change the leader by themselves.
- An honest member is never listed. One who contradicts its own message is, if the replica kept it.
- A message counts only as the word of the member that its session signed in as.

These are only tested:
- A whole group of such replicas agrees on one log, and accepts an honest leader's plan.
- What the replica has said and acknowledged survives a crash or a power loss.
- Lines are read correctly, and replies have the right text.
- A liar can't take more than its share of the time or the memory, except as the limits below say.

`stet prove` checks the proofs, and `stet test --scripts` runs the tests. The rest of this page is
for reference. It covers [the protocol](#the-protocol), [catching up](#catching-up),
[the limits](#limits), [the proofs and tests in detail](#the-proofs-and-tests-in-detail) and
[where things are](#where-things-are) in the code.

## The protocol
Callers send lines of text, and get a reply to each. A *view* is one leader's term, from 0 to
1,000,000,000. Of n members, `1 + view % (n - 1)` leads, so the replica never does. A *position* is
a place in the log, from 1 to 10,000. A *request* is up to 64 printable ASCII characters with no
spaces, and `-` is the one that does nothing. A *quorum* is more than two thirds of the members,
counting the replica. The group survives f liars, where f is `(n - 1) / 3`.

| Line | What it does |
|-|-|
| `HELLO token` | Signs the session in. It has to come first. |
| `PROPOSE view position request` | The leader's proposal, which is also its vote to prepare. The replica votes to prepare it. |
| `PREPARE view position request` | Once a quorum has prepared the proposal, the replica votes to commit it. |
| `COMMIT view position request` | Once it and the rest of a quorum have voted so, the request is committed. |
| `REPORT view vote…` | Asks for a new view. Each vote is one of the member's earlier lines, as above. When f + 1 callers have asked for a view or later ones, the replica moves there and reports too. |
| `PLAN view request…` | The new leader's history from position 1 on, as a proposal for each position. |
| `DECIDED position request…` | The member's vote that the position is settled for good. Any further requests are for the next positions. See Catching up. |
| `STATUS` | Gives the group's size, the quorum, the view, its leader, and `active` or `changing`. |
| `LOG` | Gives `OK n`, and then n committed positions with their requests. |
| `DISSENT` | Gives `OK n`, and then n lines of `member position request`, in order of member. Each is that member's lowest `DECIDED` that differs from the log. |
| `CONTRADICTIONS [after]` | Gives `OK n`, and then up to 1,000 lines of `number member what`. |
| `FOLLOW [after]` | From then on, the session also gets the replica's own messages, as `SAY number message`. They start after that number, or else at the first. |

A report needs, at each position, the member's latest `COMMIT` and its latest vote for each request.
A plan is accepted if it keeps all that the replica has settled on, a quorum has reported, and at
each position the reports show one of these:
- A quorum reports no `COMMIT`. Then the plan may have `-` there, or end before it.
- Someone reports a `COMMIT` of the plan's request, a quorum reports no other `COMMIT` from that
  view or later, and f + 1 report a vote for the request from that view or later.

| Reply | Meaning |
|-|-|
| `OK unproposed`, `proposed`, `prepared`, `committed` | The vote counted, and its position has got this far in this view. For a `DECIDED`, `OK committed` means that all of its requests are in the log. |
| `OK reported`, `OK accepted` | The report is for the current view, or the plan has begun it. |
| `WAIT view` | It's kept, and will count when its view comes. |
| `WAIT quorum` | The `DECIDED` is kept, and one of its requests isn't in the log yet. |
| `WAIT reports`, `WAIT unsupported position` | The plan is kept, and checked again at each report. Send it again to see how it stands. |
| `ERR unsupported position` | Everyone has reported, and the plan is refused. |
| `ERR drops position` | The plan is refused, since it lacks a settled request. This is the lowest such position. |
| `ERR decided` | The replica has settled on another request. The `DECIDED` is kept, and so is a `PROPOSE` that it would otherwise have backed. |
| `ERR stale` | Its view is over, so it's kept only as evidence. |
| `ERR contradiction` | The member said otherwise before. Its first word stands, and it's listed. |
| `ERR not_leader`, `ERR bad` | Only that view's leader may send it, or an argument is wrong. |
| `ERR quota` | What's left of the member's `--quota` of saved votes can't cover the line. It's 1,000,000 by default. |
| `ERR down` | It may not have been saved. It's always safe to send a line again. |
| `ERR hello`, `token`, `unknown`, `long`, `busy` | The session is closed, for no `HELLO`, a wrong token, an unknown command, a line that's too long, or too many sessions. |

A contradiction is `votes view position first second` for two requests in one round, `reports view`
or `plans view` for two different ones, or `denies view vote` for a report that hides a vote. That
vote may have come alone or in any of the member's reports, before or after the one that hides it.
Two `DECIDED` votes for different requests at one position are `decides position first second`.

A message is *refused* if it gets `ERR not_leader` or `ERR quota`. So is a vote that's left out of a
reworded report for lack of quota. It isn't kept, takes no quota, and isn't held against later
messages. But if keeping it would have listed its member, and that member has no line yet, it gets
one of the lines that keeping it would have given. A `PROPOSE` or `PLAN` from a member who doesn't
lead that view is no contradiction in itself. It's compared as that member's own votes to prepare,
and never with the leader's words. A line that gets `ERR bad` is no evidence.

## Catching up
A lying leader can tell the replica one request and the others another. `DECIDED` lets it fill the
gap. It has no view, and counts at once, even while the view is changing. Each example here starts
with a new replica.

```bash
say 1 PROPOSE 0 1 pay-bob            # OK proposed
say 2 DECIDED 1 pay-ann              # WAIT quorum
say 3 DECIDED 1 pay-ann              # OK committed
say 1 DECIDED 1 pay-bob              # ERR decided
say 3 DISSENT                        # OK 1
                                     # 1 1 pay-bob
say 3 FOLLOW                         # OK following
                                     # SAY 1 PREPARE 0 1 pay-bob
                                     # SAY 2 DECIDED 1 pay-ann
```

The replica has *settled* on a request if it has it in its log at that position, or has said
`DECIDED` for it. It then never backs, votes to commit, or commits another there.
- It says `DECIDED` once for a position: when f + 1 callers have sent it for a request and it hasn't
  settled on another, or when one caller has and the request is in its log. So it never goes first.
- The request enters the log once a quorum, with the replica among them, has said `DECIDED` for it,
  whatever the replica had backed. These votes are never added to votes to prepare or commit.
- A `DECIDED` can't be in a report, and is no support for a plan. It's never compared with the
  member's other messages, since an honest member may have been lied to. Dissent lists nobody.

One line can carry a whole log. Its first request is for the given position, the second for the
next, and so on.

```bash
say 2 DECIDED 1 a b c                # WAIT quorum
say 3 DECIDED 2 b c                  # OK committed
say 3 DECIDED 1 a b c d              # WAIT quorum
say 3 LOG                            # OK 3
                                     # 1 a
                                     # 2 b
                                     # 3 c
```

- The requests are taken in order, and each costs and does what it would alone. One that gets
  `ERR contradiction` or `ERR decided` doesn't stop the rest.
- The line gets one reply, the first of these that any of its requests gets: `ERR quota`,
  `ERR contradiction`, `ERR decided`, `WAIT quorum`, `OK committed`.
- A line that gets `ERR quota` is refused whole, like any other message, so none of it is kept. A
  shorter one may still fit.
- A line with no request, a malformed one, or one past position 10,000 gets `ERR bad`, and none of
  it counts.
- The replica's own `SAY` lines have one position each.

## Limits
**Give the replica members × (1,500 bytes × quota + 250 MB) of memory.** For a group of four and the
default quota, that's `STET_MEMORY=7G`. Without that setting, the limit is the container's or the
machine's. Each vote of a quota can take up to 1,000 bytes, with the contradictions that come of it,
and data may fill only three quarters of the limit. The rule has room for every member's full quota
and its sessions, so f liars can't fill the memory, whatever the honest members have used. It leaves
one member's part for the replica's own votes and reports, which many changes of view can outgrow
(see below). With less, a liar may leave the others with `ERR down`, until a restart with more.

**Each of n members gets 1/n of the replica's time,** and may run a second ahead of that. It covers
whatever the member's sessions send, whatever the reply, and their `SAY` lines. A member that's past
its share waits, for a query too and even if the replica is idle, and then gets the same answers. So
in a large group, use `FOLLOW` and don't poll. A line isn't interrupted, so the others may wait
about a second behind the longest. Two things are outside the shares:
- Receiving, saving and answering a vote, if its member sends them one at a time.
- Connections themselves, and what's sent before `HELLO` or after the replica has ended a session.
  Anyone who can reach the port can slow the replica that way, with or without a token.

**The replica may have to sit a view out.** A plan that lacks a settled request gets `ERR drops`,
even if the group decided that request after the plan was made. That can happen to an honest
leader's plan, if the others' `DECIDED` votes get here before the view begins. The replica then
casts no vote to prepare or commit in that view, but it still catches up.

**A report may have 100,000 votes,** and a longer one gets `ERR bad`. A lying leader can push an
honest report past that. Each time it leads, it can propose 10,000 new requests, and every later
report needs the member's vote for each. After eleven such views, an honest member's whole report
gets `ERR bad`, and a shortened one gets it listed. The group can't change its leader any more, and
has to start over with new data folders. The replica's own report is always whole, whatever its
size.

**An honest group runs out of quota too,** since none is ever given back. A change of view takes
about two votes from each member for each position in use: one in its report, and one in the new
view. With 10,000 positions that's 20,000, so the default quota lasts for 49 changes. At view 50,
the reports and the plan get `ERR quota`, with no earlier warning, and the leader can't change. To
go on, restart on the same data folder with a larger quota, such as `--quota 2000000`, and the
memory for it. Then send the refused lines again.

**A change of view costs memory that's never freed.** With a full log of the longest requests, the
replica's own report takes about 3 MB. No quota covers that, so f + 1 callers who keep asking for
new views can fill the memory, and then any message that adds data gets `ERR down`. With the
callers' reports and the plan, which do count against their quotas, a change of view takes about
20 MB in a group of four.

**A data file that loses its end can make the replica forget a vote.** If a killed replica's file
later loses its last record, that looks like a crash in the middle of a write. So the replica
starts, and may back a second request at that position.

## The proofs and tests in detail
The numbers are those of the rules in NOTES.md. Each is proved for every message, in any order.

1. A request enters the log only when more than two thirds of the whole group have voted to prepare
   it and to commit it, or have said `DECIDED` for it, each counted once. The replica is one of
   them. It never changes after that.
2. The replica never changes the request that it backs at a position in a view, and queues for its
   followers only the votes that it has cast. It votes to prepare or commit only in its current
   view, and only once that has begun. The view never goes back. A `PREPARE` or a `COMMIT` can't
   make it back anything but the proposal on record for that position and view. It's only tested
   that whatever it backs came from the leader.
3. A view begins only with a plan that keeps all that the replica has settled on, whatever the
   reports say. Once a request has committed, the replica never votes for another in its place.
4. The view changes only when f + 1 callers have each asked for it or a later one, and then it does.
   The replica's own report shows all of its earlier votes to prepare and commit, and makes none up.
   A view begins only with a plan that passes the check on that view's reports, one from each member
   who has sent one. So the plan keeps a request that committed at another member, on two
   assumptions: all but f of those who voted to commit it still report so, and at most f members
   report a later vote for another request there.
5. An honest member is never listed, whatever its quota. That's one with at most one request in a
   round, one plan for a view and one `DECIDED` for a position, whose reports have its earlier votes
   and no others. It may split and repeat its `DECIDED` votes among lines in any way. A member is
   listed if it names two requests in a round, sends two different reports or plans for a view,
   decides two requests at a position, or has a report that hides one of its votes, as long as the
   replica has kept the earlier of the two messages. The later one may be refused. Nothing kept is
   forgotten.
6. A message is taken as the word of the member that its session signed in as, and can't change
   another caller's votes, reports or plans, or get it listed. A wrong `HELLO` gets one of a few
   fixed lines. The code that runs after `HELLO` is given no token and can't read `TOKENS`, so no
   other reply depends on one. The proof says nothing of timing.
7. A message that gets `ERR not_leader` or `ERR quota` changes nothing but the list. It adds one
   line at most, and only for its own member, if that member has none.
8. Each `DECIDED` that the replica sends for a position names the same request, and its log has no
   other there. Whatever it settles on, f + 1 callers have sent `DECIDED` for, or have voted to
   commit in one round. From then on it never backs, votes to commit, or commits another there.

It's also proved that the replica makes progress, though not that it ever accepts a plan:
- A well-formed message is kept, or its member listed, unless only the leader may send it or the
  quota can't cover it.
- In a view that has begun, the replica backs a proposal that contradicts nothing, if it hasn't
  backed one at that position. Each vote takes the backed request as far as the quorums allow. Both
  stop only where it has settled on another request, which takes a caller's `DECIDED` there.
- After every message, the replica has said each `DECIDED` that's due, has logged each request that
  it and the rest of a quorum have decided, and has on record just each member's lowest dissent.
- Each vote that it casts is queued for its followers.

A `DECIDED` line costs 1 for each position that's new to its member, and is refused just when the
quota can't cover that. Otherwise each request becomes the member's word at its own position, unless
it had one there, and no other position changes. The line gets the reply that Catching up describes,
so `OK committed` means that all of its requests are in the log.

A session waits for its member's share before it parses a line, hands over a message, or makes a
batch of `SAY` lines. Each message that's saved is charged to its member.

**Where the proofs stop.** They're about calls that return, so they don't rule out a panic, which
saves nothing. They take the library's word for the store, and for which member a token belongs to.
Those about the replica's whole past, which include rules 5 and 8, start from an empty data folder.
They don't cover what an earlier build saved. `rules` in src/replica.stet has the ones that are also
checked on every change.

**Checked at run time, and not proved:** a caller's number is within the group when its vote is
counted, and the replica has already moved to a view when that view's plan passes.

**Only tested:**
- Reading a line, handing it to the right handler, and the text of each reply and `SAY` line. That
  includes which lines a listed member gets, and what they quote, and which position `ERR drops`
  gives.
- Which reply a message other than `DECIDED` gets, apart from `ERR not_leader` and `ERR quota`. So
  it's only tested that `OK committed` after a `COMMIT` means that the position is in the log.
- That a vote or a proposal inside a report doesn't count toward moving a request on.
- That the replica says `DECIDED` no more than once for a position, and that a line's requests give
  their `SAY` lines and contradictions in order of position.
- That a refused report is listed for two requests that it names in one round, and that rule 7 holds
  for the votes that are left out of a reworded report.
- Whose turn it is to lead, what a message other than `DECIDED` takes from a quota, and the limit on
  sessions.
- What a member is charged, how long it waits, and how many long lines it may hold. So it's only
  tested that a liar's flood keeps to its share, and doesn't hold up the others.
- That the largest messages can be saved in the largest group.
- The memory that a quota takes, which is measured for the costliest messages that are known.
- That the plan check accepts what an honest leader would send, and refuses a request that the
  leader has made up.
- That a plan that passes does begin its view, and that a plan or a vote that had to wait is taken
  up later.
- That the replica's own reports are queued, and that followers get all that's queued.
- That votes, commits, reports and the replica's own `DECIDED` survive a crash, by failing the disk
  at each write and sync. Dissent and a log that has caught up are read back after a power loss.
  The same failures leave a `DECIDED` line saved whole or not at all.
- That no token reaches the disk or the log, and that an earlier build's data opens and is checked.
- Agreement as a whole, and so rule 4's assumption. Real replicas run in groups of 4, 5, 6, 7 and 10
  against f liars who lead every view, on a network that loses and reorders messages. In groups
  of 4, 5, 7 and 10, they also run against liars who send `DECIDED`.

Who is listed is also compared with a plain model, on drawn votes, proposals, reports and plans in a
shuffled order, with quotas that run out. Another model gives every reply, `SAY` line, log entry and
dissent for drawn `DECIDED` votes, alone or several to a line, mixed with the votes of view 0.

## Where things are
- In src/, `round` counts votes, `tally` counts `DECIDED` votes and `plan` checks a plan.
- `replica` has the saved state and its rules. Its parts `voting`, `view_change`, `catching_up`,
  `denials` and `refusals` handle messages, and `upgrade` runs once on the first build's data. The
  terms and lemmas for its claims are in src/proofs/, and `conduct` defines an honest member.
- `protocol` reads and writes lines, `hello` signs a connection in, and `session` runs it within its
  member's `seats` and `shares`. `session/paying` says which work is charged where, and `queues`
  says how a member's sessions wait for each other.
- Each module's tests are beside it. `crashes`, `races` and `old_data` test the whole program on a
  simulated machine, the last with the folders in old_data/. `cluster` simulates a whole group, and
  `script` has the helpers that play lines to one replica.
- The scripts in test/ and slow/ run the built replica. Those in slow/ take minutes, and
  slow/largest_group.stet says how to run them.
- NOTES.md has the rules that must always hold, and the smaller ones that this page leaves out.
