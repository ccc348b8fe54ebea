# Reviews

## 2027-01-07, at 6c0b6af
I found one bug, a wrong memory limit, and none in the agreement itself. All of this was tried on
the built replica.

- 4,500 random runs in groups of 4 to 10, with changes of view, lies and 6,000 kills, against a
  separate model. Every reply, `SAY` line, log and dissent matched, and so did who was listed.
- Each range's edges, odd text, lines of 10,000,000 bytes and one more, a line cut off by a close,
  a long line that arrives between `SAY` lines, idle sessions, strangers and wrong tokens.
- Kills while four sessions send `DECIDED` and one follows. Data that's cut short, damaged, missing,
  removed in use, opened twice through a link, or from each earlier build.
- Changes of view in a group of 64, with a full log and 21 liars' longest reports. Floods, 336
  stalled long lines, and an own report of 47 MB.

### Bugs
1. **One member's default quota can take about 740 MB, and NOTES.md says up to 600 MB.**
   - Input: in a group of four, member 3 sends `REPORT v` for each v from 1 to 99. Each has
     `COMMIT v-1 p request` at all 10,000 positions, with a new request of 64 characters every time.
     It then sends each of those 990,000 votes alone, with another request, for `ERR contradiction`.
   - Right answer: at most 600 MB. An operator needs that figure to give the replica enough memory
     that a liar can't stop it.
   - What it did: it held 587 MB after the reports, and 737 MB after the votes, with quota to spare.
     `STET_MEMORY=943718400` allows 675 MB of data. With that, the liar filled it, and member 1's
     `PROPOSE 0 2 x` got `ERR down`, before a restart and after it.

### For the owner to decide
These follow from rules or limits that README.md or NOTES.md gives, but could hurt a user.
- **An honest group runs out of quota.** With 10,000 positions in the log, each change of view takes
  about 20,000 from every member. At view 50, all three reports and the plan got `ERR quota`, so
  the leader couldn't change. It takes a restart with a larger `--quota`. README.md doesn't warn of
  this.
- **A member's share of the time doesn't cover queries, or reading its lines.** An honest member's
  1,000 votes took 0.1 s. They took 5 s while a liar's 16 sessions kept asking for a full `LOG`, and
  13 s while they kept sending reports of 8 MB that get `ERR bad`.
- **If a killed replica's file later loses its end, it may back a second request.** With the last 30
  bytes of its records cut off, it started, and gave `OK proposed` to `PROPOSE 0 20 b`, having
  backed `a` there. That looks just like a crash in the middle of a write. The same cut after a
  clean stop, and larger cuts, kept it from starting.
- **The known limits are as described.** An honest plan gets `ERR drops` if `DECIDED` votes overtake
  it. A report of 100,001 votes gets `ERR bad`. The replica's own reports have no quota, and 59
  views of new proposals took 3 GB with the quota raised. A `DECIDED` line that the quota covers
  only in part keeps nothing, where the ticket would keep that part, which is still open in NOTES.md.

## 2027-01-07, at eaad4e4
I looked where the review above didn't, and found two more bugs. In both, one liar holds up the
honest members. I found no wrong answer and no lost data. All of this was tried on the built replica.

- Reports of 100,000 votes in odd shapes: all at one position, all in one round, each in its own
  view, and in falling order. Each was kept, refused and reworded. Rewordings that outrun the quota.
- 1,045 random runs with small quotas, and restarts that change the quota. Each `CONTRADICTIONS`
  line quoted what its member had really sent. A twin that never got the refused messages gave the
  same replies, `SAY` lines, log and dissent. Pages of a list of 2,500 lines.
- A disk that refuses writes and then recovers, floods under a memory limit, followers that stop
  reading, pipelined lines with a half-close, and a shutdown during a flood.
- Odd forms of `TOKENS` and `--quota`, Unicode spaces, and tokens and requests that look like HTTP.
- A failing plan in a group of 64, made to be costly for the honest members who report after it.
  Their reports took under a second each. README.md's 20 MB for a change of view is about right.

### Bugs
1. **One reworded report stops all voting for over a minute, if the quota runs out partway through
   it.** This needs no special settings.
   - Input: in a group of four, member 3 sends `PLAN v` with 10,000 `a`s for the 94 views 23, 26, …,
     302, and then `REPORT 20` with `COMMIT 19 p a` at all 10,000 positions. That takes 2 s, and
     leaves it 49,905 of its quota. It then sends `REPORT 20` again, a line of 1.8 MB, with
     `PREPARE v p a` for each v from 10 to 18 and each p, followed by the same `COMMIT`s. Two seconds
     later, member 1 sends `PROPOSE 0 1 x`.
   - Right answer: both replies within about a second. Without the plans, the quota covers the same
     line, and it takes 0.2 s. NOTES.md gives each member 1/n of the time, and a second ahead of that.
   - What it did: the report took 80 s, and member 1 waited 78 s for `OK proposed`. When a second
     session of the liar's also sent the line with `COMMIT` for `PREPARE`, member 1 waited 166 s.
     Nobody was listed, and `STATUS` still answered at once.
   - A shorter way to see it: leave out the plans, and start with `--quota 15001`. A rewording of
     100,000 votes then took 14 s. It took 42 s with 30001, and 0.1 s with 10001.
2. **Under a memory limit, a liar's flood all but stops the honest members,** though the saved data
   is well within the limit.
   - Input: a group of four, with `STET_MEMORY=900M`. Member 3 sends `PLAN v` with 10,000 new requests
     of 64 characters for the 99 views 26, 29, …, 320, after which the replica holds 418 MB. Then 16 of
     its sessions keep sending one `REPORT 11`, with `COMMIT v p request` for each v from 0 to 9 and
     each p, and new requests of 64 characters. Each signs in again if it's cut off. After 10 s,
     member 1 sends 1,000 votes, one at a time.
   - Right answer: the liar gets `ERR quota` and is held to its quarter of the time. With no memory
     limit that's what happens, and the 1,000 votes take 0.7 s.
   - What it did: member 1 got 24 votes through in 62 s. The liar's sessions were reset 1,072 times
     with no reply, and the log said `task stopped: Memory`. With 800M, about 100 votes went through
     in 60 s. It didn't happen with 1G, or with four sessions. This is far slower than the floods of
     queries and bad lines in the review above, which let 1,000 votes through in 13 s.
