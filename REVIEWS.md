# Reviews

## 2027-01-07, at 6c0b6af
I found one bug, a wrong memory limit, and none in the agreement itself. All of this was tried on
the built replica.

- 4,500 random runs in groups of 4 to 10, with changes of view, lies and 6,000 kills, against a
  separate model. Every reply, `SAY` line, log and dissent matched, and so did who was listed.
- Each range's edges, odd text, lines of 10,000,000 bytes and one more, a line cut off by a close,
  a long line that arrives between `SAY` lines, idle sessions, strangers and wrong tokens.
- Kills while four sessions send `DECIDED` and one follows. Data that's cut short, damaged, missing,
  removed in use, opened twice through a link, or from each earlier build.
- Changes of view in a group of 64, with a full log and 21 liars' longest reports. Floods, 336
  stalled long lines, and an own report of 47 MB.

### Bugs
1. **One member's default quota can take about 740 MB, and NOTES.md says up to 600 MB.**
   - Input: in a group of four, member 3 sends `REPORT v` for each v from 1 to 99. Each has
     `COMMIT v-1 p request` at all 10,000 positions, with a new request of 64 characters every time.
     It then sends each of those 990,000 votes alone, with another request, for `ERR contradiction`.
   - Right answer: at most 600 MB. An operator needs that figure to give the replica enough memory
     that a liar can't stop it.
   - What it did: it held 587 MB after the reports, and 737 MB after the votes, with quota to spare.
     `STET_MEMORY=943718400` allows 675 MB of data. With that, the liar filled it, and member 1's
     `PROPOSE 0 2 x` got `ERR down`, before a restart and after it.

### For the owner to decide
These follow from rules or limits that README.md or NOTES.md gives, but could hurt a user.
- **An honest group runs out of quota.** With 10,000 positions in the log, each change of view takes
  about 20,000 from every member. At view 50, all three reports and the plan got `ERR quota`, so
  the leader couldn't change. It takes a restart with a larger `--quota`. README.md doesn't warn of
  this.
- **A member's share of the time doesn't cover queries, or reading its lines.** An honest member's
  1,000 votes took 0.1 s. They took 5 s while a liar's 16 sessions kept asking for a full `LOG`, and
  13 s while they kept sending reports of 8 MB that get `ERR bad`.
- **If a killed replica's file later loses its end, it may back a second request.** With the last 30
  bytes of its records cut off, it started, and gave `OK proposed` to `PROPOSE 0 20 b`, having
  backed `a` there. That looks just like a crash in the middle of a write. The same cut after a
  clean stop, and larger cuts, kept it from starting.
- **The known limits are as described.** An honest plan gets `ERR drops` if `DECIDED` votes overtake
  it. A report of 100,001 votes gets `ERR bad`. The replica's own reports have no quota, and 59
  views of new proposals took 3 GB with the quota raised. A `DECIDED` line that the quota covers
  only in part keeps nothing, where the ticket would keep that part, which is still open in NOTES.md.
