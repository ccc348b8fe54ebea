// Gives each member an equal share of the store's time. The store makes one change at a time, so a
// liar with costly messages could otherwise hold up everyone else.
import ./group { GroupSize, max_members, Member }

// How far ahead of its share a member may get before its messages have to wait.
const allowance = 1s

pub shared port Shares = TimeShares { delay, charge }

pub type TimeShares {
  members: GroupSize,

  // When each member's share will have covered all the time that it has used.
  paid_off_at: [MonotonicTime; max_members] = [MonotonicTime.distant_past(); max_members],
}

pub fn TimeShares.new(members: GroupSize) -> TimeShares { TimeShares { members } }

// How long the member's next message has to wait.
pub fn TimeShares.delay(self, member: Member, now: MonotonicTime) -> Duration {
  max(@paid_off_at[member] - now - allowance * @members, 0s)
}

// Notes that one of the member's messages kept the store busy.
pub fn TimeShares.charge(edit self, member: Member, started: MonotonicTime, busy: Duration) {
  // No member is made to wait for what another has used.
  claim every other: Member {
    every now: MonotonicTime {
      other == member or @delay(other, now) == (old self).delay(other, now)
    }
  }

  @paid_off_at[member] = max(@paid_off_at[member], started) + busy * @members
}
