// Gives each member an equal share of the replica's time. It does one thing at a time, so a liar
// with costly lines could otherwise hold up everyone else.
import tasks
import ./group { GroupSize, max_members, Member }
import ./queues { Queue }

// How far ahead of its share a member may get before its lines have to wait.
const allowance = 1s

pub shared port Shares = TimeShares { delay, charge }

pub type TimeShares {
  members: GroupSize,

  // When each member's share will have covered all the time that it has used.
  paid_off_at: [MonotonicTime; max_members] = [MonotonicTime.distant_past(); max_members],
}

pub fn TimeShares.new(members: GroupSize) -> TimeShares { TimeShares { members } }

// How long the member's next line has to wait.
pub fn TimeShares.delay(self, member: Member, now: MonotonicTime) -> Duration {
  max(@paid_off_at[member] - now - allowance * @members, 0s)
}

// Notes that one of the member's sessions kept the replica busy.
pub fn TimeShares.charge(edit self, member: Member, started: MonotonicTime, busy: Duration) {
  // No member is made to wait for what another has used.
  claim every other: Member {
    every now: MonotonicTime {
      other == member or @delay(other, now) == (old self).delay(other, now)
    }
  }

  @paid_off_at[member] = max(@paid_off_at[member], started) + busy * @members
}

pub fn is_past_share(member: Member) -> Bool { Shares.delay(member, Clock.monotonic()) > 0s }

// Returns false if a shutdown ended the wait. A member's sessions wait in line, so that each sees
// what the one before it has used.
pub fn wait_for_share(member: Member) -> Bool {
  if not is_past_share(member) { return true }

  Queue.waiting.take_turn(member, () => {
    while is_past_share(member) {
      if tasks.sleep(Shares.delay(member, Clock.monotonic())) is not :woke { return false }
    }

    true
  }) else false
}
