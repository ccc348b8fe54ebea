// Charges a member for the processor time that one of its sessions uses.
import runtime
import ./group { Member }
import ./shares { Shares }

pub type Meter { last_reading: Duration, is_waived: Bool = false }

pub fn Meter.new() -> Meter { Meter { last_reading: session_time() } }

// This counts the session's changes to the store, but not its waits. There's no count in a
// simulation, where work takes no time.
fn session_time() -> Duration { (runtime.read(:cpu_micros) else 0) * 1us }

// Charges for all that the session has done since the last charge.
pub fn Meter.charge(edit self, member: Member) {
  reading = session_time()
  used = if @is_waived { 0s } else { reading - @last_reading }
  Shares.charge(member, Clock.monotonic() - used, used)
  self = Meter { last_reading: reading }
}

// Charges `used` now, and waives the next charge.
pub fn Meter.charge_only(edit self, member: Member, used: Duration) {
  Shares.charge(member, Clock.monotonic() - used, used)
  @is_waived = true
}

// A session that's stopped, as it is if memory runs out, never gets to read its meter. Its member
// then loses a second, which is more than almost any line takes.
pub unique type Deposit { member: Member } cleanup forfeit(member)

pub fn Deposit.new(member: Member) -> Deposit { Deposit { member } }
pub fn Deposit.refund(take self) { @cancel_cleanup() }

fn forfeit(member: Member) { Shares.charge(member, Clock.monotonic(), 1s) }
