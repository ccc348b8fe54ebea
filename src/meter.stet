// Charges a member for the processor time that one of its sessions uses.
import runtime
import ./group { Member }
import ./shares { Shares }

pub type Meter { last_reading: Duration }

pub fn Meter.new() -> Meter { Meter { last_reading: session_time() } }

// This counts the session's changes to the store, but not its waits. There's no count in a
// simulation, where work takes no time.
fn session_time() -> Duration { (runtime.read(:cpu_micros) else 0) * 1us }

// Charges for all that the session has done since the meter was last read.
pub fn Meter.charge(edit self, member: Member) {
  reading = session_time()
  charge_for(member, reading - @last_reading)
  @last_reading = reading
}

// Charges nothing for all that the session has done since the meter was last read.
pub fn Meter.waive(edit self) { @last_reading = session_time() }

// Charges for work that has just ended.
pub fn charge_for(member: Member, used: Duration) {
  Shares.charge(member, Clock.monotonic() - used, used)
}

// A session that's stopped, as it is if memory runs out, never gets to read its meter. Its member
// then loses a second, which is more than almost any line takes.
pub unique type Deposit { member: Member } cleanup forfeit(member)

pub fn Deposit.new(member: Member) -> Deposit { Deposit { member } }
pub fn Deposit.refund(take self) { @cancel_cleanup() }

fn forfeit(member: Member) { Shares.charge(member, Clock.monotonic(), 1s) }
