// Limits each member's open sessions, so that a liar can't take all of the listener's room.
import ./group { max_members, Member }

pub const max_sessions = 16

pub shared port Seats = SeatCounts { take_seat, leave_seat }

type SessionCount = Int where 0 <= it <= max_sessions
pub type SeatCounts { taken: [SessionCount; max_members] = [0; max_members] }

pub fn SeatCounts.new() -> SeatCounts { SeatCounts {} }

// However a session ends, its Seat is dropped, and that frees it.
pub unique type Seat { member: Member } cleanup Seats.leave_seat(member)

pub fn SeatCounts.take_seat(edit self, member: Member) -> Seat? {
  if @taken[member] == max_sessions { return none }
  @taken[member] += 1
  Seat { member }
}

fn SeatCounts.leave_seat(edit self, member: Member) { @taken[member] -= 1 }
