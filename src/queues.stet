// The queues in which a member's sessions wait for each other. Each member has its own, so nobody
// waits behind another member.
//
// A session may join a queue during its turn in another, but only one that comes later in `Queue`.
// So no two sessions can each be waiting for the other. The turns nest like this:
//
//   A long line               holding > handling > saving (if it's a message) > waiting
//   A short report or plan    saving > waiting
//   Anything else             waiting
//
// A session joins `waiting` only if its member is past its share, and may do so at any depth.
import server/slots
import ./group { Member }

// What a session does in its turn.
pub type Queue =
  | holding   // It has a long line in memory, from reading it until the reply is made.
  | handling  // It parses a long line, and makes the reply.
  | saving    // It saves a message that may be costly, and pays for that.
  | waiting   // It sleeps until its member is within its share of the time.

// Runs `work` once one of the queue's places is free. Returns none if a shutdown comes first.
pub fn Queue.take_turn<R, E>(
  self,
  member: Member,
  places: fn() -> Int? = one_place,
  work: fn() -> R fails E,
) -> R? {
  slots.run_when_free("{@name} {member}", places, forever, work)
}

pub fn one_place() -> Int { 1 }
