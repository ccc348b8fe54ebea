// What members vote on, and what a vote says.
import ./group { View }

// The protocol has no checkpoints, so a report or a plan covers the whole log in one message.
pub const max_position = 10_000

// A place in the log.
pub type Position = Int where 1 <= it <= max_position

// The replica doesn't look inside a request. There's room for a SHA-256 digest in hex.
pub type Request = Text where is_request(it)

fn is_request(text: Str) -> Bool { 1 <= text.size <= 64 and text.bytes.all(c => c is '!'..='~') }

// There's a position for each of the requests, counting from `first`.
pub spec fn fits_in_log(first: Position, requests: [Request]) -> Bool {
  first + requests.size - 1 <= max_position
}

// A leader's proposal is also its vote to prepare.
pub table Phase | word: Str {
  propose       | "PROPOSE"
  prepare       | "PREPARE"
  commit        | "COMMIT"
}

pub data Vote { phase: Phase, view: View, position: Position, request: Request }

// Whoever has cast this vote has cast the other too, since a vote to commit follows one to prepare.
pub spec fn Vote.implies(self, other: Vote) -> Bool {
  @view == other.view
    and @position == other.position
    and @request == other.request
    and (@phase is :commit or other.phase is not :commit)
}
