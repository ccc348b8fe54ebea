// The lines that callers send, and the lines that they get. README.md describes them.
import ./group
import ./replica { Replica }

pub type Command = status

pub type ParseError =
  | unknown  // The first word isn't a command.
  | bad      // An argument is missing, extra, malformed or out of range.

// Returns the token in a session's first line.
pub fn parse_hello(line: [u8]) -> Str? { (try line.utf8()).strip_prefix("HELLO ") }

pub fn parse(line: [u8]) -> Command {
  text = line.utf8() else fail ParseError.unknown
  match text.words().list()[..] {
    ["STATUS"] => :status
    ["STATUS", ..] => fail ParseError.bad
    else => fail ParseError.unknown
  }
}

pub fn status_reply(replica: Replica) -> Text {
  members = replica.members()
  "OK members {members} quorum {group.quorum(members)} view {replica.view} "
    + "leader {group.leader(members, replica.view)}"
}
