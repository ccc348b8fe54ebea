// The lines that callers send, and the lines that they get. README.md describes them.
import ./conduct { Conduct }
import ./evidence { Conflict }
import ./group { Member, View }
import ./replica { Answer, Broadcast, Replica }
import ./vote { Phase, Position, Request, Vote }

const page_size = 1_000

// A report has room for ten votes at every position, and a line for the longest report.
const max_report_votes = 10 * vote.max_position
pub const max_line_size = 100 * max_report_votes

pub type Command = say(Message) | ask(Query) | follow(after: Int)

// What a member says as its part in the agreement.
pub type Message =
  | vote(Vote)
  | report(view: View, votes: List<Vote>)
  | plan(view: View, requests: List<Request>)
  | decided(first: Position, requests: List<Request>)

pub type Query = status | log | dissent | contradictions(after: Int)

pub type ParseError =
  | unknown  // The first word isn't a command.
  | bad      // An argument is missing, extra, malformed or out of range.

// ## Reading

// Returns the token in a session's first line.
pub fn parse_hello(line: [u8]) -> Str? {
  claim if result is some(token) { line == "HELLO ".bytes + token.bytes }

  (try line.utf8()).strip_prefix("HELLO ")
}

pub spec fn is_well_formed(message: Message) -> Bool {
  match message {
    :report(view, votes) => every vote in votes { vote.view < view }
    :decided(first, requests) => vote.fits_in_log(first, requests)
    :vote(_) | :plan(_, _) => true
  }
}

pub fn parse(line: [u8]) -> Command {
  claim if succeeds and result is :say(message) { is_well_formed(message) }

  if not begins_with_command(line) { fail ParseError.unknown }
  text = line.utf8() else fail ParseError.bad

  // A line of very many short words is refused before it takes the memory to list them.
  if text.words().count() > 2 + 4 * max_report_votes { fail ParseError.bad }

  words = text.words().list()
  match words[..] {
    ["PROPOSE" | "PREPARE" | "COMMIT", ..] => :say(:vote(parse_vote(words)))
    ["REPORT", view, ..] => :say(parse_report(parse_new_view(view), words[2..]))
    ["PLAN", view, ..] => :say(parse_plan(parse_new_view(view), words[2..]))
    ["DECIDED", position, _, ..] => :say(parse_decided(parse_position(position), words[2..]))
    ["STATUS"] => :ask(:status)
    ["LOG"] => :ask(:log)
    ["DISSENT"] => :ask(:dissent)
    ["CONTRADICTIONS"] => :ask(:contradictions(0))
    ["CONTRADICTIONS", after] => :ask(:contradictions(parse_number(after)))
    ["FOLLOW"] => :follow(0)
    ["FOLLOW", after] => :follow(parse_number(after))
    else => fail ParseError.bad
  }
}

fn begins_with_command(line: [u8]) -> Bool {
  word = line.words().first() else return false
  word is "PROPOSE" | "PREPARE" | "COMMIT" | "REPORT" | "PLAN" | "DECIDED"
    or word is "STATUS" | "LOG" | "DISSENT" | "CONTRADICTIONS" | "FOLLOW"
}

fn parse_vote(words: [Str]) -> Vote {
  [phase, view, position, request] = words else fail ParseError.bad
  Vote {
    phase: Phase.all.first_where(known => known.word == phase) else fail ParseError.bad,
    view: parse_view(view),
    position: parse_position(position),
    request: parse_request(request),
  }
}

fn parse_report(view: View, words: [Str]) -> Message {
  var votes = List<Vote>()
  for four_words in words.chunks(4) {
    vote = parse_vote(four_words)
    if vote.view >= view { fail ParseError.bad }
    votes.push(vote)
  }

  :report(view, votes)
}

fn parse_plan(view: View, words: [Str]) -> Message {
  if words.size > vote.max_position { fail ParseError.bad }
  :plan(view, words.map(word => parse_request(word)))
}

fn parse_decided(first: Position, words: [Str]) -> Message {
  if first + words.size - 1 > vote.max_position { fail ParseError.bad }
  :decided(first, words.map(word => parse_request(word)))
}

// View 0 begins without a change of leader.
fn parse_new_view(word: Str) -> View {
  view = parse_view(word)
  if view == 0 { fail ParseError.bad }
  view
}

fn parse_number(word: Str) -> Int { word.parse_digits(10) else fail ParseError.bad }
fn parse_view(word: Str) -> View { View.of(parse_number(word)) else fail ParseError.bad }

fn parse_position(word: Str) -> Position {
  Position.of(parse_number(word)) else fail ParseError.bad
}

fn parse_request(word: Str) -> Request { Request.of(word) else fail ParseError.bad }

// ## Replying

// Gives the replica a member's message, and returns the reply.
pub fn deliver(edit replica: Replica, member: Member, message: Message) -> Text {
  proved require member != group.own_member, is_well_formed(message)
  claim replica.heard_only(old replica, member)

  // **An honest member is never listed,** whatever the others send, and in whatever order.
  claim every caller: Member {
    every honest: Conduct {
      if caller != group.own_member
          and (old replica).trusts(caller, honest)
          and (caller != member or is_true(message, honest)) {
        replica.trusts(caller, honest)
      }
    }
  }

  answer_text(match message {
    :vote(vote) => replica.hear_vote(member, vote)
    :report(view, votes) => replica.hear_report(member, view, votes)
    :plan(view, requests) => replica.hear_plan(member, view, requests)
    :decided(first, requests) => replica.hear_decided(member, first, requests)
  })
}

spec fn is_true(message: Message, honest: Conduct) -> Bool {
  match message {
    :vote(vote) => honest.has_cast(vote)
    :report(view, votes) => honest.may_report(view, votes)
    :plan(view, requests) => honest.has_planned(view, requests)
    :decided(first, requests) => honest.has_decided(first, requests)
  }
}

fn answer_text(answer: Answer) -> Text {
  match answer {
    :counted(stage) => "OK {stage.name}"
    :reported => "OK reported"
    :accepted => "OK accepted"
    :logged => "OK committed"
    :early => "WAIT view"
    :no_quorum => "WAIT quorum"
    :too_few_reports => "WAIT reports"
    :unsupported(position, false) => "WAIT unsupported {position}"
    :unsupported(position, true) => "ERR unsupported {position}"
    :drops(position) => "ERR drops {position}"
    :settled_on_another => "ERR decided"
    :stale => "ERR stale"
    :not_leader => "ERR not_leader"
    :contradiction => "ERR contradiction"
    :over_quota => "ERR quota"
  }
}

pub fn reply_to(replica: Replica, query: Query) -> Text {
  match query {
    :status => status(replica)
    :log => listing(replica.log.all().map(row => "{row.key()} {row.value().request}"))
    :dissent => {
      rows = replica.dissent.all()
      listing(rows.map(row => "{row.key()} {row.value().position} {row.value().request}"))
    }
    :contradictions(after) => {
      page = replica.evidence.listed.all().after(after).limit(page_size)
      listing(page.map(row => "{row.key()} {row.value().member} {describe(row.value().conflict)}"))
    }
  }
}

fn status(replica: Replica) -> Text {
  members = replica.members()
  activity = if replica.is_active { "active" } else { "changing" }
  "OK members {members} quorum {group.quorum(members)} view {replica.view} "
    + "leader {group.leader(members, replica.view)} {activity}"
}

fn describe(conflict: Conflict) -> Text {
  match conflict {
    :votes(view, position, first, second) => "votes {view} {position} {first} {second}"
    :reports(view) => "reports {view}"
    :plans(view) => "plans {view}"
    :denies(view, vote) => "denies {view} {vote_text(vote)}"
    :decides(position, first, second) => "decides {position} {first} {second}"
  }
}

fn listing(lines: [Text]) -> Text {
  var reply = "OK {lines.size}"
  for line in lines { reply.add("\n{line}") }
  reply
}

// ## Broadcasting

// Returns the line for the replica's next message after a number, or none if there's none yet.
pub fn broadcast_after(replica: Replica, after: Int) -> Text? {
  if after >= replica.outbox.size() { return none }
  number = after + 1
  message = replica.outbox.get(number) else panic("the outbox has no gaps")
  "SAY {number} {broadcast_text(replica, message)}"
}

fn broadcast_text(replica: Replica, message: Broadcast) -> Text {
  match message {
    :vote(vote) => vote_text(vote)
    :report(view) => {
      report = replica.reports.get((group.own_member, view)) else panic("reports are kept")
      "REPORT {view}" + report.votes().map(vote => " {vote_text(vote)}").join("")
    }
    :decided(position, request) => "DECIDED {position} {request}"
  }
}

fn vote_text(vote: Vote) -> Text {
  "{vote.phase.word} {vote.view} {vote.position} {vote.request}"
}
