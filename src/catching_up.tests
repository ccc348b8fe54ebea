import random
import ./script { commit_x, play, replica_after, replica_with_quota, send }

// ## Keeping a member's word

test "a member who decides two requests is listed once, and its first word stands" {
  _ = replica_after("""
    2 DECIDED 1 x -> WAIT quorum
    2 DECIDED 1 y -> ERR contradiction
    2 DECIDED 1 z -> ERR contradiction
    3 DECIDED 1 y -> WAIT quorum
    1 CONTRADICTIONS -> OK 1 | 1 2 decides 1 x y
    1 LOG -> OK 0
    1 FOLLOW -> OK following
    """)
}

test "each position that a member decides twice gets its own line" {
  _ = replica_after("""
    2 DECIDED 1 x -> WAIT quorum
    2 DECIDED 2 y -> WAIT quorum
    2 DECIDED 2 x -> ERR contradiction
    2 DECIDED 1 y -> ERR contradiction
    1 CONTRADICTIONS -> OK 2 | 1 2 decides 2 y x | 2 2 decides 1 x y
    """)
}

test "a DECIDED is never compared with a member's votes, reports or plans" {
  _ = replica_after("""
    2 COMMIT 0 1 y -> OK unproposed
    2 DECIDED 1 x -> WAIT quorum
    2 DECIDED 2 x -> WAIT quorum
    2 PREPARE 0 2 y -> OK unproposed
    2 PROPOSE 0 2 y -> ERR not_leader
    2 REPORT 1 COMMIT 0 1 y PREPARE 0 2 y -> WAIT view
    2 DECIDED 3 x -> WAIT quorum
    2 PLAN 1 y -> WAIT reports
    1 CONTRADICTIONS -> OK 0
    """)
}

test "only a member's first DECIDED for a position takes from its quota" {
  _ = replica_with_quota(1, """
    2 PREPARE 0 1 x -> OK unproposed
    2 DECIDED 1 x -> ERR quota
    3 DECIDED 1 x -> WAIT quorum
    3 DECIDED 1 x -> WAIT quorum
    3 DECIDED 1 y -> ERR contradiction
    3 DECIDED 2 x -> ERR quota
    1 DECIDED 0 x -> ERR bad
    1 DECIDED 10001 x -> ERR bad
    1 DECIDED 1 -> ERR bad
    1 REPORT 1 DECIDED 0 1 x -> ERR bad
    1 DISSENT 1 -> ERR bad
    1 LOG -> OK 0
    """)
}

test "a refused DECIDED isn't held against a later one" {
  var replica = replica_with_quota(0, "2 DECIDED 1 x -> ERR quota\n2 DECIDED 1 y -> ERR quota")
  replica.quota = 1
  play(edit replica, "2 DECIDED 1 z -> WAIT quorum\n1 CONTRADICTIONS -> OK 0")
}

test "a repeat is answered as things then stand" {
  _ = replica_after("3 DECIDED 1 x -> WAIT quorum\n{commit_x}\n3 DECIDED 1 x -> OK committed")
}

// ## Settling

// In a group of seven, this settles the replica on a request that isn't in its log.
fn settle(edit replica: Replica, position: Position, request: Request) {
  for member in 2..=4 {
    play(edit replica, "{member} DECIDED {position} {request} -> WAIT quorum")
  }
}

test "f callers can't make the replica say DECIDED, however often they send it, but one more does" {
  _ = replica_after(
    """
      2 DECIDED 1 x -> WAIT quorum
      3 DECIDED 1 x -> WAIT quorum
      3 DECIDED 1 x -> WAIT quorum
      5 DECIDED 1 y -> WAIT quorum
      6 DECIDED 2 x -> WAIT quorum
      1 FOLLOW -> OK following
      4 DECIDED 1 x -> WAIT quorum
      4 DECIDED 1 x -> WAIT quorum
      5 DECIDED 1 y -> ERR decided
      5 DECIDED 1 x -> ERR contradiction
      1 FOLLOW -> OK following | SAY 1 DECIDED 1 x
      1 LOG -> OK 0
      """,
    members: 7,
  )
}

test "one caller is enough for a request in the log, whichever comes first" {
  decided = "3 DECIDED 1 x"
  var replica = replica_after(
    each("{decided} -> WAIT quorum\n{commit_x}", "{commit_x}\n{decided} -> OK committed")
  )
  play(edit replica, """
    3 FOLLOW 2 -> OK following | SAY 3 DECIDED 1 x
    2 DECIDED 1 x -> OK committed
    3 FOLLOW 3 -> OK following
    """)
}

test "that's so for a request that commits just as a view begins" {
  _ = replica_after("""
    1 DECIDED 1 y -> WAIT quorum
    2 PROPOSE 1 1 y -> WAIT view
    3 PREPARE 1 1 y -> WAIT view
    2 COMMIT 1 1 y -> WAIT view
    3 COMMIT 1 1 y -> WAIT view
    2 REPORT 1 -> WAIT view
    3 REPORT 1 -> OK reported
    2 PLAN 1 -> OK accepted
    1 FOLLOW 1 -> OK following | SAY 2 PREPARE 1 1 y | SAY 3 COMMIT 1 1 y | SAY 4 DECIDED 1 y
    """)
}

test "a proposal of another request is kept, but isn't backed by it or by a later vote" {
  var replica = script.new_replica(7)
  settle(edit replica, 1, "x")
  play(edit replica, """
    1 PROPOSE 0 1 y -> ERR decided
    1 PROPOSE 0 1 y -> ERR decided
    2 PREPARE 0 1 y -> OK unproposed
    1 COMMIT 0 1 y -> OK unproposed
    1 PROPOSE 0 1 x -> ERR contradiction
    2 PROPOSE 1 1 y -> WAIT view
    1 PROPOSE 0 2 y -> OK proposed
    1 FOLLOW -> OK following | SAY 1 DECIDED 1 x | SAY 2 PREPARE 0 2 y
    """)
}

test "a request that the replica had backed or prepared gets no further once another is settled" {
  (preparers, stage) = each((1, "proposed"), (4, "prepared"))
  var replica = replica_after("1 PROPOSE 0 1 y -> OK proposed", members: 7)
  for member in 1..=preparers { _ = send(edit replica, member, "PREPARE 0 1 y") }
  settle(edit replica, 1, "x")

  said = replica.outbox.size()
  for phase in ["PREPARE", "COMMIT"] {
    for member in 1..=6 { play(edit replica, "{member} {phase} 0 1 y -> OK {stage}") }
  }

  play(edit replica, """
    1 PROPOSE 0 1 y -> OK {stage}
    1 FOLLOW {said} -> OK following
    1 LOG -> OK 0
    """)
}

test "the replica still votes for the settled request, and its votes aren't added to the DECIDEDs" {
  var replica = script.new_replica(7)
  settle(edit replica, 1, "x")
  play(edit replica, """
    1 PROPOSE 0 1 x -> OK proposed
    5 PREPARE 0 1 x -> OK proposed
    6 PREPARE 0 1 x -> OK proposed
    2 PREPARE 0 1 x -> OK prepared
    1 COMMIT 0 1 x -> OK prepared
    5 COMMIT 0 1 x -> OK prepared
    6 COMMIT 0 1 x -> OK prepared
    2 DECIDED 1 x -> WAIT quorum
    2 COMMIT 0 1 x -> OK committed
    1 FOLLOW -> OK following | SAY 1 DECIDED 1 x | SAY 2 PREPARE 0 1 x | SAY 3 COMMIT 0 1 x
    """)
}

// ## Plans

// Has a group of seven move to view 1, with a quorum of empty reports.
fn ask_for_view_1(edit replica: Replica) {
  for member in 3..=6 { _ = send(edit replica, member, "REPORT 1") }
}

test "a plan is refused at the lowest settled position that it lacks, whether that's logged or not" {
  (logged, said) = each((2, 3), (3, 2))
  var replica = replica_after("1 PROPOSE 0 {logged} x -> OK proposed", members: 7)
  for phase in ["PREPARE", "COMMIT"] {
    for member in 1..=4 { _ = send(edit replica, member, "{phase} 0 {logged} x") }
  }

  settle(edit replica, said, "x")
  ask_for_view_1(edit replica)
  (requests, position) = each(("", 2), (" - y y", 2), (" - - x", 2), (" - x", 3), (" - x -", 3))
  play(edit replica, """
    1 LOG -> OK 1 | {logged} x
    2 PLAN 1{requests} -> ERR drops {position}
    """)
}

test "a waiting plan is refused for what's settled while it waits" {
  var replica = replica_after("2 PLAN 1 -> WAIT reports", members: 7)
  settle(edit replica, 1, each("x", "-"))
  ask_for_view_1(edit replica)
  play(edit replica, """
    1 STATUS -> OK members 7 quorum 5 view 1 leader 2 changing
    2 PLAN 1 -> ERR drops 1
    """)
}

test "a plan that has begun its view stays accepted, but its request stops if another is settled" {
  var replica = script.new_replica(7)
  ask_for_view_1(edit replica)
  play(edit replica, "2 PLAN 1 - -> OK accepted")
  settle(edit replica, 1, "x")
  for member in 1..=6 { play(edit replica, "{member} PREPARE 1 1 - -> OK proposed") }
  play(edit replica, """
    2 PLAN 1 - -> OK accepted
    1 FOLLOW -> OK following | SAY 1 REPORT 1 | SAY 2 PREPARE 1 1 - | SAY 3 DECIDED 1 x
    """)
}

test "a plan that keeps a settled request begins its view, if the reports support it" {
  var replica = script.new_replica(7)
  settle(edit replica, 1, "x")
  for member in 3..=6 { _ = send(edit replica, member, "REPORT 1 COMMIT 0 1 x") }
  play(edit replica, """
    2 PLAN 1 x -> OK accepted
    1 FOLLOW -> OK following | SAY 1 DECIDED 1 x | SAY 2 REPORT 1 | SAY 3 PREPARE 1 1 x
    """)
}

// ## Committing

test "a replica that was lied to catches up, and nobody is listed" {
  _ = replica_after("""
    1 PROPOSE 0 1 y -> OK proposed
    2 PREPARE 0 1 x -> OK proposed
    2 DECIDED 1 x -> WAIT quorum
    2 DECIDED 1 x -> WAIT quorum
    3 DECIDED 1 x -> OK committed
    1 DECIDED 1 y -> ERR decided
    1 LOG -> OK 1 | 1 x
    1 DISSENT -> OK 1 | 1 1 y
    1 CONTRADICTIONS -> OK 0
    1 FOLLOW -> OK following | SAY 1 PREPARE 0 1 y | SAY 2 DECIDED 1 x
    """)
}

test "the replica speaks after f + 1 callers, and commits with the vote that makes a quorum" {
  (members, to_speak, to_commit) = each((4, 2, 2), (5, 2, 3), (6, 2, 4), (7, 3, 4), (64, 22, 42))
  var replica = script.new_replica(members)
  for callers in 1..members {
    reply = send(edit replica, callers, "DECIDED 1 x")
    expect reply == if callers < to_commit { "WAIT quorum" } else { "OK committed" }
    expect replica.outbox.size() == if callers < to_speak { 0 } else { 1 }
  }
}

test "a decided request stops the one that was backed, isn't reported, and binds the next plan" {
  _ = replica_after("""
    1 PROPOSE 0 1 y -> OK proposed
    2 DECIDED 1 x -> WAIT quorum
    3 DECIDED 1 x -> OK committed
    2 PREPARE 0 1 y -> OK proposed
    2 REPORT 1 PREPARE 0 1 y -> WAIT view
    3 REPORT 1 -> OK reported
    2 PLAN 1 -> ERR drops 1
    1 CONTRADICTIONS -> OK 0
    1 FOLLOW -> OK following | SAY 1 PREPARE 0 1 y | SAY 2 DECIDED 1 x | SAY 3 REPORT 1 PREPARE 0 1 y
    """)
}

test "DECIDED votes count while the view is changing, but are no support for a plan" {
  _ = replica_after("""
    2 REPORT 1 -> WAIT view
    3 REPORT 1 -> OK reported
    2 DECIDED 2 x -> WAIT quorum
    3 DECIDED 2 x -> OK committed
    1 STATUS -> OK members 4 quorum 3 view 1 leader 2 changing
    1 LOG -> OK 1 | 2 x
    2 PLAN 1 - x -> WAIT unsupported 2
    1 FOLLOW -> OK following | SAY 1 REPORT 1 | SAY 2 DECIDED 2 x
    """)
}

test "a replica that sits a view out still catches up with it" {
  _ = replica_after("""
    2 PLAN 1 -> WAIT reports
    2 DECIDED 1 x -> WAIT quorum
    3 DECIDED 1 x -> OK committed
    2 REPORT 1 -> WAIT view
    3 REPORT 1 -> OK reported
    2 PLAN 1 -> ERR drops 1
    2 PROPOSE 1 2 y -> WAIT view
    2 DECIDED 2 y -> WAIT quorum
    3 DECIDED 2 y -> OK committed
    1 LOG -> OK 2 | 1 x | 2 y
    """)
}

test "a vote's reply says how far its round has got, even if its request is in the log" {
  _ = replica_after("""
    2 DECIDED 1 x -> WAIT quorum
    3 DECIDED 1 x -> OK committed
    3 COMMIT 0 1 x -> OK unproposed
    1 PROPOSE 0 1 x -> OK proposed
    2 PREPARE 0 1 x -> OK prepared
    2 COMMIT 0 1 x -> OK committed
    1 FOLLOW -> OK following | SAY 1 DECIDED 1 x | SAY 2 PREPARE 0 1 x | SAY 3 COMMIT 0 1 x
    """)
}

// ## Dissent

test "a DECIDED becomes dissent once the log has another request" {
  _ = replica_after("""
    3 DECIDED 1 z -> WAIT quorum
    2 DECIDED 1 x -> WAIT quorum
    1 DISSENT -> OK 0
    {commit_x}
    1 DISSENT -> OK 1 | 3 1 z
    1 FOLLOW -> OK following | SAY 1 PREPARE 0 1 x | SAY 2 COMMIT 0 1 x | SAY 3 DECIDED 1 x
    """)
}

test "all the callers together can't change the log, and their dissent is in order of member" {
  _ = replica_after("""
    {commit_x}
    3 DECIDED 1 y -> ERR decided
    2 DECIDED 1 y -> ERR decided
    1 DECIDED 1 y -> ERR decided
    1 LOG -> OK 1 | 1 x
    1 DISSENT -> OK 3 | 1 1 y | 2 1 y | 3 1 y
    1 CONTRADICTIONS -> OK 0
    1 FOLLOW -> OK following | SAY 1 PREPARE 0 1 x | SAY 2 COMMIT 0 1 x
    """)
}

test "a member's one line is for its lowest position, whichever the log gained first" {
  var replica = script.new_replica()
  for position in 1..=10 { _ = send(edit replica, 1, "DECIDED {position} y{position}") }
  for position in each([2, 10], [10, 2]) {
    for member in 2..=3 { _ = send(edit replica, member, "DECIDED {position} x") }
  }

  play(edit replica, "1 DISSENT -> OK 1 | 1 2 y2")
}

test "only a member's first word is dissent, and only from the log" {
  var replica = script.new_replica(7)
  settle(edit replica, 1, "x")
  play(edit replica, """
    1 DECIDED 1 y -> ERR decided
    2 DECIDED 1 y -> ERR contradiction
    1 DISSENT -> OK 0
    5 DECIDED 1 x -> OK committed
    1 DECIDED 1 x -> ERR contradiction
    1 DISSENT -> OK 1 | 1 1 y
    """)
}

// ## Several positions in one line

test "each request in a line counts at its own position, however the member splits them" {
  _ = replica_after("""
    2 DECIDED 2 b -> WAIT quorum
    3 DECIDED 1 a b c -> WAIT quorum
    1 LOG -> OK 1 | 2 b
    2 DECIDED 1 a b c -> OK committed
    1 CONTRADICTIONS -> OK 0
    1 FOLLOW -> OK following | SAY 1 DECIDED 2 b | SAY 2 DECIDED 1 a | SAY 3 DECIDED 3 c
    """)
}

test "a request that dissents doesn't stop those after it" {
  _ = replica_after("""
    2 DECIDED 2 b -> WAIT quorum
    3 DECIDED 2 b -> OK committed
    1 DECIDED 1 a x c -> ERR decided
    1 DISSENT -> OK 1 | 1 2 x
    2 DECIDED 3 c -> OK committed
    1 LOG -> OK 2 | 2 b | 3 c
    """)
}

test "nor does a contradiction, and each one gets its own line" {
  _ = replica_after("""
    2 DECIDED 1 a b -> WAIT quorum
    2 DECIDED 1 x y c -> ERR contradiction
    1 CONTRADICTIONS -> OK 2 | 1 2 decides 1 a x | 2 2 decides 2 b y
    3 DECIDED 1 a b c -> OK committed
    """)
}

test "none of a bad line counts, and a good one can end at the last position" {
  _ = replica_after("""
    2 DECIDED 9999 a b c -> ERR bad
    2 DECIDED 9999 a {"b".repeat(65)} -> ERR bad
    3 DECIDED 9999 a - -> WAIT quorum
    1 FOLLOW -> OK following
    2 DECIDED 9999 a - -> OK committed
    1 LOG -> OK 2 | 9999 a | 10000 -
    """)
}

test "a line settles each of its positions, and a proposal that was backed keeps its reply" {
  _ = replica_after("""
    1 PROPOSE 0 1 y -> OK proposed
    2 DECIDED 1 a b -> WAIT quorum
    3 DECIDED 1 a b -> OK committed
    1 PROPOSE 0 1 y -> OK proposed
    1 PROPOSE 0 2 y -> ERR decided
    1 FOLLOW -> OK following | SAY 1 PREPARE 0 1 y | SAY 2 DECIDED 1 a | SAY 3 DECIDED 2 b
    """)
}

test "a line pays only for the positions that are new to its member" {
  var replica = replica_with_quota(3, """
    2 DECIDED 1 a b -> WAIT quorum
    2 DECIDED 1 a b c -> WAIT quorum
    2 DECIDED 1 a b c -> WAIT quorum
    2 PREPARE 0 1 a -> ERR quota
    3 DECIDED 1 a b c -> OK committed
    """)

  replica.quota = 0
  play(edit replica, """
    2 DECIDED 1 a b c -> OK committed
    2 DECIDED 3 c -> OK committed
    2 DECIDED 3 c d -> ERR quota
    """)
}

test "a line that the quota covers only in part is refused whole, and costs nothing" {
  _ = replica_with_quota(3, """
    3 DECIDED 1 a b c -> WAIT quorum
    2 DECIDED 1 a b c d -> ERR quota
    1 LOG -> OK 0
    1 FOLLOW -> OK following
    2 DECIDED 1 x b c -> WAIT quorum
    1 LOG -> OK 2 | 2 b | 3 c
    1 CONTRADICTIONS -> OK 0
    """)
}

test "a member's refused lines list it once, and only if they contradict it" {
  _ = replica_with_quota(3, """
    2 DECIDED 2 b c d -> WAIT quorum
    2 DECIDED 1 a b c d -> ERR quota
    1 CONTRADICTIONS -> OK 0
    2 DECIDED 1 a b x y -> ERR quota
    2 DECIDED 1 a z -> ERR quota
    1 CONTRADICTIONS -> OK 1 | 1 2 decides 3 c x
    2 DECIDED 2 z -> ERR contradiction
    1 CONTRADICTIONS 1 -> OK 1 | 2 2 decides 2 b z
    """)
}

// ## Any votes, in any order
// The model is of view 0. It keeps a list of what everyone has said, and works the rest out from
// that each time.

const positions = 3

// `verb` is "DECIDED", or else a phase. The replica is member 0.
data Word { member: Int, verb: Text, position: Int, request: Text }

fn Word.line(self) -> Text {
  "{@verb}{if @verb == "DECIDED" { "" } else { " 0" }} {@position} {@request}"
}

// A member has one request at a position for its DECIDED, and one for all of its other votes.
fn Word.has_subject_of(self, other: Word) -> Bool {
  (@member, @position, @verb == "DECIDED")
    == (other.member, other.position, other.verb == "DECIDED")
}

type Model {
  members: Int,
  quota_left: List<Int>,
  words: List<Word> = [],
  log: Map<Int, Text> = Map(),
  lies: List<(Word, Text)> = [],   // A member's first word, and the first rival to it.
  replies: List<List<Text>> = [],  // For each line, what its words would have got alone.
}

// How many members have said one of these.
fn Model.count(self, verbs: [Str], position: Int, request: Str) -> Int {
  words = @words.filter(word => word.position == position and word.request == request)
  Set.of(words.filter(word => verbs.has(word.verb)).map(word => word.member)).size
}

fn Model.has_quorum(self, verbs: [Str], position: Int, request: Str) -> Bool {
  3 * @count(verbs, position, request) > 2 * @members
}

fn Model.own(self, verb: Str, position: Int) -> Text? {
  @words.first_where(
    word => word.member == 0 and word.verb == verb and word.position == position
  )?.request
}

fn Model.settled(self, position: Int) -> Text? { @log.get(position) else @own("DECIDED", position) }

fn Model.allows(self, position: Int, request: Str) -> Bool {
  @settled(position) is none or @settled(position) == request
}

fn Model.say(edit self, verb: Str, position: Int, request: Str) {
  if @own(verb, position) is none { @words.push(Word { member: 0, verb, position, request }) }
}

fn Model.act(edit self, position: Int, request: Str) {
  if not @allows(position, request) { return }

  if @count(["PROPOSE"], position, request) > 0 { @say("PREPARE", position, request) }
  if @own("PREPARE", position) == request
      and @has_quorum(["PROPOSE", "PREPARE"], position, request) {
    @say("COMMIT", position, request)
    if @has_quorum(["COMMIT"], position, request) { @log[position] = request }
  }

  callers = @count(["DECIDED"], position, request)
  if callers >= (@members - 1) / 3 + 1 or (callers >= 1 and @log.get(position) == request) {
    @say("DECIDED", position, request)
    if @has_quorum(["DECIDED"], position, request) { @log[position] = request }
  }
}

fn Model.hear(edit self, word: Word) -> Text {
  if @words.first_where(earlier => earlier.has_subject_of(word)) is some(first) {
    if first.request != word.request {
      if not @lies.any(lie => lie.0 == first) { @lies.push((first, word.request)) }
      return "ERR contradiction"
    }
  } else {
    if @quota_left[word.member] == 0 { return "ERR quota" }
    @quota_left[word.member] -= 1
  }

  position = word.position
  @words.push(word)
  for request in ["x", "y"] { @act(position, request) }

  if word.verb == "DECIDED" {
    if not @allows(position, word.request) { return "ERR decided" }
    return if @log.has(position) { "OK committed" } else { "WAIT quorum" }
  }

  backed = @own("PREPARE", position) else {
    return if word.verb == "PROPOSE" { "ERR decided" } else { "OK unproposed" }
  }

  if @own("COMMIT", position) is none { return "OK proposed" }
  is_committed = @log.get(position) == backed and @has_quorum(["COMMIT"], position, backed)
  if is_committed { "OK committed" } else { "OK prepared" }
}

// A line's words are heard one by one. But if it's refused, that's undone, apart from a first line
// on the list for its member.
fn Model.hear_line(edit self, words: [Word]) -> Text {
  var after = copy self
  replies = words.map(word => after.hear(word))
  if not replies.has("ERR quota") {
    self = after
  } else if not @lies.any(lie => lie.0.member == words[0].member) {
    @lies.extend(after.lies[@lies.size..].first_items(1))
  }

  @replies.push(replies)
  ["ERR quota", "ERR contradiction", "ERR decided", "WAIT quorum"].first_where(
    reply => replies.has(reply)
  ) else replies[0]
}

fn listing(lines: [Text]) -> Text { (["OK {lines.size}"] + lines).join("\n") }

fn Model.dissent(self) -> List<Text> {
  var words = @words.filter(word => {
    word.verb == "DECIDED" and @log.get(word.position) is some(logged) and logged != word.request
  })

  words.sort_by(word => (word.member, word.position))
  words.dedup_by(word => word.member)
  words.map(word => "{word.member} {word.position} {word.request}")
}

fn Model.expect_same_answers(self, edit replica: Replica) {
  entries = @log.map((position, request) => "{position} {request}")
  expect send(edit replica, 1, "LOG") == listing(entries.sorted())
  expect send(edit replica, 1, "DISSENT") == listing(@dissent())

  own = @words.filter(word => word.member == 0)
  said = List.filled_by(own.size, i => "\nSAY {i + 1} {own[i].line()}")
  expect send(edit replica, 1, "FOLLOW") == "OK following{said.join("")}"

  listed = List.filled_by(@lies.size, i => {
    (first, second) = @lies[i]
    kind = if first.verb == "DECIDED" { "decides" } else { "votes 0" }
    "{i + 1} {first.member} {kind} {first.position} {first.request} {second}"
  })

  expect send(edit replica, 1, "CONTRADICTIONS") == listing(listed)
}

// At each position the callers mostly vote for one request and mostly decide one, or else little
// would commit. Half the time, those are different.
fn draw_words(edit rng: random.Rng, members: Int) -> List<Word> {
  var words = List<Word>()
  for position in 1..=positions {
    (voted, decided) = (rng.below(2), rng.below(2))
    for member in 1..members {
      for verb in [if member == 1 { "PROPOSE" } else { "PREPARE" }, "COMMIT", "DECIDED"] {
        for _ in 0..[0, 1, 1, 1, 1, 2, 2][rng.below(7)] {
          usual = if verb == "DECIDED" { decided } else { voted }
          request = ["x", "y"][if rng.below(10) == 0 { 1 - usual } else { usual }]
          words.push(Word { member, verb, position, request })
        }
      }
    }
  }

  rng.shuffle(edit words)
  words
}

// Goes on from a DECIDED with the member's words for the next positions, as far as it has any, and
// now and then changes one. They still come in their own turn too, so lines overlap.
fn draw_line(edit rng: random.Rng, first: Word, words: [Word], max_size: Int) -> List<Word> {
  var line: List<Word> = [first]
  while first.verb == "DECIDED" and line.size < max_size and rng.below(4) > 0 {
    next = Word { ..first, position: first.position + line.size, request: ["x", "y"][rng.below(2)] }
    usual = words.first_where(word => word.has_subject_of(next)) else break
    line.push(if rng.below(2) == 0 { next } else { usual })
  }

  line
}

// Returns the model as it ends up.
fn run_words(seed: Int, members: GroupSize, quota: Size, max_line_size: Int = 1) -> Model {
  var rng = random.new(u64(seed)), replica = script.new_replica(members)
  var model = Model { members, quota_left: List.filled(members, quota) }
  replica.quota = quota
  words = draw_words(edit rng, members)
  for word in words {
    line = draw_line(edit rng, word, words, max_line_size)
    text = word.line() + line[1..].map(next => " {next.request}").join("")
    expect send(edit replica, word.member, text) == model.hear_line(line)
    model.expect_same_answers(edit replica)
  }

  // Nobody has reported, so a plan that keeps all that's settled has to wait.
  replica.quota = default_quota
  requests = List.filled_by(rng.below(positions + 1), _ => ["x", "y"][rng.below(2)])
  dropped = [1, 2, 3].first_where(at => not model.allows(at, requests.get(at - 1) else "nothing"))
  expect send(edit replica, 2, "PLAN 1 {requests.join(" ")}")
    == if dropped is some(position) { "ERR drops {position}" } else { "WAIT reports" }

  model
}

test "the replica answers, says, logs and lists just what the model does" {
  set_time_limit(120s)
  members = each(4, 5, 7)
  models = List.filled_by(300, seed => run_words(seed, members, [3, 5, 6, 6][seed % 4]))

  // The runs would show little if few had dissent, or had logged a request by each kind of vote.
  expect models.count(model => not model.dissent().is_empty()) >= 60
  expect models.count(model => {
    model.log.any((position, request) => model.own("PREPARE", position) != request)
  }) >= 60

  expect models.count(model => {
    model.log.any((position, request) => not model.has_quorum(["DECIDED"], position, request))
  }) >= 30
}

test "that's so when a line has several DECIDED votes, too" {
  set_time_limit(120s)
  members = each(4, 5, 7)
  models = List.filled_by(300, seed => run_words(seed, members, [3, 5, 6, 6][seed % 4], positions))

  // The runs would show little unless lines had mixed each two replies, in both orders.
  lines = models.flat_map(model => model.replies)
  replies = ["ERR quota", "ERR contradiction", "ERR decided", "WAIT quorum", "OK committed"]
  for one in replies {
    for other in replies {
      expect lines.any(line => line.size > 1 and line[0] == one and line[1..].has(other))
    }
  }
}
