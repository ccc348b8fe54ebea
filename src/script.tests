// Plays scripts against a Replica, as sessions would but without a network or a disk.
import server/saved_state
import ./group { GroupSize, Member }
import ./protocol
import ./replica { Replica }

pub fn new_replica(members: GroupSize = 4) -> Replica {
  var replica = Replica.new()
  expect replica.join_group(members)
  replica
}

pub fn follows_rules(before: Replica, after: Replica) -> Bool {
  var tx = saved_state.fake_tx("", Moment.epoch())
  saved_state.run_rules(before, after, edit tx)
  tx.broken_rule is none
}

// Returns the reply, and fails the test if the store would have refused the change.
pub fn send(edit replica: Replica, member: Member, line: Str) -> Text {
  match protocol.parse(line) catch e { return "ERR {e.name}" } {
    :ask(query) => protocol.reply_to(replica, query)
    // With no session to push to, the reply is all that the replica has said so far.
    :follow(after) => {
      var lines: List<Text> = ["OK following"]
      while protocol.broadcast_after(replica, after + lines.size - 1) is some(said) {
        lines.push(said)
      }

      lines.join("\n")
    }
    :say(message) => {
      before = copy replica
      reply = protocol.deliver(edit replica, member, message)
      expect follows_rules(before, replica)
      reply
    }
  }
}

// Each line of a script is "MEMBER LINE -> REPLY", and " | " stands for a line break in the reply.
pub fn play(edit replica: Replica, script: Str) {
  for step in script.lines() {
    if step.is_blank() { continue }
    (said, _) = step.cut_text(" -> ")
    (member, line) = said.cut(' ')
    sender = Member.of(member.to_int() else panic("no member")) else panic("no such member")
    reply = send(edit replica, sender, line else panic("no line"))
    expect "{said} -> {reply.replace("\n", " | ")}" == step
  }
}

pub fn replica_after(script: Str, members: GroupSize = 4) -> Replica {
  var replica = new_replica(members)
  play(edit replica, script)
  replica
}

pub fn replica_with_quota(quota: Size, script: Str) -> Replica {
  var replica = new_replica()
  replica.quota = quota
  play(edit replica, script)
  replica
}

// In a group of four, this commits x at position 1 in view 0, without member 3.
pub const commit_x = """
  1 PROPOSE 0 1 x -> OK proposed
  2 PREPARE 0 1 x -> OK prepared
  1 COMMIT 0 1 x -> OK prepared
  2 COMMIT 0 1 x -> OK committed
  """
