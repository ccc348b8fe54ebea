// Handles one connection, which signs in as a member and then speaks for that member.
import net
import runtime
import tasks
import server/auth_throttle
import server/config
import server/listener
import server/rules
import server/saved_state
import server/slots
import ./group { Member }
import ./meter { Deposit, Meter }
import ./protocol
import ./queues { Queue }
import ./replica { database }
import ./seats { Seats }
import ./shares { is_past_share, Shares, wait_for_share }

const max_token_size = 16_384  // The library allows no more in TOKENS.
const max_hello_size = "HELLO ".size + max_token_size

// A line any longer than this is long. Each session may hold a short one at any time.
const max_short_line_size = 4_096

// A long line is read, and a follower's lines are sent, about this many bytes at a time.
const piece_size = 32_768

const max_line_time = 60s

pub const options: listener.Options = listener.Options {
  idle_timeout: 60s,
  read_timeout: 30s,
  request_read_timeout: max_line_time,
  shutdown_timeout: 4s,
}

pub fn handle_connection(edit connection: listener.Connection, tokens: config.Tokens) {
  claim never uses network except [sign_in, serve_member]

  member = sign_in(edit connection, tokens) else return
  serve_member(edit connection, member)
}

// This is never given a token, and main's claims keep it from looking one up. So nothing that it
// sends or saves depends on one.
fn serve_member(edit connection: listener.Connection, member: Member) {
  proved require member != group.own_member

  _seat = Seats.take_seat(member) else return connection.send("ERR busy\n")
  connection.send("OK member {member}\n")
  connection.idle_timeout = forever  // A member may have nothing to say for a long time.

  deposit = Deposit(member)
  var session = Session { member, meter: Meter() }
  session.answer_lines(edit connection) catch reason {
    session.meter.charge(member)  // The session may have read most of a long line.
    deposit.refund()
    fail reason
  }

  deposit.refund()
}

type Session {
  member: Member,
  meter: Meter,

  // Once the session follows the replica, this is the number of the last broadcast that it has.
  followed: Int? = none,
}

fn Session.answer_lines(edit self, edit connection: listener.Connection) {
  proved require @member != group.own_member

  loop {
    connection.mark_idle()  // A shutdown doesn't wait for a connection that is between requests.
    reply = if @read_line(edit connection, max_short_line_size) is some(line) {
      @answer(edit connection, line)
    } else {
      @answer_long_line(edit connection)
    }

    connection.send("{reply}\n")
    @meter.charge(@member)

    // The caller may be speaking another protocol, so its later lines mustn't run as commands.
    if reply == "ERR unknown" { return }
  }
}

// A long line stays with its sender until there's room for it. Handling one takes ten times the
// memory that holding it does, so a member's are handled one at a time.
fn Session.answer_long_line(edit self, edit connection: listener.Connection) -> Text {
  proved require @member != group.own_member

  connection.flush()  // Earlier replies don't wait with this one.
  outcome = Queue.holding.take_turn(@member, max_long_lines, () => {
    if not wait_for_share(@member) { return none }
    line = @read_long_line(edit connection)
    @meter.charge(@member)
    Queue.handling.take_turn(@member, () => @answer(edit connection, line)) else some("ERR down")
  })

  if outcome is some(some(reply)) { return reply }

  // A shutdown ended the wait. Closing with input unread would reset the connection.
  tasks.uncanceled(100ms, () => connection.skip_line())
  "ERR down"
}

// How many long lines one member may hold. Those of f liars get a sixteenth of the memory, and a
// line takes up to twice its size as it's read.
fn max_long_lines() -> Int {
  limit = runtime.read(:memory_limit) else return seats.max_sessions
  liars = group.max_liars(database.state().members())
  max(limit / 16 / liars / (2 * protocol.max_line_size), 1)
}

fn Session.answer(edit self, edit connection: listener.Connection, line: [u8]) -> Text {
  proved require @member != group.own_member

  // Every line waits for its member's share of the time, whatever it turns out to be.
  claim before protocol.parse { wait_for_share(old @member) returned true }

  if not @flush_and_wait(edit connection) { return "ERR down" }
  command = protocol.parse(line) catch e {
    @meter.charge(@member)
    return "ERR {e.name}"
  }

  match command {
    :ask(query) => {
      reply = protocol.reply_to(database.state(), query)
      @meter.charge(@member)  // The caller may be slow to take the reply.
      reply
    }
    :say(message) => {
      connection.flush()  // Earlier replies don't wait with this one.
      if line.size <= max_short_line_size and message is :vote(_) | :decided(_, _) {
        return @deliver_vote(message)
      }

      // Anything else may be costly, so it's paid for before the member's next begins.
      @meter.charge(@member)
      Queue.saving.take_turn(@member, () => deliver(@member, message, edit @meter, :in_full))
        else "ERR down"
    }
    :follow(after) => {
      @followed = after
      "OK following"
    }
  }
}

// Returns false if a shutdown ended the wait.
fn Session.flush_and_wait(self, edit connection: listener.Connection) -> Bool {
  if is_past_share(@member) { connection.flush() }  // Earlier replies don't wait.
  wait_for_share(@member)
}

// It's read in pieces, or the connection would read as far ahead into the line after it.
fn Session.read_long_line(edit self, edit connection: listener.Connection) -> List<u8> {
  connection.mark_idle()  // The line's time to arrive starts again, now that it has done waiting.
  var line = List<u8>(), started = Clock.monotonic()
  while line.size < protocol.max_line_size {
    followed = @followed
    size = min(piece_size, protocol.max_line_size - line.size)
    if @read_line(edit connection, size) is some(rest) {
      line.extend(rest)
      return line
    }

    line.extend(connection.read_exact(size))

    // The listener times a follower's pieces one by one. A broadcast may have had to wait, so it
    // starts the time again.
    if @followed != followed { started = Clock.monotonic() }
    if Clock.monotonic() - started > max_line_time { fail listener.EndReason.idle }
  }

  fail listener.EndReason.too_long
}

// Returns none, and leaves the line unread, if it's longer than `max_size`.
//
// Until the line comes, a follower is sent the replica's broadcasts as they're saved. Each session
// keeps its own place in the outbox, so a slow one holds up nobody else and misses nothing.
fn Session.read_line(edit self, edit connection: listener.Connection, max_size: Int) -> List<u8>? {
  while @followed is some(sent) {
    if database.state().outbox.size() > sent {
      @send_broadcasts(edit connection, sent)
      continue
    }

    news = database.watch(replica => replica.outbox.size() > sent) catch _ {
      fail listener.EndReason.aborted
    }

    line = connection.read_line_or(max_size, news.key, () => news.is_due()) catch :too_long {
      return none
    }

    if line is not none { return line }
  }

  connection.read_line(max_size) catch :too_long { return none }
}

// Sends the next few together, since a write costs far more than a line does.
fn Session.send_broadcasts(edit self, edit connection: listener.Connection, after: Int) {
  claim before protocol.broadcast_after { wait_for_share(old @member) returned true }

  if not @flush_and_wait(edit connection) { fail listener.EndReason.draining }

  var lines = "", last = after
  while lines.size < piece_size and protocol.broadcast_after(database.state(), last) is some(line) {
    lines.add("{line}\n")
    last += 1
  }

  @followed = last
  @meter.charge(@member)  // The caller may be slow to take them.
  connection.send(lines)
  connection.mark_idle()
  @meter.charge(@member)
}

const lone_votes = slots.Limit { name: "lone votes", max_per_key: 1 }

// A member's votes don't wait for each other, so that they can be saved together.
fn Session.deliver_vote(edit self, message: protocol.Message) -> Text {
  proved require @member != group.own_member, protocol.is_well_formed(message)

  slots.try_run(
    lone_votes,
    "{@member}",
    () => deliver(@member, message, edit @meter, :handling_only),
  ) else deliver(@member, message, edit @meter, :in_full)
}

// Receiving, saving and answering a vote cost far more than handling it does. One at a time, they
// can't crowd anyone out, so a member pays for them only if another of its votes is under way.
type Charge = in_full | handling_only

// The reply comes once the message's effects are on disk.
fn deliver(member: Member, message: protocol.Message, edit meter: Meter, charge: Charge) -> Text {
  proved require member != group.own_member, protocol.is_well_formed(message)
  claim before protocol.deliver(_, speaker, said) { speaker == member and identical(said, message) }

  // Every message waits for its member's share of the time. Each that's saved is charged.
  claim before saved_state.Database.change { wait_for_share(member) returned true }
  claim after saved_state.Database.change returned _ { Shares.charge(member, _, _) called }

  if not wait_for_share(member) { return "ERR down" }

  (reply, busy) = database.change(rules.no_caller(), (replica, _) => {
    started = Clock.monotonic()
    (protocol.deliver(edit replica, member, message), Clock.monotonic() - started)
  }) catch e {
    Log.line("can't save a message from member {member}: {e}")
    return "ERR down"
  }

  match charge {
    :in_full => meter.charge(member)
    :handling_only => meter.charge_only(member, busy)
  }

  reply
}

// Returns none once it has told the caller why it can't sign in.
fn sign_in(edit connection: listener.Connection, tokens: config.Tokens) -> Member? {
  // It's the member to whom the library says that the token in the caller's line belongs.
  claim if succeeds and result is some(member) {
    any auth_throttle.verify_token_text(_, token, known) returned outcome {
      identical(known, tokens)
        and outcome is :valid(name)
        and name.parse_digits(10) == member
        and any listener.Connection.read_line(_, _) returned line {
          protocol.parse_hello(line) == token
        }
    }
  }

  // A token goes no further. A refusal is one of these fixed lines, and nothing is saved or logged.
  claim before listener.Connection.send(_, bytes) {
    bytes == "ERR hello\n" or bytes == "ERR token\n" or bytes == "ERR busy\n"
  }

  claim never uses network except [
    listener.Connection.read_line,
    listener.Connection.send,
    auth_throttle.verify_token_text,
  ]
  claim never uses Log except [listener.Connection.send, auth_throttle.verify_token_text]
  claim never uses Stdout
  claim never uses saved_state.Database.change

  connection.mark_idle()
  line = connection.read_line(max_hello_size)
  token = protocol.parse_hello(line) else {
    connection.send("ERR hello\n")
    return none
  }

  match auth_throttle.verify_token_text(connection.socket, token, tokens) {
    :valid(name) =>
      return group.caller_named(database.state().members(), name) else panic("main checks names")
    :invalid => connection.send("ERR token\n")
    :try_later => connection.send("ERR busy\n")
  }

  none
}

pub fn send_goodbye(socket: net.Conn, reason: listener.EndReason) {
  match reason {
    :full => _ = Net.write(socket, "ERR busy\n")
    :too_long => _ = Net.write(socket, "ERR long\n")
    :draining | :idle | :stopped(_) | :closed | :aborted => {}
  }
}
