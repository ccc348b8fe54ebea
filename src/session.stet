// Handles one connection, which signs in as a member and then speaks for that member.
part session/long_lines
part session/following

import net
import runtime
import tasks
import server/config
import server/listener
import server/rules
import server/saved_state
import server/slots
import ./group { Member }
import ./hello
import ./meter { Deposit, Meter }
import ./protocol
import ./queues { Queue }
import ./replica { database }
import ./seats { Seats }
import ./shares { is_past_share, Shares, wait_for_share }

// A line any longer than this is long. Each session may hold a short one at any time.
const max_short_line_size = 4_096

// A long line is read, and a follower's lines are sent, about this many bytes at a time.
const piece_size = 32_768

const max_line_time = 60s

pub const options: listener.Options = listener.Options {
  idle_timeout: 60s,
  read_timeout: 30s,
  request_read_timeout: max_line_time,
  shutdown_timeout: 4s,
}

pub fn handle_connection(edit connection: listener.Connection, tokens: config.Tokens) {
  claim never uses network except [hello.sign_in, serve_member]

  member = hello.sign_in(edit connection, tokens) else return
  serve_member(edit connection, member)
}

// This is never given a token, and main's claims keep it from looking one up. So nothing that it
// sends or saves depends on one.
fn serve_member(edit connection: listener.Connection, member: Member) {
  proved require member != group.own_member

  _seat = Seats.take_seat(member) else return connection.send("ERR busy\n")
  connection.send("OK member {member}\n")
  connection.idle_timeout = forever  // A member may have nothing to say for a long time.

  deposit = Deposit(member)
  var session = Session { member, meter: Meter() }
  session.answer_lines(edit connection) catch reason {
    session.meter.charge(member)  // The session may have read most of a long line.
    deposit.refund()
    fail reason
  }

  deposit.refund()
}

type Session {
  member: Member,
  meter: Meter,

  // Once the session follows the replica, this is the number of the last broadcast that it has.
  followed: Int? = none,
}

fn Session.answer_lines(edit self, edit connection: listener.Connection) {
  proved require @member != group.own_member

  loop {
    connection.mark_idle()  // A shutdown doesn't wait for a connection that is between requests.
    reply = if @read_line(edit connection, max_short_line_size) is some(line) {
      @answer(edit connection, line)
    } else {
      @answer_long_line(edit connection)
    }

    connection.send("{reply}\n")
    @meter.charge(@member)

    // The caller may be speaking another protocol, so its later lines mustn't run as commands.
    if reply == "ERR unknown" { return }
  }
}

fn Session.answer(edit self, edit connection: listener.Connection, line: [u8]) -> Text {
  proved require @member != group.own_member

  // Every line waits for its member's share of the time, whatever it turns out to be.
  claim before protocol.parse { wait_for_share(old @member) returned true }

  if not @flush_and_wait(edit connection) { return "ERR down" }
  command = protocol.parse(line) catch e {
    @meter.charge(@member)
    return "ERR {e.name}"
  }

  match command {
    :ask(query) => {
      reply = protocol.reply_to(database.state(), query)
      @meter.charge(@member)  // The caller may be slow to take the reply.
      reply
    }
    :say(message) => {
      connection.flush()  // Earlier replies don't wait with this one.
      if line.size <= max_short_line_size and message is :vote(_) | :decided(_, _) {
        return @deliver_vote(message)
      }

      // Anything else may be costly, so it's paid for before the member's next begins.
      @meter.charge(@member)
      Queue.saving.take_turn(@member, () => deliver(@member, message, edit @meter, :in_full))
        else "ERR down"
    }
    :follow(after) => {
      @followed = after
      "OK following"
    }
  }
}

// Returns false if a shutdown ended the wait.
fn Session.flush_and_wait(self, edit connection: listener.Connection) -> Bool {
  if is_past_share(@member) { connection.flush() }  // Earlier replies don't wait.
  wait_for_share(@member)
}

const lone_votes = slots.Limit { name: "lone votes", max_per_key: 1 }

// A member's votes don't wait for each other, so that they can be saved together.
fn Session.deliver_vote(edit self, message: protocol.Message) -> Text {
  proved require @member != group.own_member, protocol.is_well_formed(message)

  slots.try_run(
    lone_votes,
    "{@member}",
    () => deliver(@member, message, edit @meter, :handling_only),
  ) else deliver(@member, message, edit @meter, :in_full)
}

// Receiving, saving and answering a vote cost far more than handling it does. One at a time, they
// can't crowd anyone out, so a member pays for them only if another of its votes is under way.
type Charge = in_full | handling_only

// The reply comes once the message's effects are on disk.
fn deliver(member: Member, message: protocol.Message, edit meter: Meter, charge: Charge) -> Text {
  proved require member != group.own_member, protocol.is_well_formed(message)
  claim before protocol.deliver(_, speaker, said) { speaker == member and identical(said, message) }

  // Every message waits for its member's share of the time. Each that's saved is charged.
  claim before saved_state.Database.change { wait_for_share(member) returned true }
  claim after saved_state.Database.change returned _ { Shares.charge(member, _, _) called }

  if not wait_for_share(member) { return "ERR down" }

  (reply, busy) = database.change(rules.no_caller(), (replica, _) => {
    started = Clock.monotonic()
    (protocol.deliver(edit replica, member, message), Clock.monotonic() - started)
  }) catch e {
    Log.line("can't save a message from member {member}: {e}")
    return "ERR down"
  }

  match charge {
    :in_full => meter.charge(member)
    :handling_only => meter.charge_only(member, busy)
  }

  reply
}

pub fn send_goodbye(socket: net.Conn, reason: listener.EndReason) {
  match reason {
    :full => _ = Net.write(socket, "ERR busy\n")
    :too_long => _ = Net.write(socket, "ERR long\n")
    :draining | :idle | :stopped(_) | :closed | :aborted => {}
  }
}
