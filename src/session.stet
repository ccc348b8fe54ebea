// Handles one connection, which signs in as a member and then speaks for that member. This file
// takes each line to its reply, and `paying` says what the member is charged along the way.
part session/long_lines
part session/following
part session/delivering
part session/paying

import net
import runtime
import tasks
import server/config
import server/listener
import server/rules
import server/saved_state
import server/slots
import ./group { Member }
import ./hello
import ./meter { charge_for, Deposit, Meter }
import ./protocol
import ./queues { Queue }
import ./replica { database }
import ./seats { Seats }
import ./shares { is_past_share, Shares, wait_for_share }

// A line any longer than this is long. Each session may hold a short one at any time.
const max_short_line_size = 4_096

// A long line is read, and a follower's lines are sent, about this many bytes at a time.
const piece_size = 32_768

const max_line_time = 60s

pub const options: listener.Options = listener.Options {
  idle_timeout: 60s,
  read_timeout: 30s,
  request_read_timeout: max_line_time,
  shutdown_timeout: 4s,
}

pub fn handle_connection(edit connection: listener.Connection, tokens: config.Tokens) {
  claim never uses network except [hello.sign_in, serve_member]

  member = hello.sign_in(edit connection, tokens) else return
  serve_member(edit connection, member)
}

// This is never given a token, and main's claims keep it from looking one up. So nothing that it
// sends or saves depends on one.
fn serve_member(edit connection: listener.Connection, member: Member) {
  proved require member != group.own_member

  _seat = Seats.take_seat(member) else return connection.send("ERR busy\n")
  connection.send("OK member {member}\n")
  connection.idle_timeout = forever  // A member may have nothing to say for a long time.
  with_paid_session(member, session => session.answer_lines(edit connection))
}

type Session {
  member: Member,
  meter: Meter,

  // Once the session follows the replica, this is the number of the last broadcast that it has.
  followed: Int? = none,
}

data Reply { text: Text, charge: Charge = :in_full, ends_session: Bool = false }

// A shutdown ended the line's wait, or its message may not have been saved.
const down = Reply { text: "ERR down" }

fn Session.answer_lines(edit self, edit connection: listener.Connection) {
  proved require @member != group.own_member

  loop {
    connection.mark_idle()  // A shutdown doesn't wait for a connection that is between requests.
    reply = if @read_line(edit connection, max_short_line_size) is some(line) {
      @answer(edit connection, line)
    } else {
      @answer_long_line(edit connection)
    }

    @send(edit connection, "{reply.text}\n", reply.charge)
    if reply.ends_session { return }
  }
}

fn Session.answer(edit self, edit connection: listener.Connection, line: [u8]) -> Reply {
  proved require @member != group.own_member

  // Every line waits for its member's share of the time, whatever it turns out to be.
  claim before protocol.parse { wait_for_share(old @member) returned true }

  if not @flush_and_wait(edit connection) { return down }
  command = protocol.parse(line) catch e {
    // The caller may be speaking another protocol, so its later lines mustn't run as commands.
    return Reply { text: "ERR {e.name}", ends_session: e is :unknown }
  }

  match command {
    :ask(query) => Reply { text: protocol.reply_to(database.state(), query) }
    :say(message) => {
      connection.flush()  // Earlier replies don't wait with this one.
      if line.size <= max_short_line_size and message is :vote(_) | :decided(_, _) {
        @deliver_vote(message)
      } else {
        @deliver_costly(message)
      }
    }
    :follow(after) => {
      @followed = after
      Reply { text: "OK following" }
    }
  }
}

pub fn send_goodbye(socket: net.Conn, reason: listener.EndReason) {
  match reason {
    :full => _ = Net.write(socket, "ERR busy\n")
    :too_long => _ = Net.write(socket, "ERR long\n")
    :draining | :idle | :stopped(_) | :closed | :aborted => {}
  }
}
