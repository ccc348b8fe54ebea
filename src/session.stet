// Handles one connection, which signs in as a member and then speaks for that member.
import net
import tasks
import server/auth_throttle
import server/config
import server/listener
import server/rules
import server/saved_state
import ./group { Member }
import ./protocol
import ./replica { database }
import ./seats { Seats }
import ./shares { Shares }

const max_token_size = 16_384  // The library allows no more in TOKENS.
const max_hello_size = "HELLO ".size + max_token_size

pub const options: listener.Options = listener.Options {
  idle_timeout: 60s,
  read_timeout: 30s,
  request_read_timeout: 60s,
  shutdown_timeout: 4s,
}

pub fn handle_connection(edit connection: listener.Connection, tokens: config.Tokens) {
  claim never uses network except [sign_in, serve_member]

  member = sign_in(edit connection, tokens) else return
  serve_member(edit connection, member)
}

// This is never given a token, and main's claims keep it from looking one up. So nothing that it
// sends or saves depends on one.
fn serve_member(edit connection: listener.Connection, member: Member) {
  proved require member != group.own_member

  _seat = Seats.take_seat(member) else return connection.send("ERR busy\n")
  connection.send("OK member {member}\n")
  connection.idle_timeout = forever  // A member may have nothing to say for a long time.

  // Once the session follows the replica, this is the number of the last broadcast that it has.
  var followed: Int? = none
  loop {
    line = if edit followed is some(last) {
      follow_until_line(edit connection, edit last)
    } else {
      connection.mark_idle()  // A shutdown doesn't wait for a connection that is between requests.
      connection.read_line(protocol.max_line_size)
    }

    command = protocol.parse(line) catch e {
      connection.send("ERR {e.name}\n")

      // The caller may be speaking another protocol, so its later lines mustn't run as commands.
      if e is :unknown { return }
      continue
    }

    reply: Text = match command {
      :ask(query) => protocol.reply_to(database.state(), query)
      :say(message) => {
        connection.flush()  // Earlier replies don't wait with this one.
        deliver(member, message)
      }
      :follow(after) => {
        followed = after
        "OK following"
      }
    }

    connection.send("{reply}\n")
  }
}

// Sends the replica's broadcasts as they're saved, until the caller sends a line. Each session
// keeps its own place in the outbox, so a slow one holds up nobody else and misses nothing.
fn follow_until_line(edit connection: listener.Connection, edit last: Int) -> List<u8> {
  loop {
    while protocol.broadcast_after(database.state(), last) is some(line) {
      connection.send("{line}\n")
      last += 1
    }

    sent = last
    news = database.watch(replica => replica.outbox.size() > sent) catch _ {
      fail listener.EndReason.aborted
    }

    connection.mark_idle()
    return connection.read_line_or(protocol.max_line_size, news.key, () => news.is_due())
      else continue
  }
}

// The reply comes once the message's effects are on disk.
fn deliver(member: Member, message: protocol.Message) -> Text {
  proved require member != group.own_member, protocol.is_well_formed(message)
  claim before protocol.deliver(_, speaker, said) { speaker == member and identical(said, message) }

  // Every message waits for its member's share of the store's time. Each that's saved is charged.
  claim before saved_state.Database.change { wait_for_share(member) returned true }
  claim after saved_state.Database.change returned _ { Shares.charge(member, _, _) called }

  if not wait_for_share(member) { return "ERR down" }

  (reply, started, busy) = database.change(rules.no_caller(), (replica, _) => {
    now = Clock.monotonic()
    (protocol.deliver(edit replica, member, message), now, Clock.monotonic() - now)
  }) catch e {
    Log.line("can't save a message from member {member}: {e}")
    return "ERR down"
  }

  Shares.charge(member, started, busy)
  reply
}

// Returns false if a shutdown ended the wait.
fn wait_for_share(member: Member) -> Bool {
  delay = Shares.delay(member, Clock.monotonic())
  delay == 0s or tasks.sleep(delay) is :woke
}

// Returns none once it has told the caller why it can't sign in.
fn sign_in(edit connection: listener.Connection, tokens: config.Tokens) -> Member? {
  // It's the member to whom the library says that the token in the caller's line belongs.
  claim if succeeds and result is some(member) {
    any auth_throttle.verify_token_text(_, token, known) returned outcome {
      identical(known, tokens)
        and outcome is :valid(name)
        and name.parse_digits(10) == member
        and any listener.Connection.read_line(_, _) returned line {
          protocol.parse_hello(line) == token
        }
    }
  }

  // A token goes no further. A refusal is one of these fixed lines, and nothing is saved or logged.
  claim before listener.Connection.send(_, bytes) {
    bytes == "ERR hello\n" or bytes == "ERR token\n" or bytes == "ERR busy\n"
  }

  claim never uses network except [
    listener.Connection.read_line,
    listener.Connection.send,
    auth_throttle.verify_token_text,
  ]
  claim never uses Log except [listener.Connection.send, auth_throttle.verify_token_text]
  claim never uses Stdout
  claim never uses saved_state.Database.change

  connection.mark_idle()
  line = connection.read_line(max_hello_size)
  token = protocol.parse_hello(line) else {
    connection.send("ERR hello\n")
    return none
  }

  match auth_throttle.verify_token_text(connection.socket, token, tokens) {
    :valid(name) =>
      return group.caller_named(database.state().members(), name) else panic("main checks names")
    :invalid => connection.send("ERR token\n")
    :try_later => connection.send("ERR busy\n")
  }

  none
}

pub fn send_goodbye(socket: net.Conn, reason: listener.EndReason) {
  match reason {
    :full => _ = Net.write(socket, "ERR busy\n")
    :too_long => _ = Net.write(socket, "ERR long\n")
    :draining | :idle | :stopped(_) | :closed | :aborted => {}
  }
}
