// Signs a connection in as a member. No other code is given a caller's token.
import server/auth_throttle
import server/config
import server/listener
import server/saved_state
import ./group { Member }
import ./protocol
import ./replica { database }

const max_token_size = 16_384  // The library allows no more in TOKENS.
const max_hello_size = "HELLO ".size + max_token_size

// Returns none once it has told the caller why it can't sign in.
pub fn sign_in(edit connection: listener.Connection, tokens: config.Tokens) -> Member? {
  // It's the member to whom the library says that the token in the caller's line belongs.
  claim if succeeds and result is some(member) {
    any auth_throttle.verify_token_text(_, token, known) returned outcome {
      identical(known, tokens)
        and outcome is :valid(name)
        and name.parse_digits(10) == member
        and any listener.Connection.read_line(_, _) returned line {
          protocol.parse_hello(line) == token
        }
    }
  }

  // A token goes no further. A refusal is one of these fixed lines, and nothing is saved or logged.
  claim before listener.Connection.send(_, bytes) {
    bytes == "ERR hello\n" or bytes == "ERR token\n" or bytes == "ERR busy\n"
  }

  claim never uses network except [
    listener.Connection.read_line,
    listener.Connection.send,
    auth_throttle.verify_token_text,
  ]
  claim never uses Log except [listener.Connection.send, auth_throttle.verify_token_text]
  claim never uses Stdout
  claim never uses saved_state.Database.change

  connection.mark_idle()
  line = connection.read_line(max_hello_size)
  token = protocol.parse_hello(line) else {
    connection.send("ERR hello\n")
    return none
  }

  match auth_throttle.verify_token_text(connection.socket, token, tokens) {
    :valid(name) =>
      return group.caller_named(database.state().members(), name) else panic("main checks names")
    :invalid => connection.send("ERR token\n")
    :try_later => connection.send("ERR busy\n")
  }

  none
}
