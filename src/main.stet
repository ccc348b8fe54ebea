// replica --listen HOST:PORT [--members N] [--quota N] [--data DIR]
//
// One replica in a three-round Byzantine agreement. TOKENS has the other members' tokens, as in
// "1:TOKEN,2:TOKEN,3:TOKEN". README.md describes the protocol.
import cli
import net
import system
import tasks
import server/auth_throttle
import server/config
import server/listener
import server/rules
import server/saved_state
import ./group { GroupSize }
import ./hello
import ./protocol
import ./replica { database, default_quota, Replica, upgrade_first_build_data }
import ./seats { SeatCounts, Seats }
import ./session
import ./shares { Shares, TimeShares }

// **Nobody speaks for a member without its token.** Each message is taken as the word of the member
// that its own connection signed in as, and there's no other way for one to reach the replica.
claim before session.deliver(speaker, _) inside session.handle_connection {
  any hello.sign_in(_, _) returned member { member == speaker }
}

claim never uses saved_state.Database.change except [
  session.deliver,
  save_settings,
  upgrade_first_build_data,
]

claim never uses Replica.hear_vote except [protocol.deliver]
claim never uses Replica.hear_report except [protocol.deliver]
claim never uses Replica.hear_plan except [protocol.deliver]
claim never uses Replica.hear_decided except [protocol.deliver]
claim never uses protocol.deliver except [session.deliver]

// **No reply depends on a token, apart from the reply to HELLO.** Only the library reads TOKENS,
// and it keeps just their hashes. Only `sign_in` can ask it about one, and its claims say what it
// tells.
claim never uses Env except [
  config.tokens_from_env,
  cli.read,
  saved_state.Database.open_in,  // These two read the store's own settings.
  saved_state.Database.attend,
]

claim never uses auth_throttle.verify_token_text except [hello.sign_in]

data Options is cli.Cli {
  listen: net.Address,          // where the other members connect
  members: GroupSize = 4,       // the size of the group, including this replica
  quota: Size = default_quota,  // how many votes, reports and plans to keep for each member
  data: cli.File?,              // the folder that holds the replica's state (data by default)
}

// A message has to be saved whole, and the protocol already limits its size. In the largest group,
// the longest report rewrites about 450 MB of rounds.
const store_options = saved_state.Options { max_change_bytes: system.no_limit }

fn read_tokens(members: GroupSize) -> config.Tokens {
  tokens = config.tokens_from_env("TOKENS")
  if tokens.names().any(name => group.caller_named(members, name) is none) {
    fail config.exit_error(2, "each name in TOKENS has to be a number from 1 to {members - 1}")
  }

  tokens
}

fn save_settings(members: GroupSize, quota: Size) {
  has_joined = database.change(rules.no_caller(), (replica, _) => {
    replica.quota = quota
    replica.join_group(members)
  })

  if not has_joined {
    fail config.exit_error(2, "the saved data needs --members {database.state().members()}")
  }
}

fn serve(address: net.Address, tokens: config.Tokens) {
  has_listened = listener.serve(
    address.host,
    address.port,
    session.options,
    port => Console.line("listening on {address.line_with_port(port)}"),
    connection => session.handle_connection(edit connection, tokens),
    session.send_goodbye,
  )
  if not has_listened { tasks.quit(1) }
}

// The whole of a run. A test can begin it with other shares of the time.
fn run_replica(starting_shares: fn(GroupSize) -> TimeShares) {
  system.private_file_modes()  // so that this machine's other users can't read what it saves
  options = cli.read<Options>("replica")
  tokens = read_tokens(options.members)
  data: Path = options.data?.path() else "data"
  with saved_state.Store = database.open_in(data, store_options) {
    save_settings(options.members, options.quota)
    upgrade_first_build_data()
    with Seats = SeatCounts(), Shares = starting_shares(options.members) {
      database.upkeep().run(() => serve(options.listen, tokens))
    }
  }
}

// The exit code is 2 for a bad setting, 3 if the data is in use, 4 if it's damaged, and 1 for any
// other failure.
fn main() { run_replica(members => TimeShares(members)) }
