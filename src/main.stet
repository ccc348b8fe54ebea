// replica --listen HOST:PORT [--members N] [--quota N] [--data DIR]
//
// One replica in a three-round Byzantine agreement. TOKENS has the other members' tokens, as in
// "1:TOKEN,2:TOKEN,3:TOKEN". README.md describes the protocol.
import cli
import net
import system
import tasks
import server/config
import server/listener
import server/rules
import server/saved_state
import ./group { GroupSize }
import ./replica { database, default_quota }
import ./seats { SeatCounts, Seats }
import ./session

data Options is cli.Cli {
  listen: net.Address,          // where the other members connect
  members: GroupSize = 4,       // the size of the group, including this replica
  quota: Size = default_quota,  // how many votes, reports and plans to keep for each member
  data: cli.File?,              // the folder that holds the replica's state (data by default)
}

fn read_tokens(members: GroupSize) -> config.Tokens {
  tokens = config.tokens_from_env("TOKENS")
  if tokens.names().any(name => group.caller_named(members, name) is none) {
    fail config.exit_error(2, "each name in TOKENS has to be a number from 1 to {members - 1}")
  }

  tokens
}

fn save_settings(members: GroupSize, quota: Size) {
  has_joined = database.change(rules.no_caller(), (replica, _) => {
    replica.quota = quota
    replica.join_group(members)
  })

  if not has_joined {
    fail config.exit_error(2, "the saved data needs --members {database.state().members()}")
  }
}

// Data from an earlier build may have reports whose votes were never held against their members.
// Each report gets its own change, since a change's size is limited. The latest go first, so that a
// vote to commit is known as one before it's quoted.
fn recheck_saved_reports() {
  if database.state().has_rechecked_reports { return }
  for (member, view) in database.state().reports.all().reversed().keys() {
    if member == group.own_member { continue }
    database.change(rules.no_caller(), (replica, _) => replica.recheck_report(member, view))
  }

  database.change(rules.no_caller(), (replica, _) => { replica.has_rechecked_reports = true })
}

fn serve(address: net.Address, tokens: config.Tokens) {
  has_listened = listener.serve(
    address.host,
    address.port,
    session.options,
    port => Console.line("listening on {address.line_with_port(port)}"),
    connection => session.handle_connection(edit connection, tokens),
    session.send_goodbye,
  )
  if not has_listened { tasks.quit(1) }
}

// The exit code is 2 for a bad setting, 3 if the data is in use, 4 if it's damaged, and 1 for any
// other failure.
fn main() {
  system.private_file_modes()  // so that this machine's other users can't read what it saves
  options = cli.read<Options>("replica")
  tokens = read_tokens(options.members)
  data: Path = options.data?.path() else "data"
  with saved_state.Store = database.open_in(data, saved_state.Options {}) {
    save_settings(options.members, options.quota)
    recheck_saved_reports()
    with Seats = SeatCounts() { database.upkeep().run(() => serve(options.listen, tokens)) }
  }
}
