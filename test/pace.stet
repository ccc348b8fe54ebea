// Times an honest member's votes while a liar floods the replica, for the scripts about floods.
import tasks
import server/listener
import ./driver { default_quota, Session, sign_in, start_replica, stop_replica }

pub const liar = 3
const liar_sessions = 16
const votes = 1_000

// By then the liar has used the second that it may run ahead of its share.
const head_start = 3s

// This leaves room for a machine that gets busier after the usual pace has been measured.
const grace = 10s

// Has the liar's sessions run `exchange` with 0, 1 and so on, until it's canceled.
fn flood(exchange: concurrent fn(edit Session, Int) fails listener.EndReason) {
  tasks.each_index(liar_sessions, first => {
    repeat_on_one_session(first, exchange) catch _ {
      if not tasks.is_canceled() { panic("the liar's session was cut off") }
    }
  })
}

fn repeat_on_one_session(first: Int, exchange: fn(edit Session, Int) fails listener.EndReason) {
  var session = sign_in(liar, forever), number = first  // A line may wait behind 15 others.
  loop {
    exchange(edit session, number)
    number += liar_sessions
  }
}

// Starts a replica on a new data folder, and runs `set_up`. An honest member then has to keep its
// pace while the liar's sessions repeat `exchange`.
pub fn withstand<E>(
  data: Str,
  quota: Int = default_quota,
  memory: Str? = none,
  set_up: fn() fails E = no_set_up,
  exchange: concurrent fn(edit Session, Int) fails listener.EndReason,
) {
  server = start_replica(data: data, quota: quota, memory: memory)
  set_up()
  expect_pace_kept(exchange)
  stop_replica(server)
}

pub fn no_set_up() {}

fn expect_pace_kept(exchange: concurrent fn(edit Session, Int) fails listener.EndReason) {
  usual_time = time_votes(1, forever)
  _ = tasks.cancel_when(
    () => {
      _ = tasks.sleep(head_start)
      time_votes(2, usual_time * 10 + grace)
    },
    () => flood(exchange),
  )
}

fn time_votes(view: Int, limit: Duration) -> Duration {
  var session = sign_in(1)
  started = Clock.monotonic()
  for position in 1..=votes {
    session.ask("PREPARE {view} {position} x", "WAIT view")
    if Clock.monotonic() - started > limit {
      Log.line("only {position} of {votes} votes went through in {limit}")
      panic("the liar held the honest member up")
    }
  }

  Clock.monotonic() - started
}
