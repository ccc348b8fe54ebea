// Times an honest member's votes while a liar floods the replica, for the scripts about floods.
import tasks
import server/listener
import ./driver { Session, sign_in }

pub const liar = 3
const liar_sessions = 16
const votes = 1_000

// By then the liar has used the second that it may run ahead of its share.
const head_start = 3s

// This leaves room for a machine that gets busier after the usual pace has been measured.
const grace = 10s

// Has the liar's sessions run `exchange` with 0, 1 and so on, until it's canceled.
fn flood(exchange: concurrent fn(edit Session, Int) fails listener.EndReason) {
  tasks.each_index(liar_sessions, first => {
    repeat_on_one_session(first, exchange) catch _ {
      if not tasks.is_canceled() { panic("the liar's session was cut off") }
    }
  })
}

fn repeat_on_one_session(first: Int, exchange: fn(edit Session, Int) fails listener.EndReason) {
  var session = sign_in(liar, forever), number = first  // A line may wait behind 15 others.
  loop {
    exchange(edit session, number)
    number += liar_sessions
  }
}

pub fn expect_pace_kept(exchange: concurrent fn(edit Session, Int) fails listener.EndReason) {
  usual_time = time_votes(1, forever)
  _ = tasks.cancel_when(
    () => {
      _ = tasks.sleep(head_start)
      time_votes(2, usual_time * 10 + grace)
    },
    () => flood(exchange),
  )
}

fn time_votes(view: Int, limit: Duration) -> Duration {
  var session = sign_in(1)
  started = Clock.monotonic()
  for position in 1..=votes {
    session.ask("PREPARE {view} {position} x", "WAIT view")
    if Clock.monotonic() - started > limit {
      Log.line("only {position} of {votes} votes went through in {limit}")
      panic("the liar held the honest member up")
    }
  }

  Clock.monotonic() - started
}
