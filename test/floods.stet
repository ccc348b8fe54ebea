// A liar floods the replica with messages that are costly to handle, from many sessions. An honest
// member's votes still have to go through at about their usual pace.
import tasks
import ./driver {
  fullest_report, longest_decided, longest_plan, Session, sign_in, start_replica, stop_replica,
}

const liar = 3
const liar_sessions = 15
const votes = 1_000

// This covers the liar's first message on each session. It's far more than they take, but far less
// than the votes would take if each had to wait for one of the liar's messages.
const grace = 60s

// Sends `message(0)`, `message(1)` and so on, until it's canceled.
fn flood(message: fn(Int) -> Text) {
  tasks.each_index(liar_sessions, first => {
    send_every_nth(first, message) catch e {
      if not tasks.is_canceled() { panic("the liar's session ended: {e}") }
    }
  })
}

fn send_every_nth(first: Int, message: fn(Int) -> Text) {
  var session = sign_in(liar), number = first
  loop {
    session.send(message(number))
    if session.receive() is "ERR bad" | "ERR down" { panic("the liar's message wasn't handled") }
    number += liar_sessions
  }
}

fn time_votes(name: Str, phase: Str, limit: Duration) -> Duration {
  var session = sign_in(2)
  started = Clock.monotonic()
  for position in 1..=votes {
    session.ask("{phase} 0 {position} x", "OK unproposed")
    if Clock.monotonic() - started > limit {
      Log.line("{name}: only {position} of {votes} votes went through in {limit}")
      panic("the liar held the honest member up")
    }
  }

  Clock.monotonic() - started
}

// The liar begins with the fullest report, for view 11, which it leads.
fn withstand(name: Str, message: fn(Int) -> Text) {
  server = start_replica(data: name)
  usual_time = time_votes(name, "PREPARE", forever)
  var session = sign_in(liar)
  session.ask(fullest_report(11), "WAIT view")

  _ = tasks.cancel_when(
    () => {
      _ = tasks.sleep(1s)  // The flood gets a head start.
      time_votes(name, "COMMIT", usual_time * 10 + grace)
    },
    () => flood(message),
  )
  stop_replica(server)
}

fn main() {
  // Each is checked against the long report, and takes none of the quota.
  withstand("same-plan", _ => "PLAN 11")

  // Each comes next after the long report, and is compared with all of it.
  withstand("falling-reports", number => "REPORT {1_000_000 - number}")

  // The other ways to handle a report or a plan, each at its largest.
  (report, plan) = (fullest_report(11), longest_plan(11))
  withstand("same-report", _ => report)
  withstand("new-reports", number => report.replace("REPORT 11", "REPORT {12 + number}"))
  withstand("new-plans", number => plan.replace("PLAN 11", "PLAN {11 + 3 * number}"))

  // Each is looked up at every position, and after the first, takes none of the quota.
  decided = longest_decided()
  withstand("same-decided", _ => decided)
}
