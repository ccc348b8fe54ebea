// Charges a session's work to its member's share of the time. No other code charges the meter.
//
// Each charge covers all that the session has done since the last. Costly work is paid for before
// the session waits for a turn or a slow caller, so that the member's other sessions see the debt.
//
//   The work                                    Where it's paid for
//   Reading a long line                         `take_turn`, before the wait to handle it
//   Parsing a costly message                    `take_turn`, before the wait to save it
//   Handling and saving a message               `pay_for_message`
//   Anything else in a turn                     `take_turn`, before the next turn begins
//   Making and sending a reply or `SAY` lines   `send`, before the write and after it
//   A line that was never answered              `with_paid_session`, as the session ends
part of session

// Receiving, saving and answering a vote cost far more than handling it does. One at a time, they
// can't crowd anyone out, so a member pays for them only if another of its votes is under way.
type Charge = in_full | handling_only

// Runs a session, and has its member pay however that ends.
fn with_paid_session(member: Member, run: fn(edit Session) fails listener.EndReason) {
  deposit = Deposit(member)
  var session = Session { member, meter: Meter() }
  run(edit session) catch reason {
    session.meter.charge(member)
    deposit.refund()
    fail reason
  }

  deposit.refund()
}

// Waits until the member is within its share. Returns false if a shutdown ended the wait.
fn Session.flush_and_wait(self, edit connection: listener.Connection) -> Bool {
  if is_past_share(@member) { connection.flush() }  // Earlier replies don't wait.
  wait_for_share(@member)
}

// Makes the reply once the earlier ones in the queue are made, unless a shutdown comes first.
fn Session.take_turn<E>(
  edit self,
  queue: Queue,
  make_reply: fn(edit Session) -> Reply fails E,
) -> Reply {
  @meter.charge(@member)
  queue.take_turn(@member, () => {
    reply = make_reply(edit self)
    @meter.charge(@member)
    reply
  }) else down
}

fn pay_for_message(member: Member, edit meter: Meter, charge: Charge, handling_time: Duration) {
  match charge {
    :in_full => meter.charge(member)
    :handling_only => charge_for(member, handling_time)
  }
}

fn Session.send(edit self, edit connection: listener.Connection, lines: Str, charge: Charge) {
  match charge {
    :in_full => {
      @meter.charge(@member)
      connection.send(lines)
      @meter.charge(@member)
    }

    // The vote's handling is paid for. The rest is free, even if the caller has gone.
    :handling_only => {
      connection.send(lines) catch reason {
        @meter.waive()
        fail reason
      }

      @meter.waive()
    }
  }
}
