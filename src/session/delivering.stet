// Hands a member's messages to the replica, and saves what they change.
part of session

// Nobody waits for this slot. It only tells whether another of the member's votes is under way.
const lone_votes = slots.Limit { name: "lone votes", max_per_key: 1 }

// A member's votes don't wait for each other, so that they can be saved together.
fn Session.deliver_vote(edit self, message: protocol.Message) -> Reply {
  proved require @member != group.own_member, protocol.is_well_formed(message)

  slots.try_run(
    lone_votes,
    "{@member}",
    () => deliver(@member, message, edit @meter, :handling_only),
  ) else deliver(@member, message, edit @meter, :in_full)
}

// Anything else may be costly, so it's paid for before the member's next begins.
fn Session.deliver_costly(edit self, message: protocol.Message) -> Reply {
  proved require @member != group.own_member, protocol.is_well_formed(message)

  member = @member
  @take_turn(:saving, session => deliver(member, message, edit session.meter, :in_full))
}

// The reply comes once the message's effects are on disk.
fn deliver(member: Member, message: protocol.Message, edit meter: Meter, charge: Charge) -> Reply {
  proved require member != group.own_member, protocol.is_well_formed(message)
  claim before protocol.deliver(_, speaker, said) { speaker == member and identical(said, message) }

  // Every message waits for its member's share of the time. Each that's saved is charged.
  claim before saved_state.Database.change { wait_for_share(member) returned true }
  claim after saved_state.Database.change returned _ { Shares.charge(member, _, _) called }

  if not wait_for_share(member) { return down }

  (text, handling_time) = database.change(rules.no_caller(), (replica, _) => {
    started = Clock.monotonic()
    (protocol.deliver(edit replica, member, message), Clock.monotonic() - started)
  }) catch e {
    Log.line("can't save a message from member {member}: {e}")
    return down
  }

  pay_for_message(member, edit meter, charge, handling_time)
  Reply { text, charge }
}
