// Reads and answers long lines, within a limit on the memory that one member's can take.
part of session

// A long line stays with its sender until there's room for it. Handling one takes ten times the
// memory that holding it does, so a member's are handled one at a time.
fn Session.answer_long_line(edit self, edit connection: listener.Connection) -> Reply {
  proved require @member != group.own_member

  connection.flush()  // Earlier replies don't wait with this one.
  outcome = Queue.holding.take_turn(@member, max_long_lines, () => {
    if not wait_for_share(@member) { return none }
    line = @read_long_line(edit connection)
    some(@take_turn(:handling, session => session.answer(edit connection, line)))
  })

  if outcome is some(some(reply)) { return reply }

  // A shutdown ended the wait. Closing with input unread would reset the connection.
  tasks.uncanceled(100ms, () => connection.skip_line())
  down
}

// How many long lines one member may hold. Those of f liars get a sixteenth of the memory, and a
// line takes up to twice its size as it's read.
fn max_long_lines() -> Int {
  limit = runtime.read(:memory_limit) else return seats.max_sessions
  liars = group.max_liars(database.state().members())
  max(limit / 16 / liars / (2 * protocol.max_line_size), 1)
}

// It's read in pieces, or the connection would read as far ahead into the line after it.
fn Session.read_long_line(edit self, edit connection: listener.Connection) -> List<u8> {
  connection.mark_idle()  // The line's time to arrive starts again, now that it has done waiting.
  var line = List<u8>(), started = Clock.monotonic()
  while line.size < protocol.max_line_size {
    followed = @followed
    size = min(piece_size, protocol.max_line_size - line.size)
    if @read_line(edit connection, size) is some(rest) {
      line.extend(rest)
      return line
    }

    line.extend(connection.read_exact(size))

    // The listener times a follower's pieces one by one. A broadcast may have had to wait, so it
    // starts the time again.
    if @followed != followed { started = Clock.monotonic() }
    if Clock.monotonic() - started > max_line_time { fail listener.EndReason.idle }
  }

  fail listener.EndReason.too_long
}
