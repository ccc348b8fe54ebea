// Sends the replica's broadcasts to a session that follows it, while that waits for input.
part of session

// Returns none, and leaves the line unread, if it's longer than `max_size`.
//
// Until the line comes, a follower is sent the replica's broadcasts as they're saved. Each session
// keeps its own place in the outbox, so a slow one holds up nobody else and misses nothing.
fn Session.read_line(edit self, edit connection: listener.Connection, max_size: Int) -> List<u8>? {
  while @followed is some(sent) {
    if database.state().outbox.size() > sent {
      @send_broadcasts(edit connection, sent)
      continue
    }

    news = database.watch(replica => replica.outbox.size() > sent) catch _ {
      fail listener.EndReason.aborted
    }

    line = connection.read_line_or(max_size, news.key, () => news.is_due()) catch :too_long {
      return none
    }

    if line is not none { return line }
  }

  connection.read_line(max_size) catch :too_long { return none }
}

// Sends the next few together, since a write costs far more than a line does.
fn Session.send_broadcasts(edit self, edit connection: listener.Connection, after: Int) {
  claim before protocol.broadcast_after { wait_for_share(old @member) returned true }

  if not @flush_and_wait(edit connection) { fail listener.EndReason.draining }

  var lines = "", last = after
  while lines.size < piece_size and protocol.broadcast_after(database.state(), last) is some(line) {
    lines.add("{line}\n")
    last += 1
  }

  @followed = last
  @send(edit connection, lines, :in_full)
  connection.mark_idle()
}
