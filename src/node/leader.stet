// Leading: sending the log to the followers, and acknowledging writes.
part of node

type Leadership {
  confirmed: [Confirmed; member_count] = [Confirmed {}; member_count],
  sent: [Size; member_count],  // How much of the log each follower should have by now.
  // When each follower last accepted the log. It's none for those that aren't healthy.
  heard_at: [Duration?; member_count] = [none; member_count],
}

fn Node.start_leading(edit self, now: Duration) {
  @take_role(now, :leader(Leadership { sent: [@log.size; member_count] }))
  @log.push(Entry { term: @header.term, write: none })
}

// Any other node drops the write, and the client gets no acknowledgment.
fn Node.propose(edit self, write: WriteId) {
  if @is_leader() { @log.push(Entry { term: @header.term, write }) }
}

fn Leadership.note_accepted(edit self, now: Duration, follower: NodeId, confirmed: Confirmed) {
  edit known = @confirmed[follower]
  known.held = max(known.held, confirmed.held)
  known.flushed = max(known.flushed, confirmed.flushed)
  @heard_at[follower] = now
}

// The leader counts itself.
fn Leadership.healthy_count(self) -> Int { 1 + @heard_at.count(time => time is not none) }

fn Node.watch_followers(edit self, now: Duration) {
  if edit @role is :leader(leadership) {
    for id in 0..member_count {
      if leadership.heard_at[id] is some(time) and now - time > longest_silence {
        leadership.heard_at[id] = none
      }
    }

    // Without a majority, it soon times out and steps down.
    if leadership.healthy_count() >= bare_majority { @timeout_at = now + election_timeout(@id) }
  }
}

// Raft commits an earlier term's entries only along with one of the leader's own. That needs no
// test here: an append runs to the end of the log, so each confirmation covers the term's first
// entry.
fn Node.commit(edit self) -> List<Ack> {
  var acks = List<Ack>()
  if edit @role is :leader(leadership) {
    leadership.confirmed[@id] = Confirmed { held: @log.size, flushed: @flushed }
    while @committed < @log.size {
      basis = commit_basis(leadership.confirmed, @committed + 1, :careful) else break
      entry = @log[@committed]
      if entry.term == @header.term and entry.write is some(write) {
        acks.push(Ack { write, index: @committed, basis })
      }

      @committed += 1
    }
  }

  acks
}

// New entries go out at once. A heartbeat is an append that may have none.
fn Node.send_appends(edit self, is_heartbeat: Bool) -> List<Message> {
  var messages = List<Message>()
  if edit @role is :leader(leadership) {
    for to in 0..member_count {
      sent = leadership.sent[to]
      if to == @id or (sent == @log.size and not is_heartbeat) { continue }
      append = Append { after: end_of(@log[..sent]), entries: @log[sent..], committed: @committed }
      messages.push(Message { from: @id, to, term: @header.term, body: :append(append) })
      leadership.sent[to] = @log.size
    }
  }

  messages
}
