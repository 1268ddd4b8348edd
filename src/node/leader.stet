// Leading: sending the log to the followers, choosing the mode, and acknowledging writes.
part of node

type Leadership {
  confirmed: [Confirmed; member_count] = [Confirmed {}; member_count],
  sent: [Size; member_count],  // How much of the log each follower should have by now.
  // When each follower last accepted the log. It's none for those that aren't healthy.
  heard_at: [Duration?; member_count] = [none; member_count],
  // When each member was last known to be warned. It's none once that's over, or the member is
  // gone.
  warned_at: [Duration?; member_count] = [none; member_count],
  trouble_at: Duration,
}

fn Node.start_leading(edit self, now: Duration) {
  @take_role(now, :leader(Leadership { sent: [@log.size; member_count], trouble_at: now }))
  @log.push(Entry { term: @header.term, write: none })
}

// Any other node drops the write, and the client gets no acknowledgment.
fn Node.propose(edit self, write: WriteId) {
  if @is_leader() { @log.push(Entry { term: @header.term, write }) }
}

fn Leadership.note_accepted(edit self, now: Duration, follower: NodeId, confirmed: Confirmed) {
  edit known = @confirmed[follower]
  known.held = max(known.held, confirmed.held)
  known.flushed = max(known.flushed, confirmed.flushed)
  @heard_at[follower] = now
}

// A warning is trouble up to the moment that it's found to be over.
fn Leadership.note_warning(edit self, now: Duration, member: NodeId, is_warned: Bool) {
  if is_warned or @warned_at[member] is not none { @trouble_at = now }
  @warned_at[member] = if is_warned { now } else { none }
}

// The leader counts itself.
fn Leadership.healthy_count(self) -> Int { 1 + @heard_at.count(time => time is not none) }

// The follower is gone, and so is whatever it held only in memory.
fn Leadership.lose(edit self, now: Duration, follower: NodeId) {
  if @heard_at[follower].take() is not none { @trouble_at = now }
  @confirmed[follower].held = @confirmed[follower].flushed
}

// Losing any follower is trouble, and so is a warning, and having no follower to spare.
fn Leadership.check_health(edit self, now: Duration) {
  for id in 0..member_count {
    if @heard_at[id] is some(time) and now - time > longest_silence { @lose(now, id) }
    if @warned_at[id] is some(time) {
      @trouble_at = now
      if now - time > longest_silence { @warned_at[id] = none }
    }
  }

  if @healthy_count() < fast_quorum { @trouble_at = now }
}

fn Node.watch_followers(edit self, now: Duration) {
  if edit @role is :leader(leadership) {
    leadership.note_warning(now, @id, @is_warned)
    leadership.check_health(now)

    // Without a majority, it soon times out and steps down.
    if leadership.healthy_count() >= bare_majority { @timeout_at = now + election_timeout(@id) }

    is_calm = now - leadership.trouble_at >= calm_period
    mode: Mode = if is_calm and @policy == :flush_in_trouble { :fast } else { :careful }
    if mode != @mode() {
      @set_mode(mode, @id)
      @announce_at = now
    }
  }
}

// Raft commits an earlier term's entries only along with one of the leader's own. That needs no
// test here: an append runs to the end of the log, so each confirmation covers the term's first
// entry.
fn Node.commit(edit self) -> List<Ack> {
  proved require @state().is_flushed()
  claim quiet_move(old @state(), @state()).is_lawful()
  claim @is_recovering() == old @is_recovering() and @contact() == old @contact()
  claim every ack in result {
    is_backed(ack, @confirmations(), @log) and @state().may_acknowledge(ack)
  }

  var acks = List<Ack>()
  mode = @mode()
  if edit @role is :leader(leadership) {
    leadership.confirmed[@id] = Confirmed { held: @log.size, flushed: @flushed }
    while @committed < @log.size {
      basis = commit_basis(leadership.confirmed, @committed + 1, mode) else break
      entry = @log[@committed]
      if entry.term == @header.term and entry.write is some(write) {
        acks.push(Ack { write, index: @committed, basis })
      }

      @committed += 1
    }
  }

  acks
}

// New entries go out at once. A heartbeat is an append that may have none.
fn Node.send_appends(edit self, is_heartbeat: Bool) -> List<Message> {
  proved require @state().is_flushed()
  claim @is_recovering() == old @is_recovering() and @contact() == old @contact()
  claim @confirmations() == old @confirmations()
  claim @state() == old @state()
  claim every message in result {
    message.from == @id
      and message.term == @header.term
      and message.is_warned == @is_warned
      and message.body is :append(append)
      and @state().may_send(append)
      and append.mode == @mode()
  }

  :leader(leadership) = edit @role else return []
  sent_before = replace(edit leadership.sent, [@log.size; member_count])
  var messages = List<Message>()
  for to, sent in sent_before {
    if to == @id or (sent == @log.size and not is_heartbeat) { continue }
    append = Append {
      after: end_of(@log[..sent]),
      entries: @log[sent..],
      committed: @committed,
      mode: @mode(),
    }

    messages.push(@message_to(to, :append(append)))
  }

  messages
}
