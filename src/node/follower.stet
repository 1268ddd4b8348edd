// Following: copying the leader's log, and noticing when its heartbeats stop.
part of node

type Following {
  heard_at: Duration,
  // How much of the leader's log it has matched in this step. That's confirmed after the flush.
  matched: Size?,
  leader: NodeId,
}

fn Node.follow(edit self, now: Duration, leader: NodeId, append: Append) -> Body? {
  var matched = if @role is :follower(following) { following.matched } else { none }
  fits = reaches(@log, append.after)
  if fits {
    @merge(append.after.size, append.entries)
    @committed = max(@committed, append.committed)
    matched = max(matched else 0, append.after.size + append.entries.size)
  }

  @take_role(now, :follower(Following { leader, heard_at: now, matched }))
  @set_mode(if @is_warned { :careful } else { append.mode }, leader)
  if fits { return none }

  // Either the log is too short, or it differs somewhere after what's known to be committed.
  :rejected(if @log.size < append.after.size { @log.size } else { @committed })
}

// Puts the entries in the log from `start` on. The log is only cut short where they differ from it,
// so a late copy of an old append removes nothing.
fn Node.merge(edit self, start: Size, entries: [Entry]) {
  shared = shared_size(@log[start..], entries)
  if shared < entries.size { @replace_tail(start + shared, entries[shared..]) }
}

fn Node.replace_tail(edit self, keep: Size, entries: [Entry]) {
  @flushed = min(@flushed, keep)
  @log.truncate(keep)
  @log.extend(entries)
}

fn Node.watch_leader(edit self, now: Duration) {
  if @role is :follower(following) and now - following.heard_at > longest_silence {
    @header.mark = none
    @role = :waiting
  }
}

fn Node.confirm(edit self) -> List<Message> {
  if edit @role is :follower(following) and following.matched.take() is some(held) {
    confirmed = Confirmed { held, flushed: if held <= @flushed { held } else { 0 } }
    leader = following.leader
    return [@message_to(leader, :accepted(confirmed))]
  }

  []
}
