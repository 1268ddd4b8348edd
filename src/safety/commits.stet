// What enough nodes have pledged is in every later leader's log, so commits agree.
part of safety

// When a leader's tally shows enough copies, enough nodes really have pledged.
proof fn copies_are_real(history: History, time: Int, id: NodeId, pledge: Pledge) {
  require 0 <= time <= history.end()

  spec leader = history.at(time, id)

  require leader.has_copies(pledge.size, pledge.basis),
    pledge.term == leader.term(),
    pledge.size > 0

  claim range_list(0, 5).count(member => history.has_pledged(time, member, pledge))
    >= pledge.quorum()
  claim history.is_chosen(pledge) and pledge.term > 0 and pledge.is_in(leader.log)

  leaders_log_ends_in_its_term(history, time, id)
  prove every member in 0..5 {
    if counted(leader.tally[member], pledge.basis) >= pledge.size {
      history.has_pledged(time, member, pledge)
        and history.has_pledged(history.end(), member, pledge)
    }
  } by {
    tally_is_true(history, time, id, member)
    pledge_implies(
      history,
      time,
      member,
      Pledge { ..pledge, size: counted(leader.tally[member], pledge.basis) },
      pledge,
    )
  }
}

spec fn counted(confirmed: Confirmed, basis: Basis) -> Int {
  if basis == :memory { confirmed.held } else { confirmed.flushed }
}

// A later term's leader had the entries before it added any of its own. One of its three voters had
// pledged them, and wouldn't vote for a log that's behind.
proof fn later_leader_had_it(history: History, time: Int, id: NodeId, pledge: Pledge) {
  require 0 <= time <= history.end(), history.is_chosen(pledge)

  spec leader = history.at(time, id)

  require leader.is_leader(), leader.term() > pledge.term
  decreases time

  claim leader.log.size > 0 and pledge.is_in(leader.log[..leader.log.size - 1])

  recall(history, time - 1, id)
  move = history.moves[time - 1]
  before = history.at(time - 1, id)
  if move.after.id == id { prove move.stands_fairly() and move.edits_log_fairly() }

  if before.is_leader() {
    later_leader_had_it(history, time - 1, id, pledge)
    leaders_log_ends_in_its_term(history, time - 1, id)
    return
  }

  leader_was_elected(history, time, id)
  prove history.elected_at(time, id) == time - 1
  prove any voter in 0..5 {
    history.has_backed(time - 1, voter, before)
      and history.has_pledged(history.end(), voter, pledge)
  }

  if range_list(0, 5).first_where(
    voter => history.has_backed(time - 1, voter, before)
      and history.has_pledged(history.end(), voter, pledge)
  ) is some(voter) {
    voted = history.backed_at(time - 1, voter, before)
    pledge_came_first(history, voted, voter, pledge)
    pledge_is_kept(history, voted, voter, pledge)
  }
}

// A log that ends after a chosen pledge's term still covers it without its last entry.
proof fn later_log_has_it(history: History, log: [Entry], pledge: Pledge) {
  require history.is_chosen(pledge), history.is_genuine(log), last_term(log) > pledge.term > 0

  spec rest = log[..log.size - 1]
  claim log.size > 0 and history.is_genuine(rest) and pledge.is_in(rest)

  if history.written_at(log) is some(time) {
    id = history.moves[time].after.id
    later_leader_had_it(history, time + 1, id, pledge)
  }
}

// So all logs that cover a chosen pledge have the very same entries there.
proof fn chosen_entries_match(history: History, a: [Entry], b: [Entry], pledge: Pledge) {
  require history.is_chosen(pledge), pledge.term > 0, pledge.size >= 0
  require history.is_genuine(a), history.is_genuine(b), pledge.is_in(a), pledge.is_in(b)
  decreases a.size + b.size
  claim pledge.size <= a.size and pledge.size <= b.size and a[..pledge.size] == b[..pledge.size]

  // Each log is shortened until it ends in the pledge's term. Then one starts with the other.
  if last_term(a) > pledge.term {
    later_log_has_it(history, a, pledge)
    chosen_entries_match(history, a[..a.size - 1], b, pledge)
  } else if last_term(b) > pledge.term {
    later_log_has_it(history, b, pledge)
    chosen_entries_match(history, a, b[..b.size - 1], pledge)
  } else if a.size <= b.size {
    logs_match(history, a, b)
  } else {
    logs_match(history, b, a)
  }
}

// The chosen pledge that lets a node count its entries as committed.
spec fn History.grounds(self, time: Int, id: NodeId) -> Pledge {
  opaque

  require 0 <= time <= @end()
  decreases time

  now = @at(time, id)
  if time == 0 { return Pledge { term: 0, size: 0, basis: :cards } }
  move = @moves[time - 1]
  if now.committed == @at(time - 1, id).committed { return @grounds(time - 1, id) }
  if move.heard is some(message)
      and move.taken_append() is some(append)
      and now.committed == append.committed {
    proof trace_back(self, time - 1, message)
    return @grounds(@said_at(time - 1, message) + 1, message.from)
  }

  basis: Basis = if now.has_copies(now.committed, :memory) { :memory } else { :cards }
  Pledge { term: now.term(), size: now.committed, basis }
}

proof fn commit_is_chosen(history: History, time: Int, id: NodeId) {
  require 0 <= time <= history.end()
  decreases time

  spec now = history.at(time, id)
  spec pledge = history.grounds(time, id)
  claim if now.committed > 0 {
    pledge.size == now.committed
      and pledge.term > 0
      and history.is_chosen(pledge)
      and pledge.is_in(now.log)
  }

  if time == 0 or now.committed == 0 { return }
  commit_is_chosen(history, time - 1, id)
  recall(history, time - 1, id)
  move = history.moves[time - 1]
  if move.after.id != id { return }
  if now.committed == move.before.committed {
    log_moves_forward(history, time - 1)
  } else if move.heard is some(message)
      and move.taken_append() is some(append)
      and now.committed == append.committed {
    trace_back(history, time - 1, message)
    commit_is_chosen(history, history.said_at(time - 1, message) + 1, message.from)
    append_moves_forward(history, time - 1, message, append)
  } else {
    copies_are_real(history, time, id, pledge)
  }
}

// Two logs agree as far as both of two chosen pledges go, since each covers the earlier pledge.
proof fn logs_agree(history: History, a: [Entry], in_a: Pledge, b: [Entry], in_b: Pledge) {
  require history.is_genuine(a),
    history.is_chosen(in_a),
    in_a.is_in(a),
    in_a.term > 0,
    in_a.size > 0
  require history.is_genuine(b),
    history.is_chosen(in_b),
    in_b.is_in(b),
    in_b.term > 0,
    in_b.size > 0

  spec both = min(in_a.size, in_b.size)
  claim both <= a.size and both <= b.size and a[..both] == b[..both]

  chosen_entries_match(history, a, b, if in_a.is_in(b) { in_a } else { in_b })
}

proof fn states_agree(history: History, time: Int, id: NodeId, other_time: Int, other: NodeId) {
  require 0 <= time <= history.end(), 0 <= other_time <= history.end()

  spec a = history.at(time, id)
  spec b = history.at(other_time, other)
  spec both = min(a.committed, b.committed)
  claim a.committed <= a.log.size and b.committed <= b.log.size and a.log[..both] == b.log[..both]

  // Leaders built this node's log, so where it ends says what's in it.
  logs_are_genuine(history, time, id)

  // All that it has committed rests on a chosen pledge, which its log covers.
  commit_is_chosen(history, time, id)
  in_a = history.grounds(time, id)

  // Leaders built the other node's log too, so the two can be compared by where they end.
  logs_are_genuine(history, other_time, other)

  // The other node's commits rest on a chosen pledge of their own, perhaps from another term.
  commit_is_chosen(history, other_time, other)
  in_b = history.grounds(other_time, other)

  // Matching a log with itself shows that it's at least as long as its pledge.
  if a.committed > 0 { chosen_entries_match(history, a.log, a.log, in_a) }
  if b.committed > 0 { chosen_entries_match(history, b.log, b.log, in_b) }
  if both > 0 { logs_agree(history, a.log, in_a, b.log, in_b) }
}
