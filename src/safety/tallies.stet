// A leader's tally is true: each member that it counts has pledged what it's counted for.
part of safety

// The leader was ready to send a log of just this size.
spec fn offers(leader: State, term: Int, size: Int) -> Bool {
  leader.is_leader() and leader.is_flushed() and leader.term() == term and leader.log.size == size
}

// What a follower has matched is a log that its leader sent, and it still has that.
proof fn match_is_true(history: History, time: Int, id: NodeId) {
  require 0 <= time <= history.end()
  decreases time

  spec now = history.at(time, id)
  claim if now.matched > 0 {
    covers(now.log, now.term(), now.matched)
      and any sent in 0..time { offers(history.moves[sent].after, now.term(), now.matched) }
  }

  if time == 0 or now.matched == 0 { return }
  match_is_true(history, time - 1, id)
  recall(history, time - 1, id)
  move = history.moves[time - 1]
  if move.after.id != id { return }
  if move.heard is some(message) and move.taken_append() is some(append) {
    sent = history.said_at(time - 1, message)
    trace_back(history, time - 1, message)
    append_moves_forward(history, time - 1, message, append)
    leaders_log_ends_in_its_term(history, sent + 1, message.from)
  }
}

// After its flush, a node has pledged in memory all that it holds of its term's log.
proof fn flush_makes_pledge(history: History, time: Int, id: NodeId, size: Int) {
  require 0 <= time <= history.end()

  spec now = history.at(time, id)

  require now.is_flushed(), not now.is_recovering(), covers(now.log, now.term(), size)

  claim Pledge { term: now.term(), size, basis: :memory }.is_made_by(now)

  mark_is_true(history, time, id)
  logs_are_genuine(history, time, id)
  if now.header.mark is none { prefix_is_genuine(history, now.card.log, now.log.size) }
}

spec fn History.is_true(self, by: Int, id: NodeId, term: Int, confirmed: Confirmed) -> Bool {
  (confirmed.held == 0
      or @has_pledged(by, id, Pledge { term, size: confirmed.held, basis: :memory }))
    and (confirmed.flushed == 0
      or @has_pledged(by, id, Pledge { term, size: confirmed.flushed, basis: :cards }))
}

proof fn confirmation_is_true(history: History, time: Int, id: NodeId, confirmed: Confirmed) {
  require 0 <= time <= history.end()

  spec now = history.at(time, id)

  require now.may_confirm(confirmed)

  claim history.is_true(time, id, now.term(), confirmed)

  if now.matched == 0 { return }
  match_is_true(history, time, id)
  sent = range_list(0, time)
      .first_where(at => offers(history.moves[at].after, now.term(), now.matched))
    else 0
  leader = history.moves[sent].after
  recall(history, sent, leader.id)
  leaders_log_ends_in_its_term(history, sent + 1, leader.id)
  flush_makes_pledge(history, sent + 1, leader.id, now.matched)
  flush_makes_pledge(history, time, id, now.matched)
  prove history.pledges(time, id, Pledge { term: now.term(), size: now.matched, basis: :memory })
  if confirmed.flushed == 0 { return }

  // The card starts with the leader's log.
  logs_are_genuine(history, time, id)
  logs_are_genuine(history, sent + 1, leader.id)
  logs_match(history, leader.log, now.log)
  prove now.card.log[..now.matched] == leader.log
  prefix_is_genuine(history, now.card.log, now.matched)
}

// A leader's card isn't marked for its term until it has that term's first entry. That's why the
// leader needn't test the term of what it commits.
proof fn leaders_card_is_current(history: History, time: Int, id: NodeId) {
  require 0 <= time <= history.end()
  decreases time

  spec now = history.at(time, id)
  claim if now.card.header.mark is some(mark) {
    mark.term < now.term()
      or (mark.term == now.term()
        and not now.is_candidate()
        and (not now.is_leader() or last_term(now.card.log) == now.term()))
  }

  if time == 0 { return }
  leaders_card_is_current(history, time - 1, id)
  mark_is_true(history, time, id)
  if now.is_leader() { leaders_log_ends_in_its_term(history, time, id) }
}

proof fn own_count_is_true(history: History, time: Int) {
  require 0 <= time < history.end()

  spec leader = history.moves[time].after

  require leader.is_leader(), history.moves[time].counts_itself(leader.id)

  claim history.is_true(time + 1, leader.id, leader.term(), leader.tally[leader.id])

  id = leader.id
  leaders_log_ends_in_its_term(history, time + 1, id)
  flush_makes_pledge(history, time + 1, id, leader.log.size)
  leaders_card_is_current(history, time + 1, id)
}

// A pledge implies any that's for fewer entries, or only in memory.
proof fn pledge_implies(history: History, time: Int, id: NodeId, made: Pledge, less: Pledge) {
  require less.term == made.term,
    less.size <= made.size,
    less.basis == :memory or made.basis == :cards
  claim if history.has_pledged(time, id, made) { history.has_pledged(time, id, less) }
}

proof fn tally_is_true(history: History, time: Int, leader: NodeId, id: NodeId) {
  require 0 <= time <= history.end()

  spec now = history.at(time, leader)

  require now.is_leader()
  decreases time

  claim history.is_true(time, id, now.term(), now.tally[id])

  recall(history, time - 1, leader)
  move = history.moves[time - 1]
  if history.at(time - 1, leader).is_leader() { tally_is_true(history, time - 1, leader, id) }
  if move.after.id != leader { return }
  if move.counts_itself(id) {
    own_count_is_true(history, time - 1)
    return
  }

  known = if move.before.is_leader() { move.before.tally[id] } else { Confirmed {} }
  told = move.confirmation_from(id) else Confirmed {}
  if move.heard is some(message) and move.confirmation_from(id) is not none {
    sent = history.said_at(time - 1, message)
    trace_back(history, time - 1, message)
    confirmation_is_true(history, sent, id, told)
  }

  counts_combine(history, time, id, now.term(), known, told, now.tally[id])
}

proof fn counts_combine(
  history: History,
  time: Int,
  id: NodeId,
  term: Int,
  known: Confirmed,
  told: Confirmed,
  count: Confirmed,
) {
  require history.is_true(time, id, term, known), history.is_true(time, id, term, told)
  require count.held <= max(max(known.held, known.flushed), told.held)
  require count.flushed <= max(known.flushed, told.flushed)
  claim history.is_true(time, id, term, count)
}
