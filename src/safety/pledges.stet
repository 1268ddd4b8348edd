// The heart of the proof. Once enough nodes have pledged part of a term's log, none of them is ever
// without it again, except while it's recovering.
part of safety

// The first `size` entries of the log of this term's leader, in memory or on a card.
spec data Pledge { term: Int, size: Int, basis: Basis }

spec fn Pledge.quorum(self) -> Int {
  if @basis == :memory { 4 } else { 3 }
}

spec fn Pledge.is_in(self, log: [Entry]) -> Bool { covers(log, @term, @size) }

// The card has the entries, or else will send the node to look for them.
spec fn Pledge.is_on(self, card: Card) -> Bool {
  @is_in(card.log) or (@basis == :memory and card.header.mark is some(mark) and mark.term == @term)
}

spec fn Pledge.is_made_by(self, node: State) -> Bool {
  node.term() == @term and not node.is_recovering() and @is_in(node.log) and @is_on(node.card)
}

spec fn Pledge.is_kept_by(self, node: State) -> Bool {
  is_looking = node.is_recovering() and node.header.mark is some(mark) and mark.term == @term
  @is_on(node.card) and (@is_in(node.log) or (@basis == :memory and is_looking))
}

// The term's leader is always the first to hold its entries.
spec fn History.is_offered(self, by: Int, term: Int, size: Int) -> Bool {
  any time in 0..min(by, @end()) {
    @moves[time].after.is_leader()
      and Pledge { term, size, basis: :memory }.is_made_by(@moves[time].after)
  }
}

spec fn History.pledges(self, time: Int, id: NodeId, pledge: Pledge) -> Bool {
  pledge.is_made_by(@at(time, id)) and @is_offered(time, pledge.term, pledge.size)
}

spec fn History.has_pledged(self, by: Int, id: NodeId, pledge: Pledge) -> Bool {
  any time in 0..=by { @pledges(time, id, pledge) }
}

spec fn History.pledged_at(self, by: Int, id: NodeId, pledge: Pledge) -> Int {
  opaque

  claim if @has_pledged(by, id, pledge) { 0 <= result <= by and @pledges(result, id, pledge) }

  range_list(0, by + 1).first_where(time => @pledges(time, id, pledge)) else 0
}

// Enough nodes make the pledge, sooner or later.
spec fn History.is_chosen(self, pledge: Pledge) -> Bool {
  range_list(0, 5).count(id => @has_pledged(@end(), id, pledge)) >= pledge.quorum()
}

// A node that has left a term has made all its pledges about it.
proof fn pledge_came_first(history: History, time: Int, id: NodeId, pledge: Pledge) {
  require 0 <= time <= history.end(), history.at(time, id).term() > pledge.term
  require history.has_pledged(history.end(), id, pledge)
  claim history.has_pledged(time, id, pledge)

  made = history.pledged_at(history.end(), id, pledge)
  if made > time { time_goes_forward(history, time, made, id) }
}

proof fn pledge_is_kept(history: History, time: Int, id: NodeId, pledge: Pledge) {
  require 0 <= time <= history.end(),
    history.is_chosen(pledge),
    history.has_pledged(time, id, pledge)
  decreases (time, 0)
  claim pledge.is_kept_by(history.at(time, id))

  if history.pledged_at(time, id, pledge) == time { return }
  pledge_is_kept(history, time - 1, id, pledge)
  recall(history, time - 1, id)
  move = history.moves[time - 1]
  if move.after.id != id { return }
  prove move.edits_log_fairly()
    and move.saves_fairly()
    and move.marks_fairly()
    and move.recovers_fairly()

  log_moves_forward(history, time - 1)
  if move.is_restart or move.after.is_recovering() or pledge.is_in(move.before.log) { return }

  // The node had forgotten the entries, and this move ends its recovery.
  if move.before.header.mark is some(mark) {
    if move.learns_from(mark.leader) {
      leader_restores(history, time - 1, mark, pledge)
    } else if last_term(move.after.log) <= mark.term {
      witnesses_restore(history, time - 1, mark, pledge)
    }
  }
}

// The leader pledged before the node did, and answered after.
proof fn leader_restores(history: History, time: Int, mark: FastMark, pledge: Pledge) {
  require 0 <= time < history.end(), history.is_chosen(pledge), pledge.basis == :memory

  spec move = history.moves[time]

  require history.has_pledged(time, move.after.id, pledge)
  require move.before.is_recovering(), move.before.header.mark == mark, mark.term == pledge.term
  require move.learns_from(mark.leader)
  decreases (time, 1)

  claim pledge.is_in(move.after.log)

  id = move.after.id
  made = history.pledged_at(time, id, pledge)
  mark_is_true(history, time, id)
  leader_pledged_first(history, made, mark.leader, pledge)
  if move.heard is some(answer) {
    trace_back(history, time, answer)
    answer_is_fresh(history, made, time, answer)
    pledge_is_kept(history, history.said_at(time, answer) + 1, mark.leader, pledge)
  }
}

proof fn leader_pledged_first(history: History, time: Int, leader: NodeId, pledge: Pledge) {
  require 0 <= time <= history.end(), pledge.basis == :memory
  require history.is_offered(time, pledge.term, pledge.size), history.has_led(leader, pledge.term)
  claim history.has_pledged(time, leader, pledge)

  offered = range_list(0, time).first_where(
    at => history.moves[at].after.is_leader() and pledge.is_made_by(history.moves[at].after)
  ) else 0
  led = range_list(0, history.end() + 1).first_where(
    at => history.at(at, leader).is_leader() and history.at(at, leader).term() == pledge.term
  ) else 0
  id = history.moves[offered].after.id
  one_leader_per_term(history, offered + 1, id, led, leader)
  prove history.pledges(offered + 1, leader, pledge)
}

// Of any two witnesses, one is among the four that pledged.
proof fn witnesses_restore(history: History, time: Int, mark: FastMark, pledge: Pledge) {
  require 0 <= time < history.end(), history.is_chosen(pledge), pledge.basis == :memory

  spec move = history.moves[time]

  require move.before.is_recovering(), move.before.header.mark == mark, mark.term == pledge.term
  require not move.is_restart, range_list(0, 5).count(peer => move.has_witness(peer)) >= 2
  decreases (time, 1)

  claim pledge.is_in(move.after.log)

  prove any peer in 0..5 {
    move.has_witness(peer) and history.has_pledged(history.end(), peer, pledge)
  }

  if range_list(0, 5).first_where(
    peer => move.has_witness(peer) and history.has_pledged(history.end(), peer, pledge)
  ) is some(peer) {
    witness_is_real(history, time, peer, mark)
    answered = range_list(0, time + 1)
        .first_where(at => witnesses(history.at(at, peer), mark, move.after.log))
      else 0
    pledge_came_first(history, answered, peer, pledge)
    pledge_is_kept(history, answered, peer, pledge)
  }
}
