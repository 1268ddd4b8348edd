// What a mark says is true, and so is what a node hears while it recovers.
part of safety

spec fn History.has_led(self, id: NodeId, term: Int) -> Bool {
  any time in 0..=@end() { @at(time, id).is_leader() and @at(time, id).term() == term }
}

// A mark names a term and its leader. That's the node's own term, unless it's recovering.
proof fn mark_is_true(history: History, time: Int, id: NodeId) {
  require 0 <= time <= history.end()
  decreases time

  spec now = history.at(time, id)
  claim if now.header.mark is some(mark) {
    history.has_led(mark.leader, mark.term)
      and mark.term <= now.term()
      and (mark.term == now.term() or now.is_recovering())
  }

  if time == 0 { return }
  mark_is_true(history, time - 1, id)
  recall(history, time - 1, id)
  move = history.moves[time - 1]
  if move.after.id != id { return }
  if move.heard is some(message) { trace_back(history, time - 1, message) }
}

// A node that has begun to recover since an earlier time has a number that it hadn't used by then.
proof fn recoveries_are_numbered(history: History, early: Int, late: Int, id: NodeId) {
  require 0 <= early <= late <= history.end()
  decreases late

  spec was = history.at(early, id)
  spec now = history.at(late, id)
  claim was.header.recoveries <= now.header.recoveries
  claim if now.is_recovering() and not was.is_recovering() {
    was.header.recoveries < now.header.recoveries
  }

  if early == late { return }
  recoveries_are_numbered(history, early, late - 1, id)
}

// An answer that counts was given after every time at which the asker wasn't recovering.
proof fn answer_is_fresh(history: History, early: Int, time: Int, message: Message) {
  require 0 <= early <= time < history.end()

  spec move = history.moves[time]

  require move.heard == message, move.before.is_recovering(), move.learns_from(message.from)
  require not history.at(early, move.after.id).is_recovering()

  claim early <= history.said_at(time, message)

  id = move.after.id
  answered = history.said_at(time, message)
  trace_back(history, time, message)
  recoveries_are_numbered(history, early, time, id)
  if history.moves[answered].heard is some(question) {
    trace_back(history, answered, question)
    asked = history.said_at(answered, question)
    if asked < early { recoveries_are_numbered(history, asked + 1, early, id) }
  }
}

// The peer had left the marked term and wasn't recovering, and this log is at least as good as its.
spec fn witnesses(peer: State, mark: FastMark, log: [Entry]) -> Bool {
  peer.term() > mark.term and not peer.is_recovering() and keeps_up(log, peer.log)
}

spec fn History.has_witnessed(self, by: Int, peer: NodeId, mark: FastMark, log: [Entry]) -> Bool {
  any time in 0..=by { witnesses(@at(time, peer), mark, log) }
}

// Each witness that a node counts really was one.
proof fn witness_is_real(history: History, time: Int, peer: NodeId, mark: FastMark) {
  require 0 <= time < history.end()

  spec move = history.moves[time]

  require move.before.is_recovering(), move.before.header.mark == mark
  require move.has_witness(peer), not move.is_restart
  decreases (time, 1)

  claim history.has_witnessed(time, peer, mark, move.after.log)

  // Either the node counted this witness already, or the witness has just answered.
  if move.before.backers[peer] {
    kept_witness_is_real(history, time, move.after.id, peer, mark)
  } else if move.heard is some(answer) {
    trace_back(history, time, answer)
  }
}

proof fn kept_witness_is_real(
  history: History,
  time: Int,
  id: NodeId,
  peer: NodeId,
  mark: FastMark,
) {
  require 0 <= time <= history.end()

  spec now = history.at(time, id)

  require now.is_recovering(), now.header.mark == mark, now.backers[peer]
  decreases (time, 0)

  claim history.has_witnessed(time, peer, mark, now.log)

  move = history.moves[time - 1]
  if move.after.id != id {
    kept_witness_is_real(history, time - 1, id, peer, mark)
  } else {
    witness_is_real(history, time - 1, peer, mark)
  }
}
