// All that a cluster has done, as the moves of its five nodes in the order that they were made.
// Time here is a count of moves, and not a clock.
part of safety

pub spec type History { moves: List<Move> }
  claim is_history(@moves)

// Each move keeps the rules, starts where its node left off, and hears only what was said to that
// node earlier. So a message may be lost, late, out of order or repeated, but not forged.
spec fn is_history(moves: [Move]) -> Bool {
  opaque
  every time in 0..moves.size { can_follow(moves[..time], moves[time]) }
}

spec fn can_follow(earlier: [Move], move: Move) -> Bool {
  move.is_lawful()
    and move.before == last_state(earlier, move.after.id)
    and if move.heard is some(message) {
      message.to == move.after.id and was_said(earlier, message)
    }
}

spec fn last_state(moves: [Move], id: NodeId) -> State {
  claim result.id == id

  if moves.size == 0 { return blank_state(id) }
  move = moves[moves.size - 1]
  if move.after.id == id { move.after } else { last_state(moves[..moves.size - 1], id) }
}

spec fn blank_state(id: NodeId) -> State {
  State {
    id,
    header: Header {},
    log: [],
    committed: 0,
    card: Card {},
    standing: :ordinary,
    backers: nobody,
    matched: 0,
    tally: [Confirmed {}; 5],
  }
}

spec fn History.end(self) -> Int { @moves.size }

// A node's state once this many moves have been made.
spec fn History.at(self, time: Int, id: NodeId) -> State {
  opaque

  claim result.id == id
  claim if time <= 0 { result == blank_state(id) }

  last_state(@moves[..max(0, min(time, @moves.size))], id)
}

// When the message that's heard at this time was said.
spec fn History.said_at(self, time: Int, message: Message) -> Int {
  opaque
  @moves[..max(0, min(time, @moves.size))].find_where(move => move.said.has(message)) else 0
}

// All that an induction needs to know about the move at this time.
proof fn recall(history: History, time: Int, id: NodeId) {
  require 0 <= time < history.end()

  spec move = history.moves[time]
  claim if move.after.id == id {
    move.is_lawful()
      and move.before == history.at(time, id)
      and move.after == history.at(time + 1, id)
  } else {
    history.at(time + 1, id) == history.at(time, id)
  }
}

// A message that's heard was said by an earlier move, which kept the rules.
proof fn trace_back(history: History, time: Int, message: Message) {
  require 0 <= time < history.end(), history.moves[time].heard == message

  spec sent = history.said_at(time, message)
  claim 0 <= sent < time and message.to == history.moves[time].after.id
  claim history.moves[sent].is_lawful() and history.moves[sent].may_say(message)
  claim history.moves[sent].after == history.at(sent + 1, message.from)
}

spec fn was_reached(moves: [Move], state: State) -> Bool {
  any move in moves { move.after == state }
}

// A time at which a node was in this state.
spec fn History.reached_at(self, state: State) -> Int {
  opaque

  claim if was_reached(@moves, state) { 0 < result <= @end() and @at(result, state.id) == state }

  time = @moves.find_where(move => move.after == state) else return 0
  proof recall(self, time, state.id)
  time + 1
}
