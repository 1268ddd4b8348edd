// Every log is one that some leader had, so where a log ends says what's in it. And a node's log
// never falls behind where it was, unless the node restarts.
part of safety

proof fn leaders_log_ends_in_its_term(history: History, time: Int, id: NodeId) {
  spec leader = history.at(time, id)

  require 0 <= time <= history.end(), leader.is_leader()
  decreases time

  claim last_term(leader.log) == leader.term() and leader.term() > 0

  time_goes_forward(history, 0, time, id)
  if history.at(time - 1, id).is_leader() { leaders_log_ends_in_its_term(history, time - 1, id) }
}

proof fn leader_only_adds(history: History, early: Int, late: Int, id: NodeId) {
  spec was = history.at(early, id)
  spec now = history.at(late, id)

  require 0 <= early <= late <= history.end()
  require was.is_leader(), now.is_leader(), was.term() == now.term()
  decreases late

  claim was.log.is_prefix_of(now.log)

  if early < late {
    time_goes_forward(history, early, late - 1, id)
    leader_only_adds(history, early, late - 1, id)
  }
}

// A move that left a leader with just this log.
spec fn History.written_at(self, log: [Entry]) -> Int? {
  opaque

  claim match result {
    some(time) =>
      0 <= time < @end() and @moves[time].after.is_leader() and @moves[time].after.log == log
    none => every move in @moves { not move.after.is_leader() or move.after.log != log }
  }

  @moves.find_where(move => move.after.is_leader() and move.after.log == log)
}

// Leaders built this log an entry at a time, in terms that never went back.
spec fn History.is_genuine(self, log: [Entry]) -> Bool {
  opaque
  if log.size == 0 { return true }
  rest = log[..log.size - 1]
  @written_at(log) is not none and last_term(rest) <= last_term(log) and @is_genuine(rest)
}

proof fn prefix_is_genuine(history: History, log: [Entry], size: Int) {
  require history.is_genuine(log), 0 <= size <= log.size
  decreases log.size
  claim history.is_genuine(log[..size]) and last_term(log[..size]) <= last_term(log)

  if size < log.size { prefix_is_genuine(history, log[..log.size - 1], size) }
}

// Of two logs that end in the same term, one starts with the other.
proof fn logs_match(history: History, short: [Entry], long: [Entry]) {
  require history.is_genuine(short), history.is_genuine(long)
  require last_term(short) == last_term(long), short.size <= long.size
  claim short.is_prefix_of(long)

  if short.size > 0
      and history.written_at(short) is some(x)
      and history.written_at(long) is some(y) {
    a = history.moves[x].after.id
    b = history.moves[y].after.id
    leaders_log_ends_in_its_term(history, x + 1, a)
    one_leader_per_term(history, x + 1, a, y + 1, b)
    leader_only_adds(history, min(x, y) + 1, max(x, y) + 1, a)
  }
}

spec fn History.has_genuine_logs(self, node: State) -> Bool {
  @is_genuine(node.log)
    and @is_genuine(node.card.log)
    and last_term(node.log) <= node.term()
    and last_term(node.card.log) <= node.term()
}

// The state of the node that sent what's heard at this time, as it sent it.
spec fn History.sender(self, time: Int, message: Message) -> State {
  @at(@said_at(time, message) + 1, message.from)
}

// An append that fits gives the follower all that the leader had when it sent it.
proof fn append_brings_leaders_log(history: History, time: Int, message: Message, append: Append) {
  require 0 <= time < history.end()

  spec move = history.moves[time]
  spec leader = history.sender(time, message)

  require move.heard == message, move.taken_append() == append
  require history.is_genuine(move.before.log), history.is_genuine(leader.log)

  claim move.after.log
    == if leader.log.is_prefix_of(move.before.log) { move.before.log } else { leader.log }

  trace_back(history, time, message)
  shared = append.after.size
  prefix_is_genuine(history, move.before.log, shared)
  logs_match(history, move.before.log[..shared], leader.log[..shared])
}

proof fn logs_are_genuine(history: History, time: Int, id: NodeId) {
  require 0 <= time <= history.end()
  decreases time

  spec now = history.at(time, id)
  claim history.has_genuine_logs(now)

  if time == 0 { return }
  logs_are_genuine(history, time - 1, id)
  recall(history, time - 1, id)
  move = history.moves[time - 1]
  if move.after.id != id { return }
  if move.is_restart or now.log == move.before.log { return }

  // A leader's own log is genuine by definition. Any other new log is its sender's.
  if not now.is_leader() and move.heard is some(message) {
    trace_back(history, time - 1, message)
    logs_are_genuine(history, history.said_at(time - 1, message) + 1, message.from)
    if move.taken_append() is some(append) {
      append_brings_leaders_log(history, time - 1, message, append)
    }
  }
}

// A follower that takes an append is then no further behind than it was, or than the leader.
proof fn append_moves_forward(history: History, time: Int, message: Message, append: Append) {
  require 0 <= time < history.end()

  spec move = history.moves[time]
  spec leader = history.sender(time, message)

  require move.heard == message, move.taken_append() == append

  claim keeps_up(move.after.log, move.before.log) and keeps_up(move.after.log, leader.log)

  sent = history.said_at(time, message) + 1
  recall(history, time, move.after.id)
  trace_back(history, time, message)
  logs_are_genuine(history, time, move.after.id)
  leaders_log_ends_in_its_term(history, sent, message.from)
  append_brings_leaders_log(history, time, message, append)
  if leader.log.is_prefix_of(move.before.log) {
    prefix_is_genuine(history, move.before.log, leader.log.size)
  } else if not keeps_up(leader.log, move.before.log) {
    logs_match(history, leader.log, move.before.log)
  }
}

// Only a restart can set a log back.
proof fn log_moves_forward(history: History, time: Int) {
  require 0 <= time < history.end()

  spec move = history.moves[time]
  claim move.is_restart or keeps_up(move.after.log, move.before.log)

  logs_are_genuine(history, time, move.after.id)
  if move.heard is some(message) and move.taken_append() is some(append) {
    append_moves_forward(history, time, message, append)
  }
}
