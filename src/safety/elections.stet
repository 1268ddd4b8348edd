// A term has at most one leader, and three nodes voted for it whose logs weren't ahead of its own.
part of safety

// Over any stretch of time, a node's term doesn't go back, and within a term nor does its vote. Nor
// can it return to an election that it has left.
proof fn time_goes_forward(history: History, early: Int, late: Int, id: NodeId) {
  require 0 <= early <= late <= history.end()
  decreases late

  spec was = history.at(early, id)
  spec now = history.at(late, id)
  claim was.term() <= now.term()
  claim if was.term() == now.term() {
    (was.header.vote is none or was.header.vote == now.header.vote)
      and (not now.is_candidate() or (was.is_candidate() and was.log == now.log))
      and (not now.is_leader() or was.is_candidate() or was.is_leader())
  }

  if early < late { time_goes_forward(history, early, late - 1, id) }
}

// The voter is fit to vote, has voted for the candidate, and has a log that isn't ahead of its.
spec fn backs(voter: State, candidate: State) -> Bool {
  voter.term() == candidate.term()
    and voter.header.vote == candidate.id
    and not voter.is_recovering()
    and keeps_up(candidate.log, voter.log)
}

spec fn History.has_backed(self, by: Int, voter: NodeId, candidate: State) -> Bool {
  any time in 0..=by { backs(@at(time, voter), candidate) }
}

// Each vote that a candidate counts was really cast.
proof fn vote_is_real(history: History, time: Int, voter: NodeId) {
  require 0 <= time < history.end()

  spec move = history.moves[time]

  require move.before.is_candidate(), move.is_in_one_term(), move.has_vote(voter)
  decreases (time, 1)

  claim history.has_backed(time, voter, move.before)

  id = move.after.id
  if move.before.backers[voter] {
    backer_is_real(history, time, id, voter)
  } else if move.heard is some(vote) {
    trace_back(history, time, vote)
    cast = history.said_at(time, vote)
    if history.moves[cast].heard is some(request) {
      trace_back(history, cast, request)
      time_goes_forward(history, history.said_at(cast, request) + 1, time, id)
    }
  }
}

proof fn backer_is_real(history: History, time: Int, id: NodeId, voter: NodeId) {
  require 0 <= time <= history.end()

  spec candidate = history.at(time, id)

  require candidate.is_candidate(), candidate.backers[voter]
  decreases (time, 0)

  claim history.has_backed(time, voter, candidate)

  if time > 0 {
    move = history.moves[time - 1]
    if move.after.id != id {
      backer_is_real(history, time - 1, id, voter)
    } else if move.is_in_one_term() {
      vote_is_real(history, time - 1, voter)
    }
  }
}

// When a leader won its election.
spec fn History.elected_at(self, time: Int, id: NodeId) -> Int {
  decreases time

  if time <= 0 or not @at(time, id).is_leader() { time } else { @elected_at(time - 1, id) }
}

// A leader was a candidate in the same term, with three real votes.
proof fn leader_was_elected(history: History, time: Int, id: NodeId) {
  require 0 <= time <= history.end(), history.at(time, id).is_leader()
  decreases time

  spec won = history.elected_at(time, id)
  spec candidate = history.at(won, id)
  claim 0 <= won < time
    and candidate.is_candidate()
    and candidate.term() == history.at(time, id).term()
  claim range_list(0, 5).count(voter => history.has_backed(won, voter, candidate)) >= 3

  recall(history, time - 1, id)
  move = history.moves[time - 1]
  unfold move.is_lawful()
  if history.at(time - 1, id).is_leader() {
    leader_was_elected(history, time - 1, id)
  } else {
    prove won == time - 1
    prove every voter in 0..5 {
      if move.has_vote(voter) { history.has_backed(won, voter, candidate) }
    } by {
      vote_is_real(history, won, voter)
    }
  }
}

proof fn one_leader_per_term(history: History, time: Int, a: NodeId, other_time: Int, b: NodeId) {
  require 0 <= time <= history.end(), 0 <= other_time <= history.end()
  require history.at(time, a).is_leader(), history.at(other_time, b).is_leader()
  require history.at(time, a).term() == history.at(other_time, b).term()
  claim a == b

  leader_was_elected(history, time, a)
  leader_was_elected(history, other_time, b)
  won_a = history.elected_at(time, a)
  won_b = history.elected_at(other_time, b)
  prove any voter in 0..5 {
    history.has_backed(won_a, voter, history.at(won_a, a))
      and history.has_backed(won_b, voter, history.at(won_b, b))
  }

  if range_list(0, 5).first_where(
    voter => history.has_backed(won_a, voter, history.at(won_a, a))
      and history.has_backed(won_b, voter, history.at(won_b, b))
  ) is some(voter) {
    x = history.backed_at(won_a, voter, history.at(won_a, a))
    y = history.backed_at(won_b, voter, history.at(won_b, b))
    time_goes_forward(history, min(x, y), max(x, y), voter)
  }
}

spec fn History.backed_at(self, by: Int, voter: NodeId, candidate: State) -> Int {
  claim if @has_backed(by, voter, candidate) {
    0 <= result <= by and backs(@at(result, voter), candidate)
  }

  range_list(0, by + 1).first_where(time => backs(@at(time, voter), candidate)) else 0
}
