// The rules that make the cluster safe, for proofs to use. They say what one node may do in one
// move, and leave out all that's only about timing. src/node.stet is proved to keep them.
//
// They share no arithmetic with the node's code, so that a slip there breaks a proof.
import ./card { Card, Header }
import ./entries { Entry }
import ./members { NodeId }
import ./messages { Message }
import ./quorum { Group }

pub spec type Standing = recovering | ordinary | candidate | leader

// All of a node that safety depends on.
pub spec data State {
  id: NodeId,
  header: Header,
  log: List<Entry>,
  card: Card,
  standing: Standing,
  backers: Group,  // Who has voted for a candidate.
}

// A step of a node is several moves: one for each input, and a few more to finish.
pub spec data Move { before: State, after: State, heard: Message? = none, said: List<Message> = [] }

pub spec fn State.term(self) -> Int { @header.term }

pub spec fn State.is_recovering(self) -> Bool { @standing is :recovering }

pub spec fn State.is_candidate(self) -> Bool { @standing is :candidate }

pub spec fn State.is_leader(self) -> Bool { @standing is :leader }

// Between steps, the card has the header. A node that has just restarted counts its recovery at
// once, and saves that in its first step.
pub spec fn State.is_saved(self) -> Bool {
  saved = @card.header
  @header == saved
    or (@is_recovering()
      and @header.term == saved.term
      and @header.vote == saved.vote
      and @header.mark == saved.mark
      and @header.recoveries == saved.recoveries + 1)
}

pub spec fn last_term(log: [Entry]) -> Int {
  if log.size == 0 { 0 } else { log[log.size - 1].term }
}

// The log isn't behind one that has this size and ends in this term.
pub spec fn covers(log: [Entry], term: Int, size: Int) -> Bool {
  last_term(log) > term or (last_term(log) == term and log.size >= size)
}

pub spec fn keeps_up(log: [Entry], other: [Entry]) -> Bool {
  covers(log, last_term(other), other.size)
}

pub spec fn Move.is_lawful(self) -> Bool {
  opaque
  @keeps_its_word() and @stands_fairly() and every message in @said { @may_say(message) }
}

pub spec fn Move.is_in_one_term(self) -> Bool { @after.term() == @before.term() }

// A message counts for nothing unless it's from the node's own term.
pub spec fn Move.heeded(self) -> Message? {
  if @heard is some(message) and message.term == @after.term() { message } else { none }
}

// Its term never goes back, and it has one vote in each term.
pub spec fn Move.keeps_its_word(self) -> Bool {
  @after.id == @before.id
    and @after.term() >= @before.term()
    and if @is_in_one_term() and @before.header.vote is not none {
      @after.header.vote == @before.header.vote
    }
}

// The candidate has this member's vote, from before the move or from the message that it heard.
pub spec fn Move.has_vote(self, id: NodeId) -> Bool {
  @before.backers[id]
    or (@heeded() is some(message) and message.body is :vote and message.from == id)
}

// It stands only in a new term, with its own vote, and leads only with three votes.
pub spec fn Move.stands_fairly(self) -> Bool {
  match @after.standing {
    :candidate => @after.log == @before.log and (@enters_election() or @counts_votes())
    :leader => @is_in_one_term() and (@before.is_leader() or @wins_election())
    else => true
  }
}

pub spec fn Move.enters_election(self) -> Bool {
  not @is_in_one_term()
    and not @before.is_recovering()
    and @after.header.vote == @after.id
    and every id in 0..5 { not @after.backers[id] or id == @after.id }
}

pub spec fn Move.counts_votes(self) -> Bool {
  @is_in_one_term()
    and @before.is_candidate()
    and every id in 0..5 { not @after.backers[id] or @has_vote(id) }
}

pub spec fn Move.wins_election(self) -> Bool {
  @before.is_candidate() and range_list(0, 5).count(id => @has_vote(id)) >= 3
}

pub spec fn Move.may_say(self, message: Message) -> Bool {
  message.from == @after.id and message.term == @after.term() and match message.body {
    :request_vote(end) =>
      @after.is_candidate() and end.term == last_term(@after.log) and end.size == @after.log.size
    :vote => @may_vote(message.to)
    else => true
  }
}

// A vote goes only to a candidate that asked for it, and whose log isn't behind the voter's.
pub spec fn Move.may_vote(self, candidate: NodeId) -> Bool {
  request = @heeded() else return false
  :request_vote(end) = request.body else return false
  own = last_term(@after.log)
  request.from == candidate
    and @after.header.vote == candidate
    and not @after.is_recovering()
    and (end.term > own or (end.term == own and end.size >= @after.log.size))
}

// The moves that a node makes, one after another, starting from a state.
pub spec data Trail { from: State, moves: List<Move> = [] }

pub spec fn Trail.end(self) -> State {
  if @moves.size == 0 { @from } else { @moves[@moves.size - 1].after }
}

pub spec fn Trail.then(self, move: Move) -> Trail { Trail { from: @from, moves: @moves + [move] } }

pub spec fn Trail.leads_to(self, state: State) -> Bool {
  @end() == state and every at, move in @moves {
    move.is_lawful() and move.before == if at == 0 { @from } else { @moves[at - 1].after }
  }
}

pub spec fn was_said(moves: [Move], message: Message) -> Bool {
  any move in moves { move.said.has(message) }
}
