// The rules that make the cluster safe, for proofs to use. They say what one node may do in one
// move, and leave out all that's only about timing. src/node.stet is proved to keep them.
//
// They share no arithmetic with the node's code, so that a slip there breaks a proof.
import ./card { Card, FastMark, Header }
import ./entries { Entry, Position }
import ./members { NodeId }
import ./messages { Answer, Append, Message }
import ./node { Ack }
import ./quorum { Basis, Confirmed, Group }

pub spec type Standing = recovering | ordinary | candidate | leader

// All of a node that safety depends on.
pub spec data State {
  id: NodeId,
  header: Header,
  log: List<Entry>,
  committed: Size,
  card: Card,
  standing: Standing,
  backers: Group,         // A candidate's voters, or the witnesses of a node that's recovering.
  matched: Size,          // How much of its leader's log a follower is about to confirm.
  tally: [Confirmed; 5],  // How much of its log a leader counts each member as having.
}

// A step of a node is several moves: one for each input, and a few more to finish.
pub spec data Move {
  before: State,
  after: State,
  heard: Message? = none,
  said: List<Message> = [],
  is_restart: Bool = false,
}

pub spec fn State.term(self) -> Int { @header.term }

pub spec fn State.is_recovering(self) -> Bool { @standing is :recovering }

pub spec fn State.is_candidate(self) -> Bool { @standing is :candidate }

pub spec fn State.is_leader(self) -> Bool { @standing is :leader }

// Between steps, the card has the header. A node that has just restarted counts its recovery at
// once, and saves that in its first step.
pub spec fn State.is_saved(self) -> Bool {
  saved = @card.header
  @header == saved
    or (@is_recovering()
      and @header.term == saved.term
      and @header.vote == saved.vote
      and @header.mark == saved.mark
      and @header.recoveries == saved.recoveries + 1)
}

// Its flush is done: the card has the header, and either the whole log or a mark.
pub spec fn State.is_flushed(self) -> Bool {
  @card.header == @header and (@header.mark is not none or @log.is_prefix_of(@card.log))
}

pub spec fn State.has_on_card(self, size: Int) -> Bool {
  0 <= size <= @log.size and @log[..size].is_prefix_of(@card.log)
}

pub spec fn last_term(log: [Entry]) -> Int {
  if log.size == 0 { 0 } else { log[log.size - 1].term }
}

// The log isn't behind one that has this size and ends in this term.
pub spec fn covers(log: [Entry], term: Int, size: Int) -> Bool {
  last_term(log) > term or (last_term(log) == term and log.size >= size)
}

pub spec fn keeps_up(log: [Entry], other: [Entry]) -> Bool {
  covers(log, last_term(other), other.size)
}

// The log has an entry of this term at this place.
pub spec fn passes(log: [Entry], position: Position) -> Bool {
  position.size <= log.size and last_term(log[..position.size]) == position.term
}

pub spec fn Move.is_lawful(self) -> Bool {
  opaque
  @keeps_its_word()
    and @stands_fairly()
    and @edits_log_fairly()
    and @saves_fairly()
    and @marks_fairly()
    and @recovers_fairly()
    and @matches_fairly()
    and @tallies_fairly()
    and @commits_fairly()
    and every message in @said { @may_say(message) }
}

pub spec fn Move.is_in_one_term(self) -> Bool { @after.term() == @before.term() }

// A message counts for nothing unless it's from the node's own term.
pub spec fn Move.heeded(self) -> Message? {
  if @heard is some(message) and message.term == @after.term() { message } else { none }
}

// Its term never goes back, and it has one vote in each term.
pub spec fn Move.keeps_its_word(self) -> Bool {
  @after.id == @before.id
    and @after.term() >= @before.term()
    and if @is_in_one_term() and @before.header.vote is not none {
      @after.header.vote == @before.header.vote
    }
}

// The candidate has this member's vote, from before the move or from the message that it heard.
pub spec fn Move.has_vote(self, id: NodeId) -> Bool {
  @before.backers[id]
    or (@heeded() is some(message) and message.body is :vote and message.from == id)
}

// It stands only in a new term, with its own vote, and leads only with three votes.
pub spec fn Move.stands_fairly(self) -> Bool {
  match @after.standing {
    :candidate => @after.log == @before.log and (@enters_election() or @counts_votes())
    :leader => @is_in_one_term() and (@before.is_leader() or @wins_election())
    else => true
  }
}

pub spec fn Move.enters_election(self) -> Bool {
  not @is_in_one_term()
    and not @before.is_recovering()
    and @after.header.vote == @after.id
    and every id in 0..5 { not @after.backers[id] or id == @after.id }
}

pub spec fn Move.counts_votes(self) -> Bool {
  @is_in_one_term()
    and @before.is_candidate()
    and every id in 0..5 { not @after.backers[id] or @has_vote(id) }
}

pub spec fn Move.wins_election(self) -> Bool {
  @before.is_candidate() and range_list(0, 5).count(id => @has_vote(id)) >= 3
}

// A leader only adds entries of its own term, and adds one as it takes office. Any other node takes
// entries only from an append, from an answer while it recovers, or from its card when it restarts.
pub spec fn Move.edits_log_fairly(self) -> Bool {
  if @is_restart { return @restarts() }
  if @after.is_leader() {
    return @adds_entry() or (@before.is_leader() and @after.log == @before.log)
  }

  @after.log == @before.log or @taken_append() is not none or @takes_better_log()
}

pub spec fn Move.restarts(self) -> Bool {
  @after.log == @before.card.log
    and @after.committed == 0
    and @after.card == @before.card
    and @after.header.mark == @before.card.header.mark
    and @after.standing
      == if @after.header.mark is none { Standing.ordinary } else { Standing.recovering }
    and not @after.backers.has(true)
    and @said.size == 0
}

pub spec fn Move.adds_entry(self) -> Bool {
  @after.log.size == @before.log.size + 1
    and @before.log.is_prefix_of(@after.log)
    and last_term(@after.log) == @after.term()
}

// The append fits the log, which is now the sender's, unless it had all of that already.
pub spec fn Move.taken_append(self) -> Append? {
  message = try @heeded()
  :append(append) = message.body else return none
  if @before.is_recovering() or not passes(@before.log, append.after) { return none }
  senders = @before.log[..append.after.size] + append.entries
  merged = if senders.is_prefix_of(@before.log) { @before.log } else { senders }
  if @after.log == merged { append } else { none }
}

pub spec fn Move.heeded_answer(self) -> Answer? {
  message = try @heeded()
  if message.body is :answer(answer) { answer } else { none }
}

pub spec fn Move.takes_better_log(self) -> Bool {
  @before.is_recovering()
    and @heeded_answer() is some(answer)
    and not keeps_up(@before.log, answer.log)
    and @after.log == answer.log
}

// A flush saves the header and the whole log.
pub spec fn Move.saves_fairly(self) -> Bool {
  @after.card == @before.card
    or (@after.card.header == @after.header and @after.card.log == @after.log)
}

// A mark names the node's term and that term's leader. It stays for as long as the node is
// recovering, and otherwise no longer than the term.
pub spec fn Move.marks_fairly(self) -> Bool {
  mark = @after.header.mark else return not @after.is_recovering()
  is_kept = @before.header.mark == mark
  if @after.is_recovering() { return is_kept }
  not @after.is_candidate()
    and ((is_kept and @is_in_one_term() and not @before.is_recovering()) or @may_mark(mark))
}

pub spec fn Move.may_mark(self, mark: FastMark) -> Bool {
  mark.term == @after.term()
    and ((@after.is_leader() and mark.leader == @after.id)
      or (@heeded() is some(message)
        and message.body is :append(_)
        and message.from == mark.leader))
}

// A recovery begins with a restart, and has a new number. It ends only on a good enough answer.
pub spec fn Move.recovers_fairly(self) -> Bool {
  @after.header.recoveries >= @before.header.recoveries
    and match (@before.is_recovering(), @after.is_recovering()) {
      (false, false) => true
      (false, true) => @is_restart and @after.header.recoveries > @before.header.recoveries
      (true, true) => every id in 0..5 { not @after.backers[id] or @has_witness(id) }
      (true, false) => not @is_restart and @has_learned_enough()
    }
}

// This peer answered a question from this recovery, and the log is now at least as good as its.
pub spec fn Move.learns_from(self, peer: NodeId) -> Bool {
  @heeded() is some(message)
    and message.from == peer
    and message.body is :answer(answer)
    and answer.recovery == @before.header.recoveries
    and keeps_up(@after.log, answer.log)
}

// A witness is a peer that answered after it had left the marked term.
pub spec fn Move.has_witness(self, peer: NodeId) -> Bool {
  mark = @before.header.mark else return false
  @before.backers[peer] or (@learns_from(peer) and @after.term() > mark.term)
}

pub spec fn Move.has_learned_enough(self) -> Bool {
  mark = @before.header.mark else return false
  @learns_from(mark.leader)
    or last_term(@after.log) > mark.term
    or range_list(0, 5).count(peer => @has_witness(peer)) >= 2
}

// A follower has matched only as far as the end of an append that it took in this term.
pub spec fn Move.matches_fairly(self) -> Bool {
  @after.matched == 0
    or (@after.matched == @before.matched and @is_in_one_term() and not @is_restart)
    or (@taken_append() is some(append)
      and @after.matched == append.after.size + append.entries.size)
}

// A leader counts a follower as having no more than it has confirmed in this term, and itself as
// having no more than it really has.
pub spec fn Move.tallies_fairly(self) -> Bool {
  not @after.is_leader() or every id in 0..5 { @counts_itself(id) or @counts_confirmed(id) }
}

pub spec fn Move.counts_itself(self, id: NodeId) -> Bool {
  id == @after.id
    and @after.is_flushed()
    and @after.tally[id].held <= @after.log.size
    and @after.has_on_card(@after.tally[id].flushed)
}

pub spec fn Move.counts_confirmed(self, id: NodeId) -> Bool {
  known = if @before.is_leader() { @before.tally[id] } else { Confirmed {} }
  told = @confirmation_from(id) else Confirmed {}
  @after.tally[id].held <= max(max(known.held, known.flushed), told.held)
    and @after.tally[id].flushed <= max(known.flushed, told.flushed)
}

pub spec fn Move.confirmation_from(self, id: NodeId) -> Confirmed? {
  message = try @heeded()
  if message.from == id and message.body is :accepted(confirmed) { confirmed } else { none }
}

// A leader commits what its tally shows enough copies of, and a follower what its leader has
// committed.
pub spec fn Move.commits_fairly(self) -> Bool {
  @is_restart
    or @after.committed == @before.committed
    or (@taken_append() is some(append) and @after.committed == append.committed)
    or @after.has_copies(@after.committed, :memory)
    or @after.has_copies(@after.committed, :cards)
}

// It leads, and its tally shows its first `size` entries in four memories, or on three cards.
pub spec fn State.has_copies(self, size: Int, basis: Basis) -> Bool {
  @is_leader() and size <= @log.size and match basis {
    :memory => @tally.count(each => each.held >= size) >= 4
    :cards => @tally.count(each => each.flushed >= size) >= 3
  }
}

// It acknowledges a write only as an entry of its own term, with enough copies.
pub spec fn State.may_acknowledge(self, ack: Ack) -> Bool {
  @has_copies(ack.index + 1, ack.basis)
    and @log[ack.index].term == @term()
    and @log[ack.index].write == ack.write
}

pub spec fn Move.may_say(self, message: Message) -> Bool {
  message.from == @after.id and message.term == @after.term() and match message.body {
    :request_vote(end) =>
      @after.is_candidate() and end.term == last_term(@after.log) and end.size == @after.log.size
    :vote => @may_vote(message.to)
    :append(append) => @after.may_send(append)
    :accepted(confirmed) => @is_in_one_term() and @before.may_confirm(confirmed)
    :ask(question) => question.recovery == @after.header.recoveries
    :answer(answer) => @may_answer(message.to, answer)
    else => true
  }
}

// A vote goes only to a candidate that asked for it, and whose log isn't behind the voter's.
pub spec fn Move.may_vote(self, candidate: NodeId) -> Bool {
  request = @heeded() else return false
  :request_vote(end) = request.body else return false
  own = last_term(@after.log)
  request.from == candidate
    and @after.header.vote == candidate
    and not @after.is_recovering()
    and (end.term > own or (end.term == own and end.size >= @after.log.size))
}

// An answer is the whole log of a node that isn't recovering, and repeats its question's number.
pub spec fn Move.may_answer(self, asker: NodeId, answer: Answer) -> Bool {
  not @after.is_recovering()
    and answer.log == @after.log
    and @heeded() is some(message)
    and message.from == asker
    and message.body is :ask(question)
    and question.recovery == answer.recovery
}

// A follower confirms what it has matched, after its flush, and calls it flushed only if it is.
pub spec fn State.may_confirm(self, confirmed: Confirmed) -> Bool {
  not @is_recovering()
    and @is_flushed()
    and confirmed.held == @matched
    and (confirmed.flushed == 0 or (confirmed.flushed == @matched and @has_on_card(@matched)))
}

// An append is the end of the leader's log, and is sent after its flush.
pub spec fn State.may_send(self, append: Append) -> Bool {
  @is_leader()
    and @is_flushed()
    and passes(@log, append.after)
    and append.entries == @log[append.after.size..]
    and append.committed == @committed
}

// The moves that a node makes, one after another, starting from a state.
pub spec data Trail { from: State, moves: List<Move> = [] }

pub spec fn Trail.end(self) -> State {
  if @moves.size == 0 { @from } else { @moves[@moves.size - 1].after }
}

pub spec fn Trail.then(self, move: Move) -> Trail {
  claim if @is_lawful() and move.is_lawful() and move.before == @end() { result.is_lawful() }

  longer = Trail { from: @from, moves: @moves + [move] }
  unfold @is_lawful()
  unfold longer.is_lawful()
  longer
}

pub spec fn Trail.is_lawful(self) -> Bool {
  opaque
  every at, move in @moves {
    move.is_lawful() and move.before == if at == 0 { @from } else { @moves[at - 1].after }
  }
}

pub spec fn Trail.leads_to(self, state: State) -> Bool { @is_lawful() and @end() == state }

pub spec fn was_said(moves: [Move], message: Message) -> Bool {
  any move in moves { move.said.has(message) }
}
