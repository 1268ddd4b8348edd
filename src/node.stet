// The rules that each node follows. A node has no clock, card or network of its own: `step` is told
// the time, what has arrived and whether its mains has failed, and returns what to flush and what
// to send.
import ./card { Card, FastMark, Flush, Header, is_flushed }
import ./entries { Entry, Position, Term, WriteId, end_of, reaches, shared_size }
import ./members { NodeId, member_count }
import ./messages { Answer, Append, Body, Message, Question }
import ./quorum {
  Basis, Confirmed, Group, Mode, bare_majority, commit_basis, fast_quorum, nobody, size_of,
  witness_quorum,
}
import ./rules { Move, State, Trail, was_said }

part node/election, node/follower, node/leader, node/recovery, node/spec

const heartbeat_interval = 20ms
const longest_silence = 70ms  // After this, three heartbeats have been missed.
const calm_period = 500ms     // Fast mode waits for this long without trouble.

// Each node waits a different time, so that their elections seldom collide.
fn election_timeout(id: NodeId) -> Duration { 150ms + 30ms * id }

// A cluster that always flushes is what the savings are measured against.
pub type Policy = flush_in_trouble | always_flush

type Role =
  | recovering(Recovery)  // It crashed in fast mode, and may have forgotten what it confirmed.
  | waiting               // It knows of no live leader.
  | canvassing(Group)     // These members would vote for it.
  | candidate(Group)      // These members have voted for it.
  | follower(Following)
  | leader(Leadership)

pub type Node {
  pub readonly id: NodeId,
  pub readonly header: Header,
  pub readonly log: List<Entry>,
  pub readonly committed: Size = 0,
  policy: Policy,
  saved_header: Header,
  flushed: Size,  // This much of the log is also on the card.
  role: Role,
  timeout_at: Duration,
  announce_at: Duration,
  is_warned: Bool = false,  // Its mains has failed, so it may lose power at any moment.
  card: ProofOnly<Card>,    // What the card holds, once every flush so far has finished.
}
  claim @card.header == @saved_header
  claim @flushed <= @log.size and @log[..@flushed].is_prefix_of(@card.log)
  // The mark stays until recovery is over, so another power cut doesn't make the node forget it.
  claim if @role is :recovering(recovery) { @header.mark == recovery.mark }
  claim @header.mark is none or @role is :recovering(_) | :follower(_) | :leader(_)
  // A warned follower is careful, whatever mode its leader sends.
  claim if @is_warned and @role is :follower(_) { @header.mark is none }
  // A follower that the leader knows is gone counts only for what's on its card.
  claim if @role is :leader(leadership) { leadership.discounts_the_lost(@id) }

pub type Input = message(Message) | write(WriteId)

// Tells the client that its write is committed, as the entry at `index`.
pub data Ack { write: WriteId, index: Size, basis: Basis }

// The flush has to finish before anything else here leaves the machine, and before the next step.
pub data Output {
  flush: Flush?,
  messages: List<Message>,
  acks: List<Ack>,
  moves: ProofOnly<List<Move>> = proof_only([]),
}

// Starts a node from what's on its card.
pub fn Node.boot(id: NodeId, card: Card, policy: Policy, now: Duration) -> Node {
  claim result.is_recovering() == (card.header.mark is not none)
  claim result.card == card and result.policy == policy

  var header = card.header, role = Role.waiting
  if header.mark is some(mark) {
    header.recoveries += 1
    role = :recovering(Recovery { mark })
  }

  Node {
    id,
    header,
    log: card.log,
    policy,
    saved_header: card.header,
    flushed: card.log.size,
    role,
    timeout_at: now + election_timeout(id),
    announce_at: now,
    card: proof_only(card),
  }
}

pub fn Node.is_leader(self) -> Bool { @role is :leader(_) }

pub fn Node.is_recovering(self) -> Bool { @role is :recovering(_) }

pub fn Node.mode(self) -> Mode {
  if @header.mark is none or @is_recovering() { :careful } else { :fast }
}

// Handles all that has arrived since the last step, with at most one flush.
pub fn Node.step(edit self, now: Duration, inputs: [Input], is_warned: Bool) -> Output {
  // It keeps the rules in src/rules.stet. Its moves account for all that it hears and says.
  claim Trail { from: old @state(), moves: result.moves }.leads_to(@state())
  claim not result.moves.is_empty() and hear_only(result.moves, inputs)
  claim every message in result.messages { was_said(result.moves, message) }
  claim every ack in result.acks { @state().may_acknowledge(ack) }

  // The flush is all that changes the card.
  claim match result.flush {
    some(flush) => is_flushed(old @card, flush, @card)
    none => @card == old @card
  }

  // The term and the vote are on the card before anything is sent. So is the whole log, unless the
  // card is marked to say otherwise.
  claim @card.header == @header
  claim @card.header.mark is not none or @log.is_prefix_of(@card.log)

  // It says that entries are flushed only if they are, and acknowledges only what's backed by
  // copies.
  claim every message in result.messages { is_honest(message.body, @flushed) }
  claim every ack in result.acks { is_backed(ack, @confirmations(), @log) }

  // It doesn't count on the memory of a follower that it hasn't heard from in the last 70 ms.
  claim every ack in result.acks { has_live_holders(ack, @id, @confirmations(), @contact()) }
  claim is_current(@contact(), now)

  // It's in fast mode only while it hears from its leader, or as leader from three followers.
  claim if @mode() == :fast { is_in_touch(@contact(), now) }
  claim is_explained(old @contact(), @contact(), inputs, now)

  // A leader turns careful when it loses any follower, and stays so if it's told always to flush.
  claim @policy == old @policy
  claim if @is_leader() and @policy == :always_flush { @mode() == :careful }
  claim if @is_leader() and has_lost_one(old @contact(), @contact()) { @mode() == :careful }

  // A warned node isn't in fast mode. Unless it's recovering, a power cut can take nothing from it.
  claim if is_warned { @mode() == :careful }
  claim if is_warned and not @is_recovering() {
    @card.header.mark is none and @log.is_prefix_of(@card.log)
  }

  // It tells of its warning in all that it sends, and a leader that hears of one turns careful.
  claim every message in result.messages { message.is_warned == is_warned }
  claim if @is_leader() and inputs.any(input => is_warning(input, old @header.term)) {
    @mode() == :careful
  }

  // A node that hasn't recovered only asks questions, and only an answer can end that.
  claim if @is_recovering() {
    result.acks.is_empty() and every message in result.messages { message.body is :ask(_) }
  }

  claim if old @is_recovering() and not inputs.any(input => is_answer(input)) { @is_recovering() }

  spec var trail = Trail { from: @state() }
  @heed_warning(is_warned)
  spec trail = trail.then(quiet_move(trail.end(), @state()))
  var messages = List<Message>(), has_heard_old_leader = false
  for at, input in inputs {
    invariant trail.from == old @state() and trail.leads_to(@state())
    invariant every message in messages { was_said(trail.moves, message) }
    invariant if has_lost_one(old @contact(), @contact()) { @is_troubled(now) }
    invariant every message in messages { message.body is not :accepted(_) }
    invariant @is_warned == is_warned
      and every message in messages { message.is_warned == is_warned }
    invariant if @header.term != old @header.term
        or inputs[..at].any(each => is_warning(each, old @header.term)) {
      @is_troubled(now)
    }

    invariant if @is_recovering() { messages.is_empty() }

    // Only an answer ends recovery. The prover can find this too, but takes a long search.
    invariant if old @is_recovering() and not inputs[..at].any(each => is_answer(each)) {
      @is_recovering()
    }

    if @is_from_old_leader(input) { has_heard_old_leader = true }
    reply = @handle(now, input)
    spec trail = trail.then(input_move(trail.end(), input, @state(), reply))
    if take reply is some(message) { messages.push(message) }
  }

  @watch_clock(now)
  spec trail = trail.then(quiet_move(trail.end(), @state()))
  flush = @flush_if_needed()
  spec trail = trail.then(quiet_move(trail.end(), @state()))
  acks = @commit()
  spec trail = trail.then(quiet_move(trail.end(), @state()))
  proof holders_are_live(self, acks)
  news = @announce(now, has_heard_old_leader)
  spec trail = trail.then(Move { before: trail.end(), after: @state(), said: news })
  messages.append(news)
  Output { flush, messages, acks, moves: proof_only(trail.moves) }
}

// A warned follower turns careful here, without waiting to be told. A leader counts its own warning
// as trouble when it chooses everyone's mode, in `watch_followers`.
fn Node.heed_warning(edit self, is_warned: Bool) {
  claim quiet_move(old @state(), @state()).is_lawful()

  @is_warned = is_warned
  if is_warned and @role is :follower(_) { @header.mark = none }
}

// It's from a leader that doesn't know that its term is over.
fn Node.is_from_old_leader(self, input: Input) -> Bool {
  input is :message(message) and message.term < @header.term and message.body is :append(_)
}

// Returns the reply, if there is one.
fn Node.handle(edit self, now: Duration, input: Input) -> Message? {
  claim input_move(old @state(), input, @state(), result).is_lawful()

  // Until it has recovered, it casts no vote and gives no reply.
  claim if old @is_recovering() {
    result is none and (@header.vote is none or @header.vote == old @header.vote)
  }

  claim is_explained(old @contact(), @contact(), [input], now)
  claim if old @is_troubled(now) or has_lost_one(old @contact(), @contact()) { @is_troubled(now) }

  claim if @header.term != old @header.term or is_warning(input, old @header.term) {
    @is_troubled(now)
  }

  claim if result is some(reply) { reply.is_warned == @is_warned }

  // A follower takes its mode from its leader, unless it's warned.
  claim if input is :message(message)
      and message.body is :append(append)
      and message.term == @header.term {
    @is_recovering() or @mode() == if @is_warned { :careful } else { append.mode }
  }

  // A question tells a leader that the asker has lost its memory.
  claim if input is :message(message) and message.body is :ask(_) and message.term == @header.term {
    not is_healthy(@contact(), message.from)
  }

  claim if old @is_recovering() and not is_answer(input) { @is_recovering() }
  claim if @is_recovering() { old @is_recovering() }
  claim if result is some(reply) { reply.body is not :accepted(_) }
  claim @card == old @card

  match input {
    :write(write) => @propose(write)
    :message(message) => if @receive(now, message) is some(reply) {
      return @message_to(message.from, reply)
    }
  }

  none
}

fn Node.receive(edit self, now: Duration, message: Message) -> Body? {
  // The sender of an old message will hear of the new term, since no node stays quiet for long.
  if message.term < @header.term { return none }

  if message.term > @header.term { @enter_term(now, message.term) }
  if edit @role is :leader(leadership) {
    leadership.note_warning(now, message.from, message.is_warned)
  }

  match message.body {
    :answer(answer) => @learn(now, message.from, answer)
    _ if @is_recovering() => {}
    :ask(question) => return @answer(now, message.from, question)
    :canvass(end) => if @would_support(end) { return :support }
    :support => @count_support(now, message.from)
    :request_vote(end) => if @cast_vote(now, message.from, end) { return :vote }
    :vote => @count_vote(now, message.from)
    :append(append) => return @follow(now, message.from, append)
    :accepted(confirmed) => if edit @role is :leader(leadership) {
      leadership.note_accepted(now, message.from, confirmed)
    }
    :rejected(size) => if edit @role is :leader(leadership) {
      leadership.sent[message.from] = min(leadership.sent[message.from], size)
    }
    :warning => {}  // Its term is all the news that it brings.
  }

  none
}

fn Node.enter_term(edit self, now: Duration, term: Term) {
  @header.term = term
  @header.vote = none
  if not @is_recovering() { @take_role(now, :waiting) }
}

// Changing the mode changes the header, so the step ends with a flush.
fn Node.set_mode(edit self, mode: Mode, leader: NodeId) {
  require @role is :follower(_) | :leader(_)
  proved require if @is_warned and @role is :follower(_) { mode == :careful }

  @header.mark = match mode {
    :fast => FastMark { term: @header.term, leader }
    :careful => none
  }
}

// Every role starts in careful mode.
fn Node.take_role(edit self, now: Duration, take role: Role) {
  require role is not :recovering(_)
  proved require if role is :leader(leadership) { leadership.discounts_the_lost(@id) }

  @header.mark = none
  @role = role
  @timeout_at = now + election_timeout(@id)
  @announce_at = now
}

fn Node.watch_clock(edit self, now: Duration) {
  claim quiet_move(old @state(), @state()).is_lawful()
  claim @is_recovering() == old @is_recovering() and @card == old @card
  claim if @mode() == :fast { is_in_touch(@contact(), now) }
  claim is_current(@contact(), now) and is_explained(old @contact(), @contact(), [], now)
  claim if @is_warned { @mode() == :careful }
  claim if @is_leader() and @policy == :always_flush { @mode() == :careful }
  claim if @is_leader() and (old @is_troubled(now) or has_lost_one(old @contact(), @contact())) {
    @mode() == :careful
  }

  @watch_leader(now)
  @watch_followers(now)
  if now >= @timeout_at { @time_out(now) }
}

fn Node.time_out(edit self, now: Duration) {
  if @role is :recovering(recovery) { return @leave_marked_term(now, recovery.mark) }
  @take_role(now, :canvassing(only(@id)))
}

fn Node.flush_if_needed(edit self) -> Flush? {
  claim quiet_move(old @state(), @state()).is_lawful() and @state().is_flushed()

  // Only a card that's marked may lack entries.
  if @header == @saved_header and (@flushed == @log.size or @header.mark is not none) {
    return none
  }

  flush = Flush { header: @header, keep: @flushed, entries: @log[@flushed..] }
  @saved_header = @header
  @flushed = @log.size
  @card = proof_only(Card { header: @header, log: @log })
  flush
}

// Returns what the node says unasked. It says it again at each heartbeat, in case it was lost.
fn Node.announce(edit self, now: Duration, has_heard_old_leader: Bool) -> List<Message> {
  proved require @state().is_flushed()
  claim Move { before: old @state(), after: @state(), said: result }.is_lawful()
  claim @is_recovering() == old @is_recovering() and @contact() == old @contact()
  claim @confirmations() == old @confirmations()
  claim if old @is_leader() { @state() == old @state() }
  claim every message in result { is_honest(message.body, @flushed) }
  claim every message in result { message.is_warned == @is_warned }
  claim if @is_recovering() {
    every message in result { message.body is :ask(_) }
  }

  is_due = now >= @announce_at
  if is_due { @announce_at = now + heartbeat_interval }
  match @role {
    // It would be quiet until its election timeout, while that leader might go on in fast mode.
    :waiting if @is_warned and has_heard_old_leader => @to_all_but(only(@id), :warning)
    :recovering(recovery) if is_due => @ask_peers(recovery)
    :canvassing(supporters) if is_due => @to_all_but(supporters, :canvass(end_of(@log)))
    :candidate(voters) if is_due => @to_all_but(voters, :request_vote(end_of(@log)))
    :follower(_) => @confirm()
    :leader(_) => @send_appends(is_due)
    else => []
  }
}

fn Node.message_to(self, to: NodeId, take body: Body) -> Message {
  Message { from: @id, to, term: @header.term, body, is_warned: @is_warned }
}

fn Node.to_all_but(self, skipped: Group, body: Body) -> List<Message> {
  claim every message in result {
    identical(message.body, body) and message.is_warned == @is_warned
  }

  var messages = List<Message>()
  for to in 0..member_count {
    if not skipped[to] { messages.push(@message_to(to, body)) }
  }

  messages
}

fn only(id: NodeId) -> Group {
  var group = nobody
  group[id] = true
  group
}
