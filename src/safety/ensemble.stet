// Five real nodes, with the worst clocks, network and power that there could be. Whatever its
// caller does, an ensemble's past is a History, so all that's proved of histories is true of the
// nodes' code.
part of safety

// An acknowledgment, and the term of the leader that gave it.
pub data Receipt { ack: Ack, term: Term }

pub spec fn Receipt.is_in(self, log: [Entry]) -> Bool {
  log.get(@ack.index) == Entry { term: @term, write: @ack.write }
}

pub type Ensemble {
  pub readonly nodes: List<Node>,
  pub readonly cards: List<Card>,
  pub readonly sent: List<Message> = [],
  pub readonly past: List<Node> = [],  // Each node as it was after each of its steps.
  pub readonly receipts: List<Receipt> = [],
  history: ProofOnly<History> = proof_only(History { moves: [] }),
}
  claim @nodes.size == 5 and @cards.size == 5
  claim every id in 0..5 {
    @nodes[id].state() == last_state(@history.moves, id)
      and @nodes[id].state().card == @cards[id]
      and @nodes[id].state().is_saved()
  }
  claim every message in @sent { was_said(@history.moves, message) }
  claim every node in @past { was_reached(@history.moves, node.state()) }
  claim every receipt in @receipts { @history.moves.any(move => gives(move.after, receipt)) }

pub fn Ensemble.new(policy: Policy) -> Ensemble {
  Ensemble {
    nodes: List.filled_by(member_count, id => Node.boot(id, Card {}, policy, 0s)),
    cards: List.filled(member_count, Card {}),
  }
}

// A node may be given any time, any writes, any messages that were ever sent to it, and a warning
// or none. A step whose flush doesn't finish sends nothing, so it's the same as a restart in its
// place.
pub fn Ensemble.step(edit self, id: NodeId, now: Duration, inputs: [Input], is_warned: Bool) {
  require inputs.all(
    input => input is not :message(message) or (message.to == id and @sent.has(message))
  )
  claim (old @history).moves.is_prefix_of(@history.moves)

  spec from = @nodes[id].state()
  output = @nodes[id].step(now, inputs, is_warned)
  if output.flush is some(flush) { @cards[id].apply(flush) }
  @sent.extend(output.messages)
  @past.push(@nodes[id])
  term = @nodes[id].header.term
  @receipts.extend(output.acks.map(ack => Receipt { ack, term }))
  proof history_grows(@history.moves, Trail { from, moves: output.moves })
  @history = proof_only(History { moves: @history.moves + output.moves })
}

// The node loses power, and starts again from its card. While it's off, it just takes no steps.
pub fn Ensemble.restart(edit self, id: NodeId, now: Duration, policy: Policy) {
  claim (old @history).moves.is_prefix_of(@history.moves)

  spec from = @nodes[id].state()
  @nodes[id] = Node.boot(id, @cards[id], policy, now)
  spec move = Move { before: from, after: @nodes[id].state(), is_restart: true }
  proof history_grows(@history.moves, Trail { from, moves: [move] })
  @history = proof_only(History { moves: @history.moves + [move] })
}

// A history can go on with any lawful trail of one node's.
proof fn history_grows(moves: [Move], trail: Trail) {
  require is_history(moves), trail.is_lawful(), trail.from == last_state(moves, trail.from.id)
  require every move in trail.moves {
    if move.heard is some(message) { message.to == trail.from.id and was_said(moves, message) }
  }

  decreases trail.moves.size

  spec longer = moves + trail.moves
  claim is_history(longer) and trail.end().id == trail.from.id
  claim every id in 0..5 {
    last_state(longer, id) == if id == trail.from.id { trail.end() } else { last_state(moves, id) }
  }

  if trail.moves.last() is some(move) {
    rest = trail.moves[..trail.moves.size - 1]
    history_grows(moves, Trail { from: trail.from, moves: rest })
  }
}
