// The words that the node's claims use. Their numbers are written out, and not taken from the
// code's constants, so that a slip in a constant breaks a proof.
part of node

spec fn Node.confirmations(self) -> [Confirmed; member_count]? {
  if @role is :leader(leadership) { leadership.confirmed } else { none }
}

// The acknowledged write is in the log, and enough members have confirmed that they have it.
spec fn is_backed(ack: Ack, confirmations: [Confirmed; member_count]?, log: [Entry]) -> Bool {
  copies = confirmations else return false
  ack.index < log.size and log[ack.index].write == ack.write and match ack.basis {
    :memory => copies.count(each => each.held > ack.index) >= 4
    :cards => copies.count(each => each.flushed > ack.index) >= 3
  }
}

spec type Contact = nobody | leader(Term, Duration) | followers(Term, [Duration?; member_count])

// When the node last heard from those that it depends on in its term.
spec fn Node.contact(self) -> Contact {
  match @role {
    :follower(following) => :leader(@header.term, following.heard_at)
    :leader(leadership) => :followers(@header.term, leadership.heard_at)
    else => :nobody
  }
}

spec fn is_in_touch(contact: Contact, now: Duration) -> Bool {
  match contact {
    :nobody => false
    :leader(_, time) => now - time <= 70ms
    :followers(_, times) => times.count(each => each is some(time) and now - time <= 70ms) >= 3
  }
}

spec fn is_healthy(contact: Contact, follower: NodeId) -> Bool {
  contact is :followers(_, times) and times[follower] is not none
}

// It notes that it has heard from someone only when a heartbeat, or a reply to one, has just come.
// One from another term doesn't count.
spec fn is_explained(before: Contact, after: Contact, inputs: [Input], now: Duration) -> Bool {
  match after {
    :nobody => true
    :leader(term, time) =>
      after == before or (time == now and inputs.any(input => is_heartbeat(input, term)))
    :followers(term, times) => every id in 0..5 {
      times[id] is none
        or (before is :followers(was, earlier) and was == term and earlier[id] == times[id])
        or (times[id] == now and inputs.any(input => is_reply_from(input, term, id)))
    }
  }
}

spec fn is_heartbeat(input: Input, term: Term) -> Bool {
  input is :message(message) and message.term == term and message.body is :append(_)
}

spec fn is_reply_from(input: Input, term: Term, id: NodeId) -> Bool {
  input is :message(message)
    and message.term == term
    and message.from == id
    and message.body is :accepted(_)
}

spec fn is_warning(input: Input, term: Term) -> Bool {
  input is :message(message) and message.term == term and message.is_warned
}

spec fn has_lost_one(before: Contact, after: Contact) -> Bool {
  any id in 0..5 { is_healthy(before, id) and not is_healthy(after, id) }
}

// If it leads, it has seen trouble at this very moment.
spec fn Node.is_troubled(self, now: Duration) -> Bool {
  @role is not :leader(leadership) or leadership.trouble_at == now
}

// A leader has given up on every follower that has been silent for too long.
spec fn is_current(contact: Contact, now: Duration) -> Bool {
  contact is not :followers(_, times)
    or every id in 0..5 { times[id] is not some(time) or now - time <= 70ms }
}

spec fn Leadership.discounts_the_lost(self, leader: NodeId) -> Bool {
  every id in 0..5 {
    id == leader or @heard_at[id] is not none or @confirmed[id].held <= @confirmed[id].flushed
  }
}

// Each of a memory write's four holders is the leader, is healthy, or has the write on its card.
spec fn has_live_holders(
  ack: Ack,
  leader: NodeId,
  confirmations: [Confirmed; member_count]?,
  contact: Contact,
) -> Bool {
  opaque
  copies = confirmations else return false
  ack.basis == :cards
    or range_list(0, 5).count(
      id => copies[id].flushed > ack.index
        or (copies[id].held > ack.index and (id == leader or is_healthy(contact, id)))
    ) >= 4
}

proof fn holders_are_live(node: Node, acks: [Ack]) {
  require every ack in acks { is_backed(ack, node.confirmations(), node.log) }
  claim every ack in acks {
    has_live_holders(ack, node.id, node.confirmations(), node.contact())
  } by {
    unfold has_live_holders(ack, node.id, node.confirmations(), node.contact())
    if node.confirmations() is some(copies) {
      prove copies.count(each => each.held > ack.index)
        == range_list(0, 5).count(id => copies[id].held > ack.index)
    }
  }
}

spec fn is_honest(body: Body, flushed: Size) -> Bool {
  if body is :accepted(confirmed) { confirmed.flushed <= flushed } else { true }
}

spec fn is_answer(input: Input) -> Bool {
  input is :message(message) and message.body is :answer(_)
}

// The node as src/rules.stet sees it.
pub spec fn Node.state(self) -> State {
  State {
    id: @id,
    header: @header,
    log: @log,
    committed: @committed,
    card: @card,
    standing: match @role {
      :recovering(_) => :recovering
      :waiting | :canvassing(_) | :follower(_) => :ordinary
      :candidate(_) => :candidate
      :leader(_) => :leader
    },
    backers: match @role {
      :candidate(voters) => voters
      :recovering(recovery) => recovery.witnesses
      else => nobody
    },
    matched: if @role is :follower(following) { following.matched else 0 } else { 0 },
    tally: @confirmations() else [Confirmed {}; member_count],
  }
}

spec fn quiet_move(before: State, after: State) -> Move { Move { before, after } }

spec fn input_move(before: State, input: Input, after: State, reply: Message?) -> Move {
  Move {
    before,
    after,
    heard: if input is :message(message) { message } else { none },
    said: if reply is some(message) { [message] } else { [] },
  }
}

// The moves hear nothing but these inputs.
pub spec fn hear_only(moves: [Move], inputs: [Input]) -> Bool {
  every move in moves {
    if move.heard is some(message) { inputs.has(:message(message)) }
  }
}
