// The words that the node's claims use. Their numbers are written out, and not taken from the
// code's constants, so that a slip in a constant breaks a proof.
part of node

spec fn Node.confirmations(self) -> [Confirmed; member_count]? {
  if @role is :leader(leadership) { leadership.confirmed } else { none }
}

// The acknowledged write is in the log, and enough members have confirmed that they have it.
spec fn is_backed(ack: Ack, confirmations: [Confirmed; member_count]?, log: [Entry]) -> Bool {
  copies = confirmations else return false
  ack.index < log.size and log[ack.index].write == ack.write and match ack.basis {
    :memory => copies.count(each => each.held > ack.index) >= 4
    :cards => copies.count(each => each.flushed > ack.index) >= 3
  }
}

spec type Contact = nobody | leader(Duration) | followers([Duration?; member_count])

// When the node last heard from those that it depends on.
spec fn Node.contact(self) -> Contact {
  match @role {
    :follower(following) => :leader(following.heard_at)
    :leader(leadership) => :followers(leadership.heard_at)
    else => :nobody
  }
}

spec fn is_in_touch(contact: Contact, now: Duration) -> Bool {
  match contact {
    :nobody => false
    :leader(time) => now - time <= 70ms
    :followers(times) => times.count(each => each is some(time) and now - time <= 70ms) >= 3
  }
}

spec fn is_healthy(contact: Contact, follower: NodeId) -> Bool {
  contact is :followers(times) and times[follower] is not none
}

// A leader has given up on every follower that has been silent for too long.
spec fn is_current(contact: Contact, now: Duration) -> Bool {
  contact is not :followers(times)
    or every id in 0..5 { times[id] is not some(time) or now - time <= 70ms }
}

spec fn Leadership.discounts_the_lost(self, leader: NodeId) -> Bool {
  every id in 0..5 {
    id == leader or @heard_at[id] is not none or @confirmed[id].held <= @confirmed[id].flushed
  }
}

// How many members have confirmed this entry, and either have it on a card or are known to be
// alive.
spec fn Node.live_holders(self, now: Duration, index: Size) -> Int {
  :leader(leadership) = @role else return 0
  range_list(0, 5).count(
    id => leadership.confirmed[id].flushed > index
      or (leadership.confirmed[id].held > index
        and (id == @id or (leadership.heard_at[id] is some(time) and now - time <= 70ms)))
  )
}

spec fn is_honest(body: Body, flushed: Size) -> Bool {
  if body is :accepted(confirmed) { confirmed.flushed <= flushed } else { true }
}

spec fn is_answer(input: Input) -> Bool {
  input is :message(message) and message.body is :answer(_)
}

// The node as src/rules.stet sees it.
pub spec fn Node.state(self) -> State {
  State {
    id: @id,
    header: @header,
    log: @log,
    committed: @committed,
    card: @card,
    standing: match @role {
      :recovering(_) => :recovering
      :waiting | :canvassing(_) | :follower(_) => :ordinary
      :candidate(_) => :candidate
      :leader(_) => :leader
    },
    backers: match @role {
      :candidate(voters) => voters
      :recovering(recovery) => recovery.witnesses
      else => nobody
    },
    matched: if @role is :follower(following) { following.matched else 0 } else { 0 },
    tally: @confirmations() else [Confirmed {}; member_count],
  }
}

spec fn quiet_move(before: State, after: State) -> Move { Move { before, after } }

spec fn input_move(before: State, input: Input, after: State, reply: Message?) -> Move {
  Move {
    before,
    after,
    heard: if input is :message(message) { message } else { none },
    said: if reply is some(message) { [message] } else { [] },
  }
}

// The moves hear nothing but these inputs.
pub spec fn hear_only(moves: [Move], inputs: [Input]) -> Bool {
  every move in moves {
    if move.heard is some(message) { inputs.has(:message(message)) }
  }
}
