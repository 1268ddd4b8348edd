// Behind each acknowledgment is a chosen pledge, so the write is in every log that covers that.
part of safety

spec fn gives(leader: State, receipt: Receipt) -> Bool {
  leader.term() == receipt.term and leader.may_acknowledge(receipt.ack)
}

spec fn History.has_given(self, receipt: Receipt) -> Bool {
  @moves.any(move => gives(move.after, receipt))
}

spec fn History.given_at(self, receipt: Receipt) -> Int {
  opaque

  claim if @has_given(receipt) {
    0 <= result < @end() and gives(@moves[result].after, receipt)
  }

  @moves.find_where(move => gives(move.after, receipt)) else 0
}

spec fn Receipt.pledge(self) -> Pledge {
  Pledge { term: @term, size: @ack.index + 1, basis: @ack.basis }
}

// The write has been in this node's memory.
spec fn History.has_held(self, id: NodeId, receipt: Receipt) -> Bool {
  any time in 0..=@end() { receipt.is_in(@at(time, id).log) }
}

proof fn receipt_is_chosen(history: History, receipt: Receipt) {
  require history.has_given(receipt)
  claim history.is_chosen(receipt.pledge()) and receipt.term > 0

  given = history.given_at(receipt)
  leader = history.moves[given].after
  copies_are_real(history, given + 1, leader.id, receipt.pledge())
}

proof fn covering_log_has_write(history: History, log: [Entry], receipt: Receipt) {
  require history.has_given(receipt), history.is_genuine(log)
  claim if receipt.pledge().is_in(log) { receipt.is_in(log) }

  given = history.given_at(receipt)
  leader = history.moves[given].after
  copies_are_real(history, given + 1, leader.id, receipt.pledge())
  logs_are_genuine(history, given + 1, leader.id)
  if receipt.pledge().is_in(log) {
    chosen_entries_match(history, log, leader.log, receipt.pledge())
  }
}

proof fn pledger_has_write(history: History, id: NodeId, receipt: Receipt) {
  require history.has_given(receipt), history.has_pledged(history.end(), id, receipt.pledge())

  spec now = history.at(history.end(), id)
  claim history.has_held(id, receipt)
  claim receipt.is_in(now.log) or now.is_recovering()
  claim receipt.ack.basis == :memory or receipt.is_in(now.card.log)

  made = history.pledged_at(history.end(), id, receipt.pledge())
  covering_log_has_write(history, history.at(made, id).log, receipt)
  receipt_is_chosen(history, receipt)
  pledge_is_kept(history, history.end(), id, receipt.pledge())
  logs_are_genuine(history, history.end(), id)

  // A kept pledge only says how far the log reaches. This shows that the write itself is in it.
  covering_log_has_write(history, now.log, receipt)

  // A pledge from cards is kept on the card too, which gives the last claim.
  covering_log_has_write(history, now.card.log, receipt)
}

proof fn leader_has_write(history: History, id: NodeId, receipt: Receipt) {
  require history.has_given(receipt)

  spec now = history.at(history.end(), id)
  claim if now.is_leader() and now.term() >= receipt.term { receipt.is_in(now.log) }

  if not now.is_leader() { return }
  leaders_log_ends_in_its_term(history, history.end(), id)
  logs_are_genuine(history, history.end(), id)
  covering_log_has_write(history, now.log, receipt)
  if now.term() == receipt.term {
    given = history.given_at(receipt)
    giver = history.moves[given].after.id
    one_leader_per_term(history, given + 1, giver, history.end(), id)
    leader_only_adds(history, given + 1, history.end(), id)
  }
}

proof fn commit_has_write(history: History, id: NodeId, receipt: Receipt) {
  require history.has_given(receipt)

  spec now = history.at(history.end(), id)
  claim if now.committed > receipt.ack.index { receipt.is_in(now.log) }

  if now.committed <= receipt.ack.index { return }
  given = history.given_at(receipt)
  leader = history.moves[given].after
  copies_are_real(history, given + 1, leader.id, receipt.pledge())
  logs_are_genuine(history, given + 1, leader.id)
  commit_is_chosen(history, history.end(), id)
  logs_agree(history, now.log, history.grounds(history.end(), id), leader.log, receipt.pledge())
}
