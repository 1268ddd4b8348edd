// Recovering from a crash in fast mode.
//
// The card has everything but what the node confirmed from memory in the marked term. Any of that
// may have been acknowledged, or may yet be, so the node asks for its peers' logs and keeps the one
// that's furthest ahead. Only peers that aren't recovering answer. It has recovered when it has the
// log of:
// - the marked term's leader, which had every entry of that term, or
// - any peer whose log reaches a later term, and so has all that earlier terms committed, or
// - two witnesses, since one of them was among any four that held a write.
//
// A witness has to have left the marked term. Otherwise it could answer, and then be the fourth to
// confirm a write that this node confirmed and has forgotten.
//
// If no such answers come, acknowledged writes may be gone, and the node waits forever.
part of node

type Recovery { mark: FastMark, witnesses: Group = nobody }

fn can_vouch(mark: FastMark, peer: NodeId, peer_term: Term) -> Bool {
  peer == mark.leader or peer_term > mark.term
}

fn Node.answer(edit self, now: Duration, asker: NodeId, question: Question) -> Body? {
  if edit @role is :leader(leadership) { leadership.lose(now, asker) }
  if not can_vouch(question.mark, @id, @header.term) { return none }
  :answer(Answer { recovery: question.recovery, log: @log })
}

spec fn is_enough(recovery: Recovery, peer: NodeId, term: Term, end: Position) -> Bool {
  has_other_witness = any id in 0..member_count { id != peer and recovery.witnesses[id] }
  peer == recovery.mark.leader
    or (term > recovery.mark.term and (end.term > recovery.mark.term or has_other_witness))
}

fn Node.learn(edit self, now: Duration, peer: NodeId, answer: Answer) {
  // Recovery ends exactly when an answer to this life's question meets one of the three conditions.
  spec is_fresh = answer.recovery == (old @header).recoveries
  claim if old @role is :recovering(before) {
    @is_recovering() == not (is_fresh and is_enough(before, peer, @header.term, end_of(answer.log)))
  }

  // A peer becomes a witness only by such an answer, from a later term.
  claim if old @role is :recovering(before) and @role is :recovering(after) {
    every id in 0..member_count {
      after.witnesses[id]
        == (before.witnesses[id] or (id == peer and is_fresh and @header.term > before.mark.term))
    }
  }

  // The log never goes back, and isn't left behind an answer that counted.
  claim not end_of(@log).is_behind(end_of(old @log))
  claim if old @role is :recovering(before)
      and is_fresh
      and (peer == before.mark.leader or @header.term > before.mark.term) {
    not end_of(@log).is_behind(end_of(answer.log))
  }

  if edit @role is :recovering(recovery) {
    mark = recovery.mark
    if answer.recovery != @header.recoveries or not can_vouch(mark, peer, @header.term) { return }
    recovery.witnesses[peer] = true
    has_recovered = peer == mark.leader
      or end_of(answer.log).term > mark.term
      or size_of(recovery.witnesses) >= witness_quorum

    if end_of(@log).is_behind(end_of(answer.log)) {
      shared = shared_size(@log, answer.log)
      @replace_tail(shared, answer.log[shared..])
    }

    if has_recovered { @take_role(now, :waiting) }
  }
}

fn Node.ask_peers(self, recovery: Recovery) -> List<Message> {
  var skipped = recovery.witnesses
  skipped[@id] = true
  @to_all_but(skipped, :ask(Question { mark: recovery.mark, recovery: @header.recoveries }))
}

// The marked term's leader hasn't answered, so move on a term. The next question takes the peers
// there too, which lets them be witnesses.
fn Node.leave_marked_term(edit self, now: Duration, mark: FastMark) {
  if @header.term == mark.term { @enter_term(now, mark.term + 1) }
}
