// The proof that the cluster is safe. The four claims in this file are its results, and they're
// about an Ensemble, which is five real nodes under any schedule (safety/ensemble.stet). The
// program never runs any of this.
//
// Each step of a node is proved to be a few moves that keep the rules in src/rules.stet. The parts
// below go from those rules to the results, each building on the ones before it.
import ./card { Card, FastMark, Header }
import ./entries { Entry, Term }
import ./members { NodeId, member_count }
import ./messages { Append, Message }
import ./node { Ack, Input, Node, Policy }
import ./quorum { Basis, Confirmed, nobody }
import ./rules { Move, State, Trail, covers, keeps_up, last_term, was_said }

part safety/history
part safety/elections
part safety/logs
part safety/marks
part safety/pledges
part safety/tallies
part safety/commits
part safety/receipts
part safety/ensemble

// No term ever has two leaders.
pub proof fn leaders_are_unique(ensemble: Ensemble, i: Size, j: Size) {
  require i < ensemble.past.size, j < ensemble.past.size

  spec a = ensemble.past[i]
  spec b = ensemble.past[j]
  claim if a.is_leader() and b.is_leader() and a.header.term == b.header.term { a.id == b.id }

  if a.is_leader() and b.is_leader() and a.header.term == b.header.term {
    one_leader_per_term(
      ensemble.history,
      ensemble.history.reached_at(a.state()),
      a.id,
      ensemble.history.reached_at(b.state()),
      b.id,
    )
  }
}

// Rule 1 in NOTES.md, from the moment of the acknowledgment on. A write that was acknowledged from
// cards is on three. Any other has been held by four nodes, and each of them has it unless it's
// recovering, when rule 2 keeps it from voting.
pub proof fn acknowledged_writes_have_copies(ensemble: Ensemble, receipt: Receipt) {
  require ensemble.receipts.has(receipt)
  claim range_list(0, 5).count(id => ensemble.has_copy(id, receipt))
    >= if receipt.ack.basis == :memory { 4 } else { 3 }

  history = ensemble.history
  receipt_is_chosen(history, receipt)
  prove every id in 0..5 {
    if history.has_pledged(history.end(), id, receipt.pledge()) { ensemble.has_copy(id, receipt) }
  } by {
    pledger_has_write(history, id, receipt)
  }
}

spec fn Ensemble.has_copy(self, id: NodeId, receipt: Receipt) -> Bool {
  node = @nodes[id]
  match receipt.ack.basis {
    :cards => receipt.is_in(@cards[id].log)
    :memory => @history.has_held(id, receipt) and (receipt.is_in(node.log) or node.is_recovering())
  }
}

// Rule 2. The cluster never carries on without an acknowledged write: no node without it can be the
// leader of that term or a later one, or commit as far as its place in the log.
pub proof fn acknowledged_writes_last(ensemble: Ensemble, id: NodeId, receipt: Receipt) {
  require ensemble.receipts.has(receipt)

  spec node = ensemble.nodes[id]
  claim if node.is_leader() and node.header.term >= receipt.term { receipt.is_in(node.log) }
  claim if node.committed > receipt.ack.index { receipt.is_in(node.log) }

  leader_has_write(ensemble.history, id, receipt)
  commit_has_write(ensemble.history, id, receipt)
}

// Rule 3. Nodes never disagree about what has been committed, even at different times.
pub proof fn commits_agree(ensemble: Ensemble, i: Size, j: Size) {
  require i < ensemble.past.size, j < ensemble.past.size

  spec a = ensemble.past[i]
  spec b = ensemble.past[j]
  spec both = min(a.committed, b.committed)
  claim a.committed <= a.log.size and b.committed <= b.log.size and a.log[..both] == b.log[..both]

  history = ensemble.history
  states_agree(history, history.reached_at(a.state()), a.id, history.reached_at(b.state()), b.id)
}
