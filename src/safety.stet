// The proof that the rules in src/rules.stet add up to a safe cluster.
import ./card { Card, FastMark, Header }
import ./entries { Entry }
import ./members { NodeId, member_count }
import ./messages { Append, Message }
import ./node { Input, Node, Policy }
import ./quorum { Basis, Confirmed, nobody }
import ./rules { Move, State, Trail, covers, keeps_up, last_term, was_said }

part safety/history
part safety/elections
part safety/logs
part safety/marks
part safety/pledges
part safety/tallies
part safety/commits
part safety/ensemble

// No term ever has two leaders.
pub proof fn leaders_are_unique(ensemble: Ensemble, i: Size, j: Size) {
  require i < ensemble.past.size, j < ensemble.past.size

  spec a = ensemble.past[i]
  spec b = ensemble.past[j]
  claim if a.is_leader() and b.is_leader() and a.header.term == b.header.term { a.id == b.id }

  if a.is_leader() and b.is_leader() and a.header.term == b.header.term {
    one_leader_per_term(
      ensemble.history,
      ensemble.history.reached_at(a.state()),
      a.id,
      ensemble.history.reached_at(b.state()),
      b.id,
    )
  }
}

// Rule 4. Nodes never disagree about what has been committed, even at different times.
pub proof fn commits_agree(ensemble: Ensemble, i: Size, j: Size) {
  require i < ensemble.past.size, j < ensemble.past.size

  spec a = ensemble.past[i]
  spec b = ensemble.past[j]
  spec both = min(a.committed, b.committed)
  claim a.committed <= a.log.size and b.committed <= b.log.size and a.log[..both] == b.log[..both]

  history = ensemble.history
  states_agree(history, history.reached_at(a.state()), a.id, history.reached_at(b.state()), b.id)
}
