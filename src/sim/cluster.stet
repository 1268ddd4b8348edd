// Five machines under a referee's eye. The caller is their clock and their network.
import ../members { NodeId, everyone }
import ../node { Input, Output, Policy }
import ./machine { Machine }
import ./referee { Referee, Violation }

pub type Cluster { pub readonly machines: List<Machine>, referee: Referee }

// The machines start with their power on.
pub fn Cluster.new(policy: Policy) -> Cluster {
  var machines = everyone.map(id => Machine(id, policy))
  for edit machine in machines { machine.restore_power(0s) }
  Cluster { machines, referee: Referee() }
}

pub fn Cluster.cut_power(edit self, id: NodeId) {
  @referee.note_power_cut(id, @machines[id])
  @machines[id].cut_power()
}

pub fn Cluster.warn(edit self, id: NodeId) { @machines[id].warn() }

pub fn Cluster.restore_power(edit self, id: NodeId, now: Duration) {
  @machines[id].restore_power(now)
}

pub fn Cluster.deliver(edit self, to: NodeId, take input: Input) { @machines[to].deliver(input) }

pub fn Cluster.run(edit self, id: NodeId, now: Duration) -> Output? fails Violation {
  output = try @machines[id].run(now)
  node = @machines[id].node() else panic("a machine that has output is on")
  @referee.judge(@machines, node, output)
  output
}

// Returns the leader with the latest term. One that's cut off may not know that it's been replaced.
pub fn Cluster.leader(self) -> NodeId? {
  var leader: NodeId? = none, latest = 0
  for id in everyone {
    term = @machines[id].card.header.term
    if @machines[id].is_leading and term > latest { (leader, latest) = (id, term) }
  }

  leader
}

pub fn Cluster.count_lost_writes(self) -> Int { @referee.count_lost(@machines) }
