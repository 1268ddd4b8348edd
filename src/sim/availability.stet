// Measures when the cluster is unavailable: while no leader has a majority, and while a write is in
// a long wait. It only watches, so it can't disturb the run.
import ../members { NodeId, everyone, member_count }
import ./machine { Machine }
import ./network { Network }
import ./periods { Periods }

// A longer wait is unavailable. With no trouble, even careful mode stays within it.
const patience = 50ms

// `to` is none if it hadn't ended when the run did.
pub data Outage { from: Duration, to: Duration? }

pub fn Outage.covers(self, time: Duration) -> Bool {
  @from <= time and (@to is not some(to) or time < to)
}

spec fn can_back(machines: [Machine], network: Network, leader: NodeId, id: NodeId) -> Bool {
  id != leader
    and machines.get(id) is some(machine)
    and machine.state is not :off | :recovering
    and network.isolated.has(id) == network.isolated.has(leader)
}

// Any leader will do, even one that has been replaced and doesn't know it yet.
pub fn has_leader_with_majority(machines: [Machine], network: Network) -> Bool {
  require machines.size == member_count
  claim result == any leader in 0..member_count {
    machines[leader].is_leading
      and everyone.count(id => can_back(machines, network, leader, id)) >= 2
  }

  for leader in 0..member_count {
    if not machines[leader].is_leading { continue }
    reached = everyone.count(
      id => id != leader and machines[id].state is :careful | :fast and network.connects(leader, id)
    )
    if reached >= 2 { return true }
  }

  false
}

pub type Meter {
  unavailable: Periods = Periods(),
  // By leader, when the oldest write that's waiting was sent. Its wait covers those of the rest.
  waiting_since: [Duration?; member_count] = [none; member_count],
}

pub fn Meter.new() -> Meter { Meter {} }

pub fn Meter.note_no_majority(edit self, now: Duration) {
  claim every time: Duration {
    @unavailable.has(time) == ((old @unavailable).has(time) or now <= time < now + 1ms)
  }

  @unavailable.add(now, now + 1ms)
}

pub fn Meter.start_wait(edit self, now: Duration, leader: NodeId) {
  @waiting_since[leader] = @waiting_since[leader] else now
}

pub fn Meter.end_wait(edit self, now: Duration, leader: NodeId) {
  // All of a long wait counts, and none of a short one.
  claim every time: Duration {
    @unavailable.has(time)
      == ((old @unavailable).has(time)
        or ((old @waiting_since)[leader] is some(sent)
          and now - sent > 50ms
          and sent <= time < now))
  }

  if @waiting_since[leader].take() is some(sent) and now - sent > patience {
    @unavailable.add(sent, now)
  }
}

pub fn Meter.end_all_waits(edit self, now: Duration) {
  for leader in 0..member_count { @end_wait(now, leader) }
}

// Returns the unavailable periods of a run that ends now.
pub fn Meter.outages_at(take self, now: Duration) -> List<Outage> {
  @end_all_waits(now)
  @unavailable.list.map(period => Outage {
    from: period.from,
    to: if period.to < now { period.to } else { none },
  })
}
