// Runs a plan on the simulated cluster, a millisecond at a time.
import ./members { NodeId, everyone }
import ./node { Policy }
import ./plan { Action, Plan }
import ./sim/availability { Meter, Outage, has_leader_with_majority }
import ./sim/client { Client, Rate, Score }
import ./sim/cluster { Cluster }
import ./sim/machine { MachineState }
import ./sim/network { Network, Percent }
import ./sim/referee { Referee, Violation }

pub data Conditions { seed: Int = 1, rate: Rate = 50, loss: Percent = 0 }

pub type Change =
  | state(from: MachineState, to: MachineState)
  | elected
  | stepped_down
  | isolated
  | reconnected
  | warned
  | warning_over  // It was called off. One that ends in a power cut has no event of its own.

pub data Event { at: Duration, node: NodeId, change: Change }

pub data Outcome {
  end: Duration,
  score: Score,
  outages: List<Outage>,
  events: List<Event>,
  states: List<MachineState>,  // By node, at the end.
  flushes: List<Int>,          // By node.
  lost_writes: Int,            // Acknowledged, but now in no memory and on no card.
  stays_stopped: Bool,         // It wouldn't resume even with the power and the network back.
}

type World {
  cluster: Cluster,
  network: Network,
  client: Client,
  meter: Meter = Meter(),
  now: Duration = 0s,
  events: List<Event> = [],
}

pub fn run(plan: Plan, conditions: Conditions, policy: Policy) -> Outcome fails Violation {
  claim if succeeds { result.lost_writes == 0 or result.stays_stopped }
  claim if Referee.judge failed _ { fails }

  var world = World {
    cluster: Cluster(policy),
    network: Network(conditions.seed, conditions.loss),
    client: Client(conditions.rate),
  }

  for step in plan.steps {
    world.run_until(step.at)
    world.apply(step.action)
  }

  world.run_until(plan.end)
  score = world.client.score
  outages = replace(edit world.meter, Meter()).outages_at(world.now)
  events = replace(edit world.events, [])
  states = world.cluster.machines.map(machine => machine.state)
  flushes = world.cluster.machines.map(machine => machine.flushes)
  Fate { stays_stopped, lost_writes } = world.fate_if_mended()
  if lost_writes != 0 and not stays_stopped { fail Violation.carried_on }
  Outcome { end: plan.end, score, outages, events, states, flushes, lost_writes, stays_stopped }
}

// Far longer than recovery and an election take on a sound network.
const time_to_resume = 5s

type Fate { stays_stopped: Bool, lost_writes: Int }

// Looks past the end of the plan, to tell a cluster that's only waiting for power from one that has
// stopped for good.
fn World.fate_if_mended(take self) -> Fate {
  @network = Network(0, 0)
  @apply(:restore(everyone))
  @run_until(@now + time_to_resume)
  Fate { stays_stopped: @cluster.leader() is none, lost_writes: @cluster.count_lost_writes() }
}

fn World.apply(edit self, action: Action) {
  match action {
    :cut(nodes) => for id in nodes {
      was = @cluster.machines[id].state
      @cluster.cut_power(id)
      @meter.end_wait(@now, id)
      @note_state(id, was)
    }
    :warn(nodes) => for id in nodes {
      was_warned = @cluster.machines[id].is_warned()
      @cluster.warn(id)
      @note_warning(id, was_warned)
    }
    :restore(nodes) => for id in nodes {
      was = @cluster.machines[id].state
      was_warned = @cluster.machines[id].is_warned()
      @cluster.restore_power(id, @now)
      @note_state(id, was)
      @note_warning(id, was_warned)
    }
    :isolate(nodes) => @split(nodes)
    :reconnect => @split([])
  }
}

fn World.split(edit self, nodes: [NodeId]) {
  before = @network.isolated
  @network.isolate(nodes)
  after = @network.isolated

  // A node that leaves the isolated side is only back if it finds one of the others outside it.
  if everyone.any(id => not before.has(id) and not after.has(id)) {
    for node in before.filter(id => not after.has(id)) {
      @events.push(Event { at: @now, node, change: :reconnected })
    }
  }

  for node in after { @events.push(Event { at: @now, node, change: :isolated }) }
}

fn World.run_until(edit self, end: Duration) {
  claim if Referee.judge failed _ { fails }

  while @now < end {
    for message in take @network.take_arrivals(@now) {
      @cluster.deliver(message.to, :message(message))
    }

    // The client can always find and reach the leader. If there's none, the write goes unanswered.
    if @client.next_write(@now) is some(write) and @cluster.leader() is some(leader) {
      @cluster.deliver(leader, :write(write))
      @meter.start_wait(@now, leader)
    }

    for id in everyone { @run_machine(id) }
    if not has_leader_with_majority(@cluster.machines, @network) { @meter.note_no_majority(@now) }
    @now += 1ms
  }
}

fn World.run_machine(edit self, id: NodeId) {
  was = @cluster.machines[id].state
  was_leading = @cluster.machines[id].is_leading
  output = @cluster.run(id, @now) else return
  for ack in output.acks { @client.note_ack(@now, ack) }
  if not output.acks.is_empty() { @meter.end_all_waits(@now) }
  for message in take output.messages { @network.send(@now, message) }
  @note_state(id, was)
  if @cluster.machines[id].is_leading != was_leading {
    if was_leading { @meter.end_wait(@now, id) }
    @events.push(Event {
      at: @now,
      node: id,
      change: if was_leading { :stepped_down } else { :elected },
    })
  }
}

fn World.note_state(edit self, id: NodeId, was: MachineState) {
  state = @cluster.machines[id].state
  if state != was {
    @events.push(Event { at: @now, node: id, change: :state(was, state) })
  }
}

fn World.note_warning(edit self, id: NodeId, was_warned: Bool) {
  if @cluster.machines[id].is_warned() != was_warned {
    @events.push(Event {
      at: @now,
      node: id,
      change: if was_warned { :warning_over } else { :warned },
    })
  }
}
