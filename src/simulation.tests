// What the simulation itself works out: whether a cluster has stopped for good, and the events of a
// split. What the cluster does in whole runs is tested in simulation/, a subject to a file.
import ./messages { Message }
import ./simulation/helpers { is_serving, nodes_in, outcome_of }

// Looking past the end of the plan

test "a cluster that only lacks power hasn't stopped for good" {
  outcome = outcome_of("1s cut C D E\n2s end")
  expect not is_serving(outcome) and not outcome.stays_stopped
}

// A, B and C need both D and E as witnesses, and D is out of their reach.
test "a cluster that's only split hasn't stopped for good" {
  outcome = outcome_of("1s cut A B C\n1s isolate D\n1s restore all\n3s end")
  expect outcome.states == [:recovering, :recovering, :recovering, :careful, :careful]
  expect not is_serving(outcome) and not outcome.stays_stopped
}

test "a cluster whose messages are all lost hasn't stopped for good" {
  outcome = run(plan.parse("2s end"), Conditions { loss: 100 }, :flush_in_trouble)
  expect not is_serving(outcome) and not outcome.stays_stopped
}

test "looking past the end of the plan adds nothing to the outcome" {
  outcome = outcome_of("1s cut C D E\n2s end")
  expect outcome.score.offered == 100 and outcome.events.all(event => event.at < 2s)
  expect outcome.states == [:careful, :careful, :off, :off, :off]
  expect outcome.flushes[2..] == outcome_of("1s end").flushes[2..]
}

test "looking past the end of the plan calls off the warnings, and doesn't count that" {
  outcome = outcome_of("1s warn all\n2s end")
  expect not outcome.stays_stopped and outcome.events.all(event => event.change != :warning_over)
}

// Splits

test "a leader that's cut off is replaced, and follows when it's back" {
  outcome = outcome_of("1s isolate A\n2s reconnect\n4s end")
  expect outcome.events.filter(event => event.change == :elected).map(event => event.node) == [0, 1]
  expect outcome.states == List.filled(5, MachineState.fast) and is_serving(outcome)
}

test "the events say who was cut off, who stepped down and who came back" {
  outcome = outcome_of("1s isolate A\n2s isolate E\n2050ms reconnect\n3s end")
  events = outcome.events.filter(event => event.change is :isolated | :reconnected | :stepped_down)
  expect events.map(event => (event.node, event.change))
    == [(0, :isolated), (0, :stepped_down), (0, :reconnected), (4, :isolated), (4, :reconnected)]
}

fn split_events(text: Str) -> List<(NodeId, Change)> {
  outcome_of(text).events.filter_map(event => if event.change is :isolated | :reconnected {
    (event.node, event.change)
  } else {
    none
  })
}

test "nodes that are still on their own aren't said to be reconnected" {
  expect split_events("0s isolate A B\n0s isolate C D E\n0s end")
    == [(0, :isolated), (1, :isolated), (2, :isolated), (3, :isolated), (4, :isolated)]
}

test "isolating all five cuts nobody off" {
  expect split_events("0s isolate all\n0s reconnect\n0s end") == []
}

// Those that this node's messages really get to.
fn reach(take network: Network, from: NodeId) -> List<NodeId> {
  for to in everyone {
    network.send(0s, Message { from, to, term: 0, body: :support, is_warned: false })
  }

  network.take_arrivals(1s).map(message => message.to)
}

test "whichever split follows another, the events match where messages can go" {
  var world = World {
    cluster: Cluster(:flush_in_trouble),
    network: Network(0, 0),
    client: Client(1),
  }

  (first, second) = (nodes_in(each(0..32)), nodes_in(each(0..32)))
  world.apply(:isolate(first))
  before = everyone.map(id => reach(world.network, id))
  world.events.clear()
  world.apply(:isolate(second))
  for node in everyone {
    after = reach(world.network, node)
    is_cut_off = second.has(node) and after.size < 5
    is_back = first.has(node) and not is_cut_off and after.any(id => not before[node].has(id))
    expect world.events.has(Event { at: 0s, node, change: :isolated }) == is_cut_off
    expect world.events.has(Event { at: 0s, node, change: :reconnected }) == is_back
  }
}

// What the client sent and got, for the model in simulation/unavailability.tests. It's gathered
// here because only this file can step a World.
pub data Traffic {
  writes: List<(Duration, NodeId)> = [],  // Those that found a leader, and which.
  acks: List<Duration> = [],
}

pub fn watch_client(chosen: Plan, conditions: Conditions, policy: Policy) -> Traffic {
  var traffic = Traffic {}
  var world = World {
    cluster: Cluster(policy),
    network: Network(conditions.seed, conditions.loss),
    client: Client(conditions.rate),
  }

  for ms in 0..chosen.end.ms() {
    now = 1ms * ms
    for step in chosen.steps {
      if step.at == now { world.apply(step.action) }
    }

    before = world.client.score
    leader = world.cluster.leader()
    world.run_until(now + 1ms)
    after = world.client.score
    if after.offered > before.offered and leader is some(id) { traffic.writes.push((now, id)) }
    if after.acknowledged() > before.acknowledged() { traffic.acks.push(now) }
  }

  traffic
}
