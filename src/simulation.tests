import random
import ./members { name_of }
import ./messages { Message }
import ./plan { Step }
import ./simulation/helpers { expect_survives, is_serving, nodes_in, outcome_of, shuffled_cuts }

fn names_in(mask: Int) -> Text { nodes_in(mask).map(id => name_of(id)).join(" ") }

test "a healthy cluster stops flushing once it's in fast mode" {
  short = outcome_of("1s end")
  long = outcome_of("20s end")
  expect long.flushes == short.flushes and long.states == List.filled(5, State.fast)
  expect long.score.from_memory == short.score.from_memory + 950
  expect long.outages.size == 1  // The first election.
}

test "a cluster that always flushes acknowledges nothing from memory, and keeps up" (rate: Rate) {
  outcome = run(plan.parse("1s end"), Conditions { rate }, :always_flush)
  expect outcome.score.from_memory == 0 and outcome.outages.size == 1
  expect outcome.score.offered == rate
}

test "when any one node goes in steady fast mode, everyone else flushes within 100 ms" {
  gone: NodeId = each(0..5)
  outcome = outcome_of("1s cut {name_of(gone)}\n1100ms end", each(0..10))
  expect outcome.states == everyone.map(id => if id == gone { State.off } else { State.careful })
}

// It's slowest when the leader turns fast just before it notices, so that everyone flushes twice.
test "whenever a node goes, everyone else has flushed within 120 ms" (
  seed: Int,
  rate: Rate,
  gone: NodeId,
  start: u8,
) {
  at = 550ms + 1ms * start  // Fast mode first comes at about 700 ms.
  steps = plan.parse("{at} cut {name_of(gone)}\n{at + 120ms} end")
  expect not run(steps, Conditions { seed, rate }, :flush_in_trouble).states.has(:fast)
}

test "everyone flushes within 120 ms of a cut at each millisecond around the turn to fast mode" {
  at = 1ms * each(600..730)
  expect not outcome_of("{at} cut E\n{at + 120ms} end").states.has(:fast)
}

test "four nodes go back to fast mode, and three stay careful" {
  expect outcome_of("1s cut E\n3s end").states == [:fast, :fast, :fast, :fast, :off]
  three = outcome_of("1s cut E\n2s cut D\n4s end")
  expect three.states == [:careful, :careful, :careful, :off, :off] and is_serving(three)
}

test "cuts that come one at a time lose nothing, in any order and at any pace" (
  order_seed: Int,
  gaps: [u8; 5],
) {
  var rng = random.new(order_seed), at = 1s, times = List<Duration>()
  for gap in gaps {
    at += 100ms + 4ms * gap
    times.push(at)
  }

  cuts = shuffled_cuts(edit rng, times)
  outcome = outcome_of("{cuts}{at + 1s} restore all\n{at + 3s} end", order_seed)
  expect outcome.lost_writes == 0 and is_serving(outcome)
  expect outcome.states == List.filled(5, State.fast)
}

// The first cut comes at any moment, and the rest as close behind it as the rule allows.
test "cuts 100 ms apart lose nothing, whenever they start and whatever the load and the network" (
  conditions: Conditions,
  start: u16,
) {
  var rng = random.new(conditions.seed)
  first = 1ms * (start % 1500)
  cuts = shuffled_cuts(edit rng, List.filled_by(5, turn => first + 100ms * turn))
  expect_survives(plan.parse("{cuts}{first + 500ms} end"), conditions)
}

test "cuts 100 ms apart lose nothing with restarts and splits between them" (
  conditions: Conditions,
) {
  var rng = random.new(conditions.seed), at = 0s, steps = List<Step>()
  for _ in 0..30 {
    // A quiet spell lets the cluster back into fast mode.
    pause = 1ms * if rng.chance(0.3) { rng.between(600, 1200) } else { 100 }
    between: Action = match rng.below(6) {
      0 => :isolate(rng.sample(everyone, rng.between(1, 2)))
      1 => :reconnect
      else => :restore(rng.sample(everyone, rng.between(0, 5)))
    }

    steps.push(Step { at: at + 1ms * rng.below(100), action: between })
    at += pause
    steps.push(Step { at, action: :cut(rng.sample(everyone, 1)) })
  }

  expect_survives(Plan { steps, end: at }, conditions)
}

// A leads. Each set of nodes is tried.
test "a simultaneous cut is survived unless it takes the leader and three or four others" {
  mask = each(1..32)
  names = names_in(mask)
  outcome = outcome_of("1s cut {names}\n{each(1s, 1050ms, 2s)} restore all\n4s end")
  must_stop = names.starts_with("A") and names.words().count() >= 4
  expect outcome.stays_stopped == must_stop and is_serving(outcome) == not must_stop
  expect (outcome.lost_writes > 0) == (mask == 31)
}

test "a cluster that only lacks power hasn't stopped for good" {
  outcome = outcome_of("1s cut C D E\n2s end")
  expect not is_serving(outcome) and not outcome.stays_stopped
}

// A, B and C need both D and E as witnesses, and D is out of their reach.
test "a cluster that's only split hasn't stopped for good" {
  outcome = outcome_of("1s cut A B C\n1s isolate D\n1s restore all\n3s end")
  expect outcome.states == [:recovering, :recovering, :recovering, :careful, :careful]
  expect not is_serving(outcome) and not outcome.stays_stopped
}

test "a cluster whose messages are all lost hasn't stopped for good" {
  outcome = run(plan.parse("2s end"), Conditions { loss: 100 }, :flush_in_trouble)
  expect not is_serving(outcome) and not outcome.stays_stopped
}

test "looking past the end of the plan adds nothing to the outcome" {
  outcome = outcome_of("1s cut C D E\n2s end")
  expect outcome.score.offered == 100 and outcome.events.all(event => event.at < 2s)
  expect outcome.states == [:careful, :careful, :off, :off, :off]
  expect outcome.flushes[2..] == outcome_of("1s end").flushes[2..]
}

test "looking past the end of the plan calls off the warnings, and doesn't count that" {
  outcome = outcome_of("1s warn all\n2s end")
  expect not outcome.stays_stopped and outcome.events.all(event => event.change != :warning_over)
}

test "a simultaneous cut in careful mode loses nothing" {
  outcome = outcome_of("1s cut D E\n2s cut all\n3s restore all")
  expect outcome.lost_writes == 0 and is_serving(outcome)
}

test "a leader that's cut off is replaced, and follows when it's back" {
  outcome = outcome_of("1s isolate A\n2s reconnect\n4s end")
  expect outcome.events.filter(event => event.change == :elected).map(event => event.node) == [0, 1]
  expect outcome.states == List.filled(5, State.fast) and is_serving(outcome)
}

test "the events say who was cut off, who stepped down and who came back" {
  outcome = outcome_of("1s isolate A\n2s isolate E\n2050ms reconnect\n3s end")
  events = outcome.events.filter(event => event.change is :isolated | :reconnected | :stepped_down)
  expect events.map(event => (event.node, event.change))
    == [(0, :isolated), (0, :stepped_down), (0, :reconnected), (4, :isolated), (4, :reconnected)]
}

fn split_events(text: Str) -> List<(NodeId, Change)> {
  outcome_of(text).events.filter_map(event => if event.change is :isolated | :reconnected {
    (event.node, event.change)
  } else {
    none
  })
}

test "nodes that are still on their own aren't said to be reconnected" {
  expect split_events("0s isolate A B\n0s isolate C D E\n0s end")
    == [(0, :isolated), (1, :isolated), (2, :isolated), (3, :isolated), (4, :isolated)]
}

test "isolating all five cuts nobody off" {
  expect split_events("0s isolate all\n0s reconnect\n0s end") == []
}

// Those that this node's messages really get to.
fn reach(take network: Network, from: NodeId) -> List<NodeId> {
  for to in everyone {
    network.send(0s, Message { from, to, term: 0, body: :support })
  }

  network.take_arrivals(1s).map(message => message.to)
}

test "whichever split follows another, the events match where messages can go" {
  var world = World {
    cluster: Cluster(:flush_in_trouble),
    network: Network(0, 0),
    client: Client(1),
  }

  (first, second) = (nodes_in(each(0..32)), nodes_in(each(0..32)))
  world.apply(:isolate(first))
  before = everyone.map(id => reach(world.network, id))
  world.events.clear()
  world.apply(:isolate(second))
  for node in everyone {
    after = reach(world.network, node)
    is_cut_off = second.has(node) and after.size < 5
    is_back = first.has(node) and not is_cut_off and after.any(id => not before[node].has(id))
    expect world.events.has(Event { at: 0s, node, change: :isolated }) == is_cut_off
    expect world.events.has(Event { at: 0s, node, change: :reconnected }) == is_back
  }
}

// What the client sent and got, for the model in simulation/unavailability.tests. It's gathered
// here because only this file can step a World.
pub data Traffic {
  writes: List<(Duration, NodeId)> = [],  // Those that found a leader, and which.
  acks: List<Duration> = [],
}

pub fn watch_client(chosen: Plan, conditions: Conditions, policy: Policy) -> Traffic {
  var traffic = Traffic {}
  var world = World {
    cluster: Cluster(policy),
    network: Network(conditions.seed, conditions.loss),
    client: Client(conditions.rate),
  }

  for ms in 0..chosen.end.ms() {
    now = 1ms * ms
    for step in chosen.steps {
      if step.at == now { world.apply(step.action) }
    }

    before = world.client.score
    leader = world.cluster.leader()
    world.run_until(now + 1ms)
    after = world.client.score
    if after.offered > before.offered and leader is some(id) { traffic.writes.push((now, id)) }
    if after.acknowledged() > before.acknowledged() { traffic.acks.push(now) }
  }

  traffic
}
