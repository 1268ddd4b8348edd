// Compares the unavailable periods of whole runs with a slow model's. The model judges each
// millisecond after the run, from the plan, the timeline and what the client sent and got.
import random
import ../members { NodeId, everyone }
import ../node { Policy }
import ../plan { Action, Plan, Step }
import ../sim/availability { Outage }
import ../simulation { Conditions, Event, Traffic, watch_client }
import ./helpers { ends_leading }

fn has_majority_at(now: Duration, steps: [Step], events: [Event]) -> Bool {
  var is_leading = [false; 5], is_up = [true; 5], side = List<NodeId>()
  for event in events {
    if event.at > now { break }
    if event.change == :elected { is_leading[event.node] = true }
    if ends_leading(event.change) { is_leading[event.node] = false }
    if event.change is :state(_, state) { is_up[event.node] = state is not :off | :recovering }
  }

  split = steps.last_where(step => step.at <= now and step.action is :isolate(_) | :reconnect)
  if split is some(step) and step.action is :isolate(nodes) { side = nodes }
  everyone.any(
    leader => is_leading[leader]
      and everyone.count(id => id != leader and is_up[id] and side.has(id) == side.has(leader)) >= 2
  )
}

fn model_outages(chosen: Plan, events: [Event], traffic: Traffic) -> List<Outage> {
  var is_down =
    List.filled_by(chosen.end.ms(), ms => not has_majority_at(1ms * ms, chosen.steps, events))
  for (sent, leader) in traffic.writes {
    ack = traffic.acks.first_where(at => at >= sent)
    loss = events.first_where(
      event => event.at > sent and event.node == leader and ends_leading(event.change)
    )

    // In one millisecond, a power cut comes before the write, and stepping down comes after it.
    if events.has(Event { at: sent, node: leader, change: :stepped_down }) { continue }
    until = min(ack else chosen.end, loss?.at else chosen.end)
    if until - sent > 50ms {
      for ms in sent.ms()..until.ms() { is_down[ms] = true }
    }
  }

  var outages = List<Outage>()
  for ms, down in is_down {
    was_down = ms > 0 and is_down[ms - 1]
    if down and not was_down { outages.push(Outage { from: 1ms * ms, to: none }) }
    if was_down and not down { outages[outages.size - 1].to = 1ms * ms }
  }

  outages
}

fn expect_model(chosen: Plan, conditions: Conditions, policy: Policy = :flush_in_trouble) {
  outcome = simulation.run(chosen, conditions, policy)
  traffic = watch_client(chosen, conditions, policy)
  expect outcome.outages == model_outages(chosen, outcome.events, traffic)
}

// Steps come in the same millisecond, about a wait's length apart, or after an election or more.
fn troubled_plan(seed: Int) -> Plan {
  var rng = random.new(seed), at = 0s, steps = List<Step>()
  for _ in 0..rng.between(0, 16) {
    at += 1ms * rng.between(0, [0, 80, 400, 900][rng.below(4)])
    action: Action = match rng.below(6) {
      0..=1 => :isolate(rng.sample(everyone, rng.between(1, 5)))
      2 => :reconnect
      3 => :cut(rng.sample(everyone, rng.between(1, 3)))
      else => :restore(rng.sample(everyone, rng.between(2, 5)))
    }

    steps.push(Step { at, action })
  }

  Plan { steps, end: at + 1ms * rng.between(0, [0, 80, 400][rng.below(3)]) }
}

test "whatever the plan and the rate, the unavailable periods are exactly the model's" (
  conditions: Conditions,
  policy: Policy,
) {
  // Heavy loss elects nobody, and moderate loss makes long waits under a leader with a majority.
  for loss in [0, conditions.loss / 2, conditions.loss] {
    expect_model(troubled_plan(conditions.seed), Conditions { ..conditions, loss }, policy)
  }
}

// With half of all messages lost, the write at 1000ms is often still waiting 50 ms later.
test "the unavailable periods are the model's however a wait ends, on either side of 50 ms" {
  ending = each("end", "cut A\n1300ms end", "isolate A\n1400ms end")
  chosen = plan.parse("{each(1049ms, 1050ms, 1051ms)} {ending}")
  expect_model(chosen, Conditions { seed: each(0..12), rate: 1, loss: 50 })
}

// C leads first. A is elected before C steps down, and then the split moves to leave A alone.
test "the unavailable periods are the model's while there are two leaders" {
  text = "0s isolate C D E\n500ms reconnect\n1s isolate C\n{1ms * each(1160..1200)} isolate A\n1500ms end"
  expect_model(plan.parse(text), Conditions { rate: each(1, 200) })
}
