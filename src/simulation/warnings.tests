// How soon whole runs heed a warning, and what that saves. Batteries are in src/batteries.tests.
import random
import ../members { NodeId, everyone, name_of }
import ../plan { Action, Plan, Step }
import ../sim/client { Rate }
import ../sim/machine { MachineState }
import ../simulation { Change, Conditions, Event, Outcome }
import ./helpers { ends_leading, expect_survives, is_serving, nodes_in, outcome_of }

fn Outcome.time_of(self, node: NodeId, change: Change, from: Duration) -> Duration? {
  @events.first_where(
    event => event.node == node and event.change == change and event.at >= from
  )?.at
}

// Fast mode first comes at about 700 ms, so some of these warnings find a flush under way.
test "a warned node flushes at once, or right after the flush that marks its card" {
  (id, at) = (NodeId(each(0, 3)), 1ms * each(690..730))
  fast_at =
    outcome_of("1s end").time_of(id, :state(:careful, :fast), 0s) else panic("it turns fast")
  outcome = outcome_of("{at} warn {name_of(id)}\n2s end")
  expected: Duration? = if at <= fast_at - 10ms { none } else { max(at, fast_at + 1ms) + 10ms }
  expect outcome.time_of(id, :state(:fast, :careful), 0s) == expected
  expect outcome.states == List.filled(5, MachineState.careful) and is_serving(outcome)
}

test "outside fast mode, a warning changes nothing" (conditions: Conditions, mask: u8) {
  steps: List<Step> = [
    Step { at: 1ms * (conditions.seed % 500).abs(), action: :warn(nodes_in(mask)) },
  ]
  warned =
    simulation.run(Plan { steps, end: 1s }, Conditions { ..conditions, loss: 0 }, :always_flush)
  plain =
    simulation.run(Plan { steps: [], end: 1s }, Conditions { ..conditions, loss: 0 }, :always_flush)
  expect Outcome { ..warned, events: warned.events.filter(event => event.change != :warned) }
    == plain
}

test "fast mode is back 500 ms after the leader finds the last warning over, or its node gone" {
  // A heartbeat goes out every 20 ms, each message takes 1 to 3, and the leader's flush takes 10.
  (ending, earliest, latest) = each(
    ("1500ms restore C\n2100ms restore A", 2610ms, 2610ms),
    ("1500ms restore A\n2100ms restore C", 2611ms, 2635ms),
    ("1500ms restore A\n2100ms cut C", 2660ms, 2683ms),
    ("1500ms restore A\n2100ms isolate C", 2657ms, 2680ms),
  )

  // In a busy cluster, each of four steps along the way may have to wait for a write's flush.
  (rate, slack) = each((Rate(1), 0ms), (Rate(50), 40ms))
  chosen = plan.parse("1s warn A C\n{ending}\n3s end")
  outcome = simulation.run(chosen, Conditions { seed: each(0..10), rate }, :flush_in_trouble)
  at = outcome.time_of(0, :state(:careful, :fast), 1s) else panic("it turns fast")
  expect earliest <= at <= latest + slack
}

// Each bout of trouble follows a calm that's about long enough for fast mode to come back.
pub fn warning_plan(seed: Int) -> Plan {
  var rng = random.new(seed), at = 0s, steps = List<Step>()
  for _ in 0..4 {
    at += 1ms * rng.between(480, 1000)
    for _ in 0..rng.between(1, 8) {
      action: Action = match rng.below(8) {
        0..=2 => :warn(rng.sample(everyone, rng.between(1, 2)))
        3 => :isolate(rng.sample(everyone, rng.between(1, 2)))
        4 => :reconnect
        5 => :restore(rng.sample(everyone, rng.between(1, 5)))
        else => :cut(rng.sample(everyone, rng.between(1, 5)))
      }

      steps.push(Step { at, action })
      at += 1ms * rng.between(0, [0, 30, 150, 700][rng.below(4)])
    }

    steps.push(Step { at, action: :restore(everyone) })
    if rng.chance(0.7) { steps.push(Step { at, action: :reconnect }) }
  }

  Plan { steps, end: at + 200ms }
}

// Follows the timeline, a millisecond at a time.
pub data Watch {
  states: [MachineState; 5] = [MachineState.careful; 5],
  is_leading: [Bool; 5] = [false; 5],
  warned_at: [Duration?; 5] = [none; 5],
  side: List<NodeId> = [],
  // For each pair, how long they've both been on, not recovering, and on the same side of any
  // split.
  linked_for: [[Duration; 5]; 5] = [[0s; 5]; 5],
}

pub fn Watch.see(edit self, event: Event) {
  if event.change is :state(_, state) { @states[event.node] = state }
  if event.change == :elected { @is_leading[event.node] = true }
  if ends_leading(event.change) { @is_leading[event.node] = false }
  if event.change == :warned { @warned_at[event.node] = event.at }
  if event.change is :warning_over | :state(_, :off) { @warned_at[event.node] = none }
}

fn Watch.expect_careful(edit self, now: Duration, is_lossless: Bool) {
  for a in everyone {
    for b in everyone {
      is_linked = [a, b].all(id => @states[id] is :careful | :fast) and @side.has(a) == @side.has(b)
      @linked_for[a][b] = if is_linked { @linked_for[a][b] + 1ms } else { 0s }
    }
  }

  for warned in everyone {
    since = @warned_at[warned] else continue
    if now - since >= 24ms { expect @states[warned] != :fast }  // A cut at 25 ms would come next.
    for leader in everyone.filter(id => is_lossless and @is_leading[id]) {
      time = min(now + 1ms - since, @linked_for[leader][warned])
      for id in everyone.filter(id => @states[id] == :fast and @linked_for[leader][id] > 0s) {
        // One that a split hid from the leader meanwhile may need longer, as rule 8 allows.
        expect time < if @linked_for[leader][id] >= time { 100ms } else { 140ms }
      }
    }
  }
}

fn expect_warnings_heeded(chosen: Plan, conditions: Conditions) {
  events = simulation.run(chosen, conditions, :flush_in_trouble).events
  var watch = Watch {}, seen = 0
  for ms in 0..chosen.end.ms() {
    now = 1ms * ms
    for step in chosen.steps {
      if step.at == now and step.action is :isolate(nodes) { watch.side = nodes }
      if step.at == now and step.action is :reconnect { watch.side.clear() }
    }

    while events.get(seen) is some(event) and event.at == now {
      watch.see(event)
      seen += 1
    }

    watch.expect_careful(now, conditions.loss == 0)
  }
}

test "a warned node is out of fast mode in 25 ms, and with no loss so is everyone in 100 ms" (
  conditions: Conditions,
) {
  for loss in [0, conditions.loss / 4] {
    expect_warnings_heeded(warning_plan(conditions.seed), Conditions { ..conditions, loss })
  }
}

// B starts term 2 just as it's cut off. After a restart, it would say nothing for 180 ms.
test "everyone heeds a warning in time when its node is in a later term than the leader" {
  stranded = "1s isolate B C D\n{1ms * each(1172..=1180)} isolate B"
  chosen = plan.parse("{stranded}\n2s cut B\n2s reconnect\n2s restore B\n2s warn B\n2100ms end")
  expect_warnings_heeded(chosen, Conditions { rate: 1 })
  outcome = simulation.run(chosen, Conditions { rate: 1 }, :flush_in_trouble)
  expect outcome.time_of(0, :stepped_down, 2s) is not none and not outcome.states.has(:fast)
}

test "everyone heeds a warning in time when it arrives as they turn fast, just ahead of a split" {
  at = 690ms + 3ms * each(0..14)
  start = each("{at} warn C", "300ms isolate C\n300ms warn C\n{at + 170ms} reconnect")
  from = plan.parse(start).steps.last()?.at else panic("it has a step")
  split = "{from + 4ms * each(3..12)} isolate E\n{from + 100ms} reconnect"
  expect_warnings_heeded(plan.parse("{start}\n{split}\n{from + 200ms} end"), Conditions {
    rate: each(1, 1000),
  })
}

test "a UPS that warns any one node 100 ms ahead is enough, if no message is lost" (
  seed: Int,
  rate: Rate,
  cabled: NodeId,
  start: u16,
) {
  at = 1ms * (start % 1500)
  chosen = plan.parse("{at} warn {name_of(cabled)}\n{at + 100ms} cut all\n{at + 100ms} end")
  expect_survives(chosen, Conditions { seed, rate })
}
