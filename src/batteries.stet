// Batteries. Who has power depends on the plan alone, so they're worked into it before it runs: a
// fitted node's cut becomes a warning, and then a cut when its battery runs out.
import ./members { NodeId, name_of }
import ./plan { Plan, Step }
import ./quorum { Group, nobody }

pub type BatteryLife = Duration
  where 1ms <= it <= 24h and it == 1ms * it.ms(), "has to be whole milliseconds, from 1ms to 24h"

// The nodes that have a battery, as in `D,E` or `all`.
pub data Fitted { nodes: List<NodeId> }

pub Fitted is Shown {
  fn text(self) -> Text { @nodes.map(id => name_of(id)).join(",") }
}

pub Fitted is FromText {
  misfit = "has to be `all`, or names from A to E with commas between them"

  fn read(text: Str) -> Fitted? {
    nodes = plan.parse_nodes(text.split(',').list()) catch _ { return none }
    Fitted { nodes }
  }
}

pub data Batteries { life: BatteryLife, fitted: List<NodeId> }

// A battery that's in use.
type Drain { node: NodeId, empty_at: Duration }

type Supply {
  batteries: Batteries,
  is_off: Group = nobody,
  // In the order that they started, which is the order that they run out.
  drains: List<Drain> = [],
  steps: List<Step> = [],
}

// Returns what the nodes go through, if they have these batteries and the mains follows the plan.
pub fn with_batteries(mains: Plan, batteries: Batteries) -> Plan {
  claim result.end == mains.end

  var supply = Supply { batteries }
  for step in mains.steps {
    supply.drain_until(step.at)
    supply.apply(step)
  }

  supply.drain_until(mains.end)
  Plan { steps: supply.steps, end: mains.end }
}

// A step happens at the next whole millisecond.
fn rounded_up(time: Duration) -> Duration { 1ms * time.micros().ceil_div(1000) }

// Cuts the nodes whose batteries run out ahead of a step at this time.
fn Supply.drain_until(edit self, time: Duration) {
  while @drains.first() is some(drain) and drain.empty_at <= rounded_up(time) {
    @steps.push(Step { at: min(drain.empty_at, time), action: :cut([drain.node]) })
    @is_off[drain.node] = true
    _ = @drains.remove(0)
  }
}

fn Supply.apply(edit self, step: Step) {
  if step.action is :cut(nodes) {
    for node in nodes { @cut(step.at, node) }
    return
  }

  if step.action is :restore(nodes) {
    for node in nodes { @is_off[node] = false }
    @drains.retain(drain => not nodes.has(drain.node))
  }

  @steps.push(step)
}

fn Supply.cut(edit self, at: Duration, node: NodeId) {
  if not @batteries.fitted.has(node) {
    @steps.push(Step { at, action: :cut([node]) })
  } else if not @is_off[node] and not @drains.any(drain => drain.node == node) {
    @steps.push(Step { at, action: :warn([node]) })
    @drains.push(Drain { node, empty_at: rounded_up(at) + @batteries.life })
  }
}
