// Batteries. Who has power depends on the plan alone, so they're worked into it before it runs: a
// fitted node's cut becomes a warning after `time_to_warning`, and a cut when its battery runs out.
import ./members { NodeId, name_of }
import ./plan { Plan, Step }
import ./quorum { Group, nobody }

pub type BatteryLife = Duration
  where 1ms <= it <= 24h and it == 1ms * it.ms(), "has to be whole milliseconds, from 1ms to 24h"

// The longest that a node on its battery may carry on before it's warned, as the user gave it.
pub type Grace = Duration
  where 0ms <= it <= 24h and it == 1ms * it.ms(), "has to be whole milliseconds, from 0ms to 24h"

// The nodes that have a battery, as in `D,E` or `all`.
pub data Fitted { nodes: List<NodeId> }

pub Fitted is Shown {
  fn text(self) -> Text { @nodes.map(id => name_of(id)).join(",") }
}

pub Fitted is FromText {
  misfit = "has to be `all`, or names from A to E with commas between them"

  fn read(text: Str) -> Fitted? {
    nodes = plan.parse_nodes(text.split(',').list()) catch _ { return none }
    Fitted { nodes }
  }
}

pub data Batteries { life: BatteryLife, fitted: List<NodeId>, grace: Grace }

// A node that has been warned for this long isn't in fast mode.
const time_to_heed = 25ms

// How long after its cut a node is really warned. It's shorter than the grace if that would leave
// too little of the battery to heed the warning (rule 7 in NOTES.md).
pub fn Batteries.time_to_warning(self) -> Duration {
  // Every battery has 25 ms left at the warning, or else all that it ever had.
  claim @life - result >= min(@life, 25ms)

  // A grace is never lengthened, and is only shortened as far as that takes.
  claim 0ms <= result <= @grace
  claim result == @grace or @life - result <= 25ms

  min(@grace, max(@life - time_to_heed, 0ms))
}

// A cut starts these, and a restore stops them.
type Timer { node: NodeId, kind: TimerKind, ends_at: Duration }
type TimerKind = warning | power_loss

type Supply {
  batteries: Batteries,
  is_off: Group = nobody,
  // In the order that they end. Those that end together are in the order that they started.
  timers: List<Timer> = [],
  steps: List<Step> = [],
}

// Returns what the nodes go through, if they have these batteries and the mains follows the plan.
pub fn with_batteries(mains: Plan, batteries: Batteries) -> Plan {
  claim result.end == mains.end

  var supply = Supply { batteries }
  for step in mains.steps {
    supply.drain_until(step.at)
    supply.apply(step)
  }

  supply.drain_until(mains.end)
  Plan { steps: supply.steps, end: mains.end }
}

// A step happens at the next whole millisecond.
fn rounded_up(time: Duration) -> Duration { 1ms * time.micros().ceil_div(1000) }

// Gives the warnings and the losses of power that are due ahead of a step at this time.
fn Supply.drain_until(edit self, time: Duration) {
  while @timers.first() is some(timer) and timer.ends_at <= rounded_up(time) {
    at = min(timer.ends_at, time)
    match timer.kind {
      // This does nothing to a node that's already warned.
      :warning => @steps.push(Step { at, action: :warn([timer.node]) })
      :power_loss => {
        @steps.push(Step { at, action: :cut([timer.node]) })
        @is_off[timer.node] = true
      }
    }

    _ = @timers.remove(0)
  }
}

fn Supply.apply(edit self, step: Step) {
  if step.action is :cut(nodes) {
    for node in nodes { @cut(step.at, node) }
    return
  }

  if step.action is :restore(nodes) {
    for node in nodes { @is_off[node] = false }
    @timers.retain(timer => not nodes.has(timer.node))
  }

  @steps.push(step)
}

fn Supply.cut(edit self, at: Duration, node: NodeId) {
  if not @batteries.fitted.has(node) {
    @steps.push(Step { at, action: :cut([node]) })
  } else if not @is_off[node] and not @timers.any(timer => timer.node == node) {
    time_to_warning = @batteries.time_to_warning()
    if time_to_warning == 0ms {
      @steps.push(Step { at, action: :warn([node]) })
    } else {
      @timers.push(Timer { node, kind: :warning, ends_at: rounded_up(at) + time_to_warning })
    }

    @timers.push(Timer { node, kind: :power_loss, ends_at: rounded_up(at) + @batteries.life })
    @timers.sort_by(timer => timer.ends_at)
  }
}
