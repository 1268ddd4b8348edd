// Which power cuts a cluster survives with no warning.
import random
import ../members { everyone, name_of }
import ../plan { Action, Plan, Step }
import ../sim/machine { MachineState }
import ../simulation { Conditions }
import ./helpers { expect_survives, is_serving, nodes_in, outcome_of, shuffled_cuts }

test "cuts that come one at a time lose nothing, in any order and at any pace" (
  order_seed: Int,
  gaps: [u8; 5],
) {
  var rng = random.new(order_seed), at = 1s, times = List<Duration>()
  for gap in gaps {
    at += 100ms + 4ms * gap
    times.push(at)
  }

  cuts = shuffled_cuts(edit rng, times)
  outcome = outcome_of("{cuts}{at + 1s} restore all\n{at + 3s} end", order_seed)
  expect outcome.lost_writes == 0 and is_serving(outcome)
  expect outcome.states == List.filled(5, MachineState.fast)
}

// The first cut comes at any moment, and the rest as close behind it as the rule allows.
test "cuts 100 ms apart lose nothing, whenever they start and whatever the load and the network" (
  conditions: Conditions,
  start: u16,
) {
  var rng = random.new(conditions.seed)
  first = 1ms * (start % 1500)
  cuts = shuffled_cuts(edit rng, List.filled_by(5, turn => first + 100ms * turn))
  expect_survives(plan.parse("{cuts}{first + 500ms} end"), conditions)
}

test "cuts 100 ms apart lose nothing with restarts and splits between them" (
  conditions: Conditions,
) {
  var rng = random.new(conditions.seed), at = 0s, steps = List<Step>()
  for _ in 0..30 {
    // A quiet spell lets the cluster back into fast mode.
    pause = 1ms * if rng.chance(0.3) { rng.between(600, 1200) } else { 100 }
    between: Action = match rng.below(6) {
      0 => :isolate(rng.sample(everyone, rng.between(1, 2)))
      1 => :reconnect
      else => :restore(rng.sample(everyone, rng.between(0, 5)))
    }

    steps.push(Step { at: at + 1ms * rng.below(100), action: between })
    at += pause
    steps.push(Step { at, action: :cut(rng.sample(everyone, 1)) })
  }

  expect_survives(Plan { steps, end: at }, conditions)
}

fn names_in(mask: Int) -> Text { nodes_in(mask).map(id => name_of(id)).join(" ") }

// A leads. Each set of nodes is tried.
test "a simultaneous cut is survived unless it takes the leader and three or four others" {
  mask = each(1..32)
  names = names_in(mask)
  outcome = outcome_of("1s cut {names}\n{each(1s, 1050ms, 2s)} restore all\n4s end")
  must_stop = names.starts_with("A") and names.words().count() >= 4
  expect outcome.stays_stopped == must_stop and is_serving(outcome) == not must_stop
  expect (outcome.lost_writes > 0) == (mask == 31)
}

test "a simultaneous cut in careful mode loses nothing" {
  outcome = outcome_of("1s cut D E\n2s cut all\n3s restore all")
  expect outcome.lost_writes == 0 and is_serving(outcome)
}
