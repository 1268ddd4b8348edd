// What the tests of whole runs have in common.
import random
import ../members { NodeId, everyone, name_of }
import ../plan { Plan }
import ../simulation { Change, Conditions, Outcome }

pub fn outcome_of(text: Str, seed: Int = 1) -> Outcome {
  simulation.run(plan.parse(text), Conditions { seed }, :flush_in_trouble)
}

// The run loses no acknowledged write, and doesn't stop the cluster for good.
pub fn expect_survives(chosen: Plan, conditions: Conditions) {
  outcome = simulation.run(chosen, conditions, :flush_in_trouble)
  expect outcome.lost_writes == 0 and not outcome.stays_stopped
}

// The cluster was available when the run ended.
pub fn is_serving(outcome: Outcome) -> Bool { outcome.outages.all(outage => outage.to is not none) }

pub fn ends_leading(change: Change) -> Bool { change is :stepped_down | :state(_, :off) }

// Each of the mask's low five bits stands for a node, so 0..32 goes through every set of them.
pub fn nodes_in(mask: Int) -> List<NodeId> { everyone.filter(id => ((mask >> id) & 1) == 1) }

// Returns the lines of a plan that cut one node at each of these five times, in a drawn order.
pub fn shuffled_cuts(edit rng: random.Rng, times: [Duration]) -> Text {
  var order = copy everyone, text = ""
  rng.shuffle(edit order)
  for turn, id in order { text.add("{times[turn]} cut {name_of(id)}\n") }
  text
}
