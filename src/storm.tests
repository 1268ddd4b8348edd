import ./sim/network { Percent }
import ./simulation { Conditions }
import ./simulation/helpers { expect_survives }

test "a storm's steps are in order, and keep to its limits" (
  seed: Int,
  seconds: u8,
  at_once: AtOnce,
) {
  storm = storm_plan(seed, 1s * seconds, at_once)
  expect (storm.steps.map(step => step.at) + [1s * seconds]).is_sorted()
  expect not storm.steps.any(step => step.action is :cut(nodes) and nodes.size > at_once)

  // Cuts that came close together would get round that limit.
  cuts = storm.steps.filter(step => step.action is :cut(_))
  for at in 1..cuts.size { expect cuts[at].at - cuts[at - 1].at >= 100ms }
}

test "a cluster outlives any storm that takes at most three at once" (seed: Int) {
  expect_survives(storm_plan(seed, 20s, 3), Conditions { seed })
}

test "whatever the storm and the network, a cluster that has lost a write stays stopped" (
  seed: Int,
  at_once: AtOnce,
  loss: Percent,
) {
  outcome =
    simulation.run(storm_plan(seed, 20s, at_once), Conditions { seed, loss }, :flush_in_trouble)
  expect outcome.lost_writes == 0 or outcome.stays_stopped
}
