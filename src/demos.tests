import ./simulation { Conditions }

test "each demo saves flushes, and only the blackout stops the cluster" {
  demo = each(Demo.all)
  outcome = simulation.run(demo.plan(), Conditions {}, :flush_in_trouble)
  baseline = simulation.run(demo.plan(), Conditions {}, :always_flush)
  expect outcome.stays_stopped == (demo == :blackout)
  expect outcome.lost_writes == if demo == :blackout { outcome.score.from_memory } else { 0 }
  expect outcome.flushes.sum() < baseline.flushes.sum() and not baseline.stays_stopped
}
