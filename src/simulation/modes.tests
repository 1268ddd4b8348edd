// When whole runs turn fast, and how soon they turn careful.
import ../members { NodeId, everyone, name_of }
import ../plan
import ../sim/client { Rate }
import ../sim/machine { MachineState }
import ../simulation { Conditions }
import ./helpers { is_serving, outcome_of }

test "a healthy cluster stops flushing once it's in fast mode" {
  short = outcome_of("1s end")
  long = outcome_of("20s end")
  expect long.flushes == short.flushes and long.states == List.filled(5, MachineState.fast)
  expect long.score.from_memory == short.score.from_memory + 950
  expect long.outages.size == 1  // The first election.
}

test "a cluster that always flushes acknowledges nothing from memory, and keeps up" (rate: Rate) {
  outcome = simulation.run(plan.parse("1s end"), Conditions { rate }, :always_flush)
  expect outcome.score.from_memory == 0 and outcome.outages.size == 1
  expect outcome.score.offered == rate
}

test "when any one node goes in steady fast mode, everyone else flushes within 100 ms" {
  gone: NodeId = each(0..5)
  outcome = outcome_of("1s cut {name_of(gone)}\n1100ms end", each(0..10))
  expect outcome.states
    == everyone.map(id => if id == gone { MachineState.off } else { MachineState.careful })
}

// It's slowest when the leader turns fast just before it notices, so that everyone flushes twice.
test "whenever a node goes, everyone else has flushed within 120 ms" (
  seed: Int,
  rate: Rate,
  gone: NodeId,
  start: u8,
) {
  at = 550ms + 1ms * start  // Fast mode first comes at about 700 ms.
  steps = plan.parse("{at} cut {name_of(gone)}\n{at + 120ms} end")
  expect not simulation.run(steps, Conditions { seed, rate }, :flush_in_trouble).states.has(:fast)
}

test "everyone flushes within 120 ms of a cut at each millisecond around the turn to fast mode" {
  at = 1ms * each(600..730)
  expect not outcome_of("{at} cut E\n{at + 120ms} end").states.has(:fast)
}

test "four nodes go back to fast mode, and three stay careful" {
  expect outcome_of("1s cut E\n3s end").states == [:fast, :fast, :fast, :fast, :off]
  three = outcome_of("1s cut E\n2s cut D\n4s end")
  expect three.states == [:careful, :careful, :careful, :off, :off] and is_serving(three)
}
