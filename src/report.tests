import time
import ./batteries { with_batteries }
import ./plan
import ./simulation { Conditions }

fn outcome_with(acknowledged: Int, flushes: Int) -> Outcome {
  Outcome {
    end: 2s,
    score: Score { offered: 100, from_cards: acknowledged, total_wait: 25ms * acknowledged },
    outages: [],
    events: [],
    states: List.filled(5, MachineState.careful),
    flushes: [flushes, 0, 0, 0, 0],
    lost_writes: 0,
    stays_stopped: false,
  }
}

test "a change that several nodes make at once shares a line" {
  change = Change.state(:fast, :careful)
  events =
    [(1s, 3), (1030ms, 0), (1031ms, 1), (1032ms, 1)].map(((at, node)) => Event { at, node, change })
  expect timeline(events).lines() == [
    "   1.000s  A . . D .  flushed, careful mode (the last at 1.030s)",
    "   1.031s  . B . . .  flushed, careful mode",
    "   1.032s  . B . . .  flushed, careful mode",
  ]
}

fn timeline_of(text: Str) -> Text {
  timeline(simulation.run(plan.parse(text), Conditions {}, :flush_in_trouble).events)
}

test "cuts that are 30 ms apart aren't shown as one" {
  expect timeline_of("1s cut A\n1030ms cut B\n1040ms end").lines()[2..] == [
    "   1.000s  A . . . .  power cut in fast mode",
    "   1.030s  . B . . .  power cut in fast mode",
  ]
}

test "followers aren't shown as having flushed when only the leader has" {
  expect timeline_of("1s cut E\n1100ms end").lines().last()
    == "   1.065s  A B C D .  flushed, careful mode (the last at 1.078s)"
}

test "losing the leader meanwhile delays the last flush beyond 120 ms" {
  expect timeline_of("3s cut E\n3050ms {each("cut", "isolate")} A\n3200ms end").lines().last()
    == "   3.122s  . B C D .  flushed, careful mode (the last at 3.124s)"
}

test "a leader's election timeout starts only after the 70 ms of silence" {
  expect timeline_of("3s isolate A").lines().has("   3.211s  A . . . .  stepped down")
}

test "changes don't share a line if another comes between them" {
  chosen =
    with_batteries(plan.parse("3s cut all"), Batteries { life: 25ms, fitted: [1, 3], grace: 0ms })
  expect timeline(simulation.run(chosen, Conditions {}, :flush_in_trouble).events).lines()[2..7]
    == [
      "   3.000s  A . . . .  power cut in fast mode",
      "   3.000s  . B . . .  power warning",
      "   3.000s  . . C . .  power cut in fast mode",
      "   3.000s  . . . D .  power warning",
      "   3.000s  . . . . E  power cut in fast mode",
    ]
}

// What a reader takes from a line: these nodes did this, between these times.
data Reading { first: Duration, last: Duration, names: List<Text>, what: Text }

fn time_in(text: Str) -> Duration { time.parse_duration(text.trim()) else panic("it's a time") }

fn read_line(line: Str) -> Reading {
  (what, last) = line[22..].cut_text(" (the last at ")
  Reading {
    first: time_in(line[..9]),
    last: time_in(last?.trim_suffix(")") else line[..9]),
    names: line[11..20].words().filter(word => word != ".").map(word => "{word}"),
    what,
  }
}

// The changes that a plan makes, and then two that the nodes make.
const planned: List<Change> = [
  :state(:fast, :off),
  :state(:off, :recovering),
  :isolated,
  :reconnected,
  :warned,
  :warning_over,
]

const some_changes = planned + [Change.state(:fast, :careful), Change.state(:recovering, :careful)]

test "the timeline shows each event once, when it happened, and a plan's steps to the millisecond" (
  bursts: List<(u8, List<(u8, NodeId)>)>,
) {
  var events = List<Event>(), at = 0s
  for (kind, gaps) in bursts {
    for (gap, node) in gaps {
      at += 1ms * (gap % 40)
      events.push(Event { at, node, change: some_changes[Int(kind) % some_changes.size] })
    }
  }

  var shown = 0
  for line in timeline(events).lines() {
    reading = read_line(line)
    for event in events[shown..shown + reading.names.size] {
      expect reading.names.has(name_of(event.node)) and reading.what == describe(event.change)
      expect reading.first <= event.at <= reading.last
      if planned.has(event.change) { expect reading.first == reading.last }
    }

    shown += reading.names.size
  }

  expect shown == events.size
}

test "time spent stopped saves nothing" {
  expect summary(outcome_with(100, 50), outcome_with(100, 500), none).contains("saved  450 (90%)\n")
  expect summary(outcome_with(20, 50), outcome_with(100, 500), none).contains("saved  50 (50%)\n")
  expect summary(outcome_with(0, 5), outcome_with(100, 500), none)
    .contains("saved  none: it took 5 more\n")
  expect summary(outcome_with(0, 0), outcome_with(0, 0), none).contains("saved  none\n")
}

test "a node that recovers straight into fast mode changes mode, and a power cut doesn't" {
  changes: List<Change> = [
    :state(:careful, :fast),
    :state(:fast, :off),
    :state(:off, :recovering),
    :state(:recovering, :fast),
    :state(:fast, :careful),
    :state(:recovering, :careful),
  ]

  var outcome = outcome_with(0, 0)
  outcome.events = changes.map(change => Event { at: 1s, node: 0, change })
  expect summary(outcome, outcome, none).contains("changes   2 to fast and 1 to careful,")
}

expect period(Outage { from: 2s, to: 3050ms }) == "2.000s to 3.050s (1050 ms)"
expect period(Outage { from: 2s, to: none }) == "2.000s to the end"

test "a period that hasn't ended counts up to the end of the run" {
  var outcome = outcome_with(0, 0)
  outcome.outages = [Outage { from: 0s, to: 250ms }, Outage { from: 1s, to: none }]
  expect downtime(outcome) == "1.250s"
}

fn verdict_of(stays_stopped: Bool, lost_writes: Int) -> Text {
  verdict(Outcome { ..outcome_with(0, 0), stays_stopped, lost_writes })
}

test "the verdict says that nothing was lost only if nothing was" {
  stopped = "The cluster stays stopped, because acknowledged writes may be gone.\n"
  expect verdict_of(false, 0) == "No acknowledged write was lost.\n"
  expect verdict_of(false, 1) == "The cluster carried on, but no copy is left of 1 write.\n"
  expect verdict_of(true, 2) == stopped + "In fact no copy is left of 2 writes.\n"
  expect verdict_of(true, 0)
    == stopped + "In fact a copy of each is left, but the nodes can't know that.\n"
}

fn warnings_of(text: Str) -> Text {
  warnings_row(simulation.run(plan.parse(text), Conditions {}, :flush_in_trouble).events)
}

test "each warning counts once, and is too late only if it lasts until a cut in fast mode" {
  expect warnings_of("1s cut A\n1s warn A\n2s restore all") == ""
  expect warnings_of("1s warn all\n1s warn A\n1s restore E\n1s cut A B E\n1020ms cut C")
    == "Warnings       5 given, 1 called off, 2 too late\n"
  expect warnings_of("1s warn A\n1s cut A\n2s restore A\n4s cut A")
    == "Warnings       1 given, 0 called off, 1 too late\n"
}

test "warnings come in the order that they're named, and share a line only at the same time" {
  expect timeline_of("0s cut B\n1ms warn C B A\n2ms warn E\n3ms restore C B A\n4ms end").lines()
    == [
      "   0.000s  . B . . .  power cut",
      "   0.001s  A . C . .  power warning",
      "   0.002s  . . . . E  power warning",
      "   0.003s  . . C . .  warning over",
      "   0.003s  . B . . .  power on, nothing forgotten",
      "   0.003s  A . . . .  warning over",
    ]
}
