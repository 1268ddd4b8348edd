// Draws a run as one strip for each node, with time going from left to right.
import ./members { NodeId, everyone, name_of }
import ./sim/machine { MachineState }
import ./simulation { Event, Outcome }

const width = 60

table symbol(state: MachineState) -> Str {
  :fast       => "-"
  :careful    => "#"
  :recovering => "?"
  :off        => " "
}

const legend = "- fast   # careful   ? recovering   (blank) off   ! unavailable"

pub fn draw(outcome: Outcome) -> Text {
  // Each column shows the instant at its middle.
  times = List.filled_by(width, column => outcome.end / (2 * width) * (2 * column + 1))
  var text = "   0s{"{outcome.end}".pad_start(width - 2)}  flushes\n"
  for id in everyone {
    strip = times.map(time => symbol(state_at(outcome.events, id, time))).join("")
    text.add("{name_of(id)} |{strip}|{"{outcome.flushes[id]}".pad_start(8)}\n")
  }

  gaps =
    times.map(time => if outcome.outages.any(outage => outage.covers(time)) { "!" } else { " " })

  "{text}  |{gaps.join("")}|\n   {legend}\n"
}

fn state_at(events: [Event], id: NodeId, time: Duration) -> MachineState {
  for event in reverse events {
    if event.node == id and event.at <= time and event.change is :state(_, state) { return state }
  }

  :careful  // Every node starts this way.
}

test "a node is in the state that it last changed to" {
  events = [
    Event { at: 1s, node: 0, change: :state(:careful, :fast) },
    Event { at: 2s, node: 1, change: :state(:careful, :off) },
    Event { at: 3s, node: 0, change: :state(:fast, :off) },
  ]

  expect [0s, 1s, 2s, 3s].map(time => state_at(events, 0, time)) == [:careful, :fast, :fast, :off]
}
