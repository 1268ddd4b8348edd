// Words the outcome of a run.
import ./batteries { Batteries }
import ./chart
import ./members { NodeId, everyone, name_of }
import ./quorum { nobody }
import ./sim/availability { Outage }
import ./sim/client { Score }
import ./sim/machine { MachineState }
import ./simulation { Change, Event, Outcome }

// `baseline` is the outcome of the same plan on a cluster that always flushes, and `batteries` are
// the ones that both ran with.
pub fn render(outcome: Outcome, baseline: Outcome, batteries: Batteries?) -> Text {
  sections: List<Text> = [
    timeline(outcome.events),
    chart.draw(outcome),
    summary(outcome, baseline, batteries),
    verdict(outcome),
  ]
  sections.filter(section => not section.is_empty()).join("\n")
}

fn seconds(time: Duration) -> Text { "{time.ms() / 1000}.{(time.ms() % 1000).zero_pad(3)}s" }

// The same change on several nodes shares a line, if it's within this long of the first and no
// other comes between. What the plan does gets no leeway, so that staggered cuts never look like
// one.
table leeway(change: Change) -> Duration {
  :state(_, :off) or :state(:off, _) => 0s
  :isolated or :reconnected          => 0s
  :warned or :warning_over           => 0s
  _                                  => 30ms
}

type Line { first: Duration, last: Duration, nodes: List<NodeId>, change: Change }

fn timeline(events: [Event]) -> Text {
  var lines = List<Line>()
  for event in events {
    if edit lines.last() is some(line)
        and line.change == event.change
        and event.at - line.first <= leeway(event.change)
        and not line.nodes.has(event.node) {
      line.nodes.push(event.node)
      line.last = event.at
    } else {
      lines.push(Line {
        first: event.at,
        last: event.at,
        nodes: [event.node],
        change: event.change,
      })
    }
  }

  var text = ""
  for line in lines {
    names = everyone.map(id => if line.nodes.has(id) { name_of(id) } else { "." }).join(" ")
    text.add("{seconds(line.first).pad_start(9)}  {names}  {describe(line.change)}")
    if line.last > line.first { text.add(" (the last at {seconds(line.last)})") }
    text.add("\n")
  }

  text
}

fn describe(change: Change) -> Str {
  match change {
    :state(from, to) => describe_state(from, to)
    :elected => "elected leader"
    :stepped_down => "stepped down"
    :isolated => "cut off from the others"
    :reconnected => "reconnected"
    :warned => "power warning"
    :warning_over => "warning over"
  }
}

table describe_state(from: MachineState, to: MachineState) -> Str {
  :fast       | :off        => "power cut in fast mode"
  _           | :off        => "power cut"
  _           | :recovering => "power on, can't vote until recovered"
  :off        | _           => "power on, nothing forgotten"
  :recovering | :careful    => "recovered"
  :recovering | :fast       => "recovered, fast mode"
  _           | :careful    => "flushed, careful mode"
  _           | :fast       => "fast mode"
}

fn summary(outcome: Outcome, baseline: Outcome, batteries: Batteries?) -> Text {
  score = outcome.score
  flushes = outcome.flushes.sum()
  comparable = comparable_flushes(outcome, baseline)
  to_fast = outcome.events.count(event => event.change is :state(_, :fast))
  to_careful = outcome.events.count(event => event.change == :state(:fast, :careful))
  periods = outcome.outages.map(outage => period(outage))
  [
    row("Writes", ["{score.acknowledged()} of {score.offered} acknowledged"]),
    row("", ["{score.from_memory} from memory, {score.from_cards} from cards"]),
    row("Mean wait", ["{mean_wait(score)} (always flushing: {mean_wait(baseline.score)})"]),
    row("Flushes", ["{flushes} (always flushing, for as many writes: {comparable})"]),
    row("Flushes saved", [savings(flushes, comparable)]),
    row("Mode changes", ["{to_fast} to fast and {to_careful} to careful, over all nodes"]),
    grace_row(batteries),
    warnings_row(outcome.events),
    row(
      "Unavailable",
      ["{downtime(outcome)} in all (always flushing: {downtime(baseline)})"] + periods,
    ),
    row("At the end", [everyone.map(id => "{name_of(id)} {outcome.states[id].name}").join(", ")]),
  ].join("")
}

// It's empty unless the grace was shortened.
fn grace_row(batteries: Batteries?) -> Text {
  bought = batteries else return ""
  (given, used) = (bought.grace, bought.time_to_warning())
  if used == given { return "" }
  row("Grace", ["shortened from {seconds(given)} to {seconds(used)}, to leave time to flush"])
}

// It's empty if nobody was warned.
fn warnings_row(events: [Event]) -> Text {
  given = events.count(event => event.change == :warned)
  if given == 0 { return "" }
  called_off = events.count(event => event.change == :warning_over)
  row("Warnings", ["{given} given, {called_off} called off, {count_too_late(events)} too late"])
}

// Counts the times that a node lost power in fast mode while it was warned.
fn count_too_late(events: [Event]) -> Int {
  var is_warned = nobody, count = 0
  for event in events {
    if event.change == :state(:fast, :off) and is_warned[event.node] { count += 1 }
    if event.change is :warned | :warning_over | :state(_, :off) {
      is_warned[event.node] = event.change == :warned
    }
  }

  count
}

const label_width = 15

fn row(label: Str, values: List<Text>) -> Text {
  "{label.pad_end(label_width)}{values.join("\n" + " ".repeat(label_width))}\n"
}

fn mean_wait(score: Score) -> Text {
  if score.acknowledged() == 0 { return "none" }
  "{(1000.0 * (score.total_wait / score.acknowledged()).float_seconds()).to_fixed(1)} ms"
}

// A cluster that has stopped flushes nothing, and that's no saving. So if the baseline acknowledged
// more writes, only that share of its flushes is counted.
fn comparable_flushes(outcome: Outcome, baseline: Outcome) -> Int {
  ours = outcome.score.acknowledged()
  theirs = baseline.score.acknowledged()
  if ours >= theirs { baseline.flushes.sum() } else { baseline.flushes.sum() * ours / theirs }
}

fn savings(flushes: Int, comparable: Int) -> Text {
  saved = comparable - flushes
  if saved < 0 { return "none: it took {-saved} more" }
  if saved == 0 { return "none" }
  "{saved} ({100 * saved / comparable}%)"
}

fn downtime(outcome: Outcome) -> Text {
  var total = 0s
  for outage in outcome.outages { total += (outage.to else outcome.end) - outage.from }
  seconds(total)
}

fn period(outage: Outage) -> Text {
  to = outage.to else return "{seconds(outage.from)} to the end"
  "{seconds(outage.from)} to {seconds(to)} ({(to - outage.from).ms()} ms)"
}

fn verdict(outcome: Outcome) -> Text {
  stopped = "The cluster stays stopped, because acknowledged writes may be gone."
  lost = outcome.lost_writes.with_noun("write")
  match (outcome.stays_stopped, outcome.lost_writes) {
    (false, 0) => "No acknowledged write was lost.\n"
    (false, _) => "The cluster carried on, but no copy is left of {lost}.\n"
    (true, 0) => "{stopped}\nIn fact a copy of each is left, but the nodes can't know that.\n"
    (true, _) => "{stopped}\nIn fact no copy is left of {lost}.\n"
  }
}
