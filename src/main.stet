// flushsim: drives the simulated cluster, and prints what happened.
import cli
import io
import ./batteries { Batteries, BatteryLife, Fitted, Grace, with_batteries }
import ./demos { Demo }
import ./members { everyone }
import ./plan { Plan }
import ./report
import ./sim/client { Rate }
import ./sim/network { Percent }
import ./simulation { Conditions }
import ./storm { AtOnce, storm_plan }

// Simulates five nodes that commit from memory, and flush when trouble starts.
data Options {
  seed: Int = 1,          // the same seed gives the same run
  rate: Rate = 50,        // writes a second
  loss: Percent = 0,      // the percentage of messages that the network loses
  battery: BatteryLife?,  // a cut warns a node, which then runs for this long (1ms to 24h)
  fitted: Fitted?,        // the nodes that have a battery, such as D,E (all by default)
  grace: Grace?,          // a cut waits up to this long to warn (0ms to 24h, 0ms by default)
  command: Command,
}
  where fitted is none or battery is not none, "--fitted needs --battery",
    grace is none or battery is not none, "--grace needs --battery"

type Command =
  | demo(name: Demo)           // calm, staggered, simultaneous, blackout or split
  | run(plan: cli.FileOrDash)  // follow a plan, with lines such as "2s warn A B" or "3s cut all"
  | storm(Storm)               // random power cuts and network splits

type Length = Duration where it >= 0s, "can't be negative"

data Storm {
  length: Length = 60s,  // how long it lasts, in simulated time
  at_once: AtOnce = 3,   // the most machines that lose power at the same instant
}

Options is cli.Cli {
  battery as "--battery TIME",
  fitted as "--fitted NODES",
  grace as "--grace TIME",
  command as "COMMAND"
}

Storm is cli.Cli { length as "--for TIME" }

fn read_plan(path: Path?) -> Plan {
  var reader = io.reader_or_stdin(path)
  plan.parse(reader.read_all().utf8_lossy())
}

fn Options.batteries(self) -> Batteries? {
  Batteries { life: try @battery, fitted: @fitted?.nodes else everyone, grace: @grace else 0ms }
}

// Returns what the mains and the network do, whatever batteries the nodes have.
fn choose_plan(options: Options) -> Plan {
  match options.command {
    :run(file) => read_plan(file.path())
    :demo(demo) => demo.plan()
    :storm(storm) => storm_plan(options.seed, storm.length, storm.at_once)
  }
}

fn simulate_and_report(take mains: Plan, batteries: Batteries?, conditions: Conditions) -> Text {
  // The savings are only fair if the two runs differ in nothing but their policy.
  spec asked_for = if batteries is some(bought) {
    with_batteries(old mains, bought)
  } else {
    old mains
  }

  claim before simulation.run(steps, given, _) { steps == asked_for and given == conditions }

  chosen = if batteries is some(bought) { with_batteries(mains, bought) } else { mains }
  report.render(
    simulation.run(chosen, conditions, :flush_in_trouble),
    simulation.run(chosen, conditions, :always_flush),
    batteries,
  )
}

fn main() -> u8 {
  // Scripts rely on this exit code, and no test can reach it, since sound nodes break no rule.
  claim (result == 1) == (simulation.run failed _)

  options = cli.read<Options>("flushsim") catch e { return cli.report(e) }
  mains = choose_plan(options) catch e {
    return match e {
      io.Error(reason) => io.report(2, "flushsim: {reason}")
      plan.BadLine(bad) => io.report(2, "flushsim: line {bad.number}: {bad.mistake.message}")
    }
  }

  conditions = Conditions { seed: options.seed, rate: options.rate, loss: options.loss }
  text = simulate_and_report(mains, options.batteries(), conditions) catch violation {
    return io.report(1, "flushsim: a rule was broken: {violation.message}")
  }

  io.write_stdout(text) catch e { return io.report(3, "flushsim: output was lost: {e}") }
  0
}
