// These tests run the real main on a simulated machine.
import time
import server/scenarios { CommandResult, run_command, write_file }

fn with_tool(scene: fn()) {
  scenarios.run(
    main,
    autostart: false,
    files: [("plan", "1s cut A\n2s restore A\n3s end\n")],
    scene,
  )
}

fn refusal(message: Str) -> CommandResult {
  CommandResult { exit_code: 2, stderr: "flushsim: {message}\n" }
}

// Most of these are the owner's cases. They're copied here because the files that they came in are
// rewritten between tickets.
const saved_reports = embed "../test/reports/"

// A run that succeeds, and prints exactly this file of test/reports/.
fn saved_report(name: Str) -> CommandResult {
  (_, text) = saved_reports.first_where(file => file.0 == name) else panic("the report is saved")
  CommandResult { stdout: text.utf8_lossy() }
}

// The report of these very steps, made without the command's help. It has no Grace row.
fn plain_report(chosen: Plan, conditions: Conditions) -> Text {
  report.render(
    simulation.run(chosen, conditions, :flush_in_trouble),
    simulation.run(chosen, conditions, :always_flush),
    batteries: none,
  )
}

// Commands

test "a plan is read from a file or from standard input" with scenarios {
  with_tool(() => {
    expected = saved_report("commands/leader-cut.out")
    expect run_command("run plan") == expected
    expect run_command("run -", input: "1s cut A\n2s restore A\n3s end") == expected
    expect run_command("run plan --seed 2") != expected
  })
}

test "a plan may have CR LF, comments, repeated or small names, and parts of a millisecond"
    with scenarios {
  with_tool(() => {
    steps = "1.5s cut e e   # twice, in lower case\r\n2000.2ms restore all\r\n"
    write_file("rehearsal.plan", "# A rehearsal\r\n\r\n{steps}")
    expect run_command("run rehearsal.plan --rate 10") == saved_report("commands/rehearsal.out")
  })
}

test "each split replaces the last, and isolating all five ends it" with scenarios {
  with_tool(() => {
    steps = "1s isolate A B\n2s isolate A\n3s isolate all\n4s reconnect\n5s end\n"
    expect run_command("run - --rate 10", input: steps) == saved_report("commands/moving-split.out")
  })
}

test "both clusters run at the seed, the rate and the loss that were asked for" (
  conditions: Conditions,
) with scenarios {
  with_tool(() => {
    chosen = plan.parse("1s cut A\n2s restore A\n3s end")
    expected = plain_report(chosen, conditions)
    options = "--seed={conditions.seed} --rate {conditions.rate} --loss {conditions.loss}"
    expect run_command("run plan {options}") == CommandResult { stdout: expected }
  })
}

test "a run of no length gets a report, and so does a network that loses everything"
    with scenarios {
  with_tool(() => {
    expect run_command("run -", input: "0s end\n") == saved_report("commands/no-length.out")
    expect run_command("run plan --loss 100").stdout.contains("0.000s to the end")
  })
}

test "a busy cluster loses no write on a network that loses half of its messages" with scenarios {
  with_tool(() => {
    expect run_command("run - --rate 1000 --loss 50", input: "5s end")
      == saved_report("commands/lossy.out")
  })
}

test "a demo is chosen by name" with scenarios {
  with_tool(() => {
    expect run_command("demo staggered") == saved_report("commands/staggered-demo.out")
    expect run_command("demo split") == saved_report("commands/split-demo.out")
    expect run_command("demo blackout").stdout.contains("The cluster stays stopped")
    expect run_command("demo flood").exit_code == 2
  })
}

test "a storm is repeated by its seed" with scenarios {
  with_tool(() => {
    expect run_command("storm --for 15s --seed 7 --at-once 2 --loss 5")
      == saved_report("commands/storm.out")
    first = run_command("storm --for 10s --seed 7")
    expect first.exit_code == 0 and first.stdout.contains("of 500 acknowledged")
    expect run_command("storm --for 10s --seed 7") == first
    expect run_command("storm --for 10s --seed 8") != first
    expected = plain_report(storm_plan(7, 30s, 1), Conditions { seed: 7 })
    expect run_command("storm --for 30s --seed 7 --at-once 1").stdout == expected
    expect run_command("storm --for 30s --seed 7").stdout != expected
    for option in ["--for=-1s", "--at-once 0", "--at-once 6"] {
      expect run_command("storm {option}").exit_code == 2
    }
  })
}

test "bad input is refused" with scenarios {
  with_tool(() => {
    expect run_command("run x") == refusal("\"x\": no such file or folder")
    expect run_command("run -", input: "\n1s cut Z")
      == refusal("line 2: expected `all`, or names from A to E")
    expect run_command("run -", input: "1s alert A")
      == refusal("line 1: expected cut, warn, restore, isolate, reconnect or end after the time")
    expect run_command("run -", input: "# late\n2s cut A\n\n1s restore A\n")
      == refusal("line 4: this time is earlier than the one before it")
    for option in ["--rate 0", "--rate 1001", "--loss 101", "--loss=-1"] {
      expect run_command("run plan {option}").exit_code == 2
    }
  })
}

test "the help names the warn step and the options for batteries" with scenarios {
  with_tool(() => {
    help = run_command("--help").stdout
    expect ["warn A B", "--battery TIME", "--fitted NODES", "--grace TIME"].all(
      form => help.contains(form)
    )
  })
}

// Unavailable periods

test "the cluster is unavailable while it has no leader, at a low rate or a high one"
    with scenarios {
  with_tool(() => {
    cuts = "2050ms cut A\n2150ms cut B\n2250ms cut C\n2350ms cut D\n2450ms cut E"
    expect run_command("run - --rate 1", input: "{cuts}\n2700ms restore all\n5000ms end")
      == saved_report("unavailable/staggered.out")
    expect run_command("run - --rate 50", input: "{cuts}\n2700ms restore all\n5000ms end")
      == saved_report("unavailable/staggered-busy.out")
    expect run_command("run - --rate 1", input: "2100ms cut A\n5000ms end")
      == saved_report("unavailable/leader-gone.out")
    expect run_command("run - --rate 1", input: "2100ms cut all\n2750ms restore all\n5000ms end")
      == saved_report("unavailable/blackout.out")
  })
}

test "the cluster is unavailable while its leader has no majority, however briefly" with scenarios {
  with_tool(() => {
    splits = "2100ms isolate D E\n2600ms reconnect\n4100ms isolate A B\n4800ms reconnect"
    expect run_command("run - --rate 1", input: "{splits}\n7000ms end")
      == saved_report("unavailable/splits.out")
    expect run_command(
      "run - --rate 1",
      input: "2100ms cut D E\n3300ms cut C\n3320ms restore C\n5000ms end",
    ) == saved_report("unavailable/brief-cut.out")
  })
}

test "a long wait and a lost majority that overlap are one period" with scenarios {
  with_tool(() => {
    expect run_command(
      "run - --rate 1",
      input: "1100ms cut D E\n2990ms cut C\n3070ms restore C\n5000ms end",
    ) == saved_report("unavailable/long-wait.out")
  })
}

// Warnings and batteries

test "a warning saves the cluster from a blackout, unless it has crashed already" with scenarios {
  with_tool(() => {
    expect run_command(
      "run - --rate 1",
      input: "2100ms warn all\n2125ms cut all\n3000ms restore all\n3100ms end",
    ) == saved_report("warnings/in-time.out")
    expect run_command("run - --rate 1", input: "300ms warn C\n990ms cut all\n2000ms end")
      == saved_report("warnings/before-fast.out")
    crash = "2100ms cut all\n2200ms warn A\n2500ms restore all"
    again = "3100ms warn all\n3150ms restore E\n3200ms cut all\n3300ms restore all"
    expect run_command("run - --rate 1", input: "{crash}\n{again}\n3400ms end")
      == saved_report("warnings/recovering.out")
  })
}

test "a blackout takes two batteries that outlast a flush" with scenarios {
  with_tool(() => {
    blackout = "2100ms cut all\n3000ms end"
    expect run_command("run - --rate 1 --battery 10ms", input: blackout)
      == saved_report("batteries/too-late.out")
    expect run_command("run - --rate 1 --battery 25ms --fitted e", input: blackout)
      == saved_report("batteries/one-battery.out")
    expect run_command(
      "run - --rate 1 --battery 11ms --fitted D,E",
      input: "2100ms cut all\n3000ms restore D E\n3100ms end",
    ) == saved_report("batteries/two-batteries.out")
  })
}

test "a battery runs from the first cut until it's empty or restored" with scenarios {
  with_tool(() => {
    first = "1000ms cut all\n1200ms cut D\n1400ms restore A B\n1500ms restore C"
    second = "1600ms warn B\n1700ms cut A\n1800ms cut B"
    expect run_command("run - --loss 100 --battery 500ms", input: "{first}\n{second}\n2250ms end")
      == saved_report("batteries/refilled.out")
  })
}

test "a demo and a storm take batteries too, and so does the cluster that always flushes"
    with scenarios {
  with_tool(() => {
    expect run_command("demo blackout --battery 25ms --fitted d,E").stdout
      .ends_with("\nNo acknowledged write was lost.\n")
    expect run_command("demo blackout --battery 24h --fitted all").stdout
      .contains("Unavailable    0.188s in all (always flushing: 0.188s)")
    expect run_command("demo calm --battery 1ms") == run_command("demo calm")
    chosen =
      with_batteries(storm_plan(7, 20s, 5), Batteries { life: 1s, fitted: everyone, grace: 0ms })
    expect run_command("storm --for 20s --seed 7 --at-once 5 --battery 1s").stdout
      == plain_report(chosen, Conditions { seed: 7 })
  })
}

test "bad batteries are refused" with scenarios {
  with_tool(() => {
    expect run_command("demo blackout --fitted {each("D,E", "all")}")
      == refusal("--fitted needs --battery (see --help)")
    for life in ["0ms", "999us", "1.5ms", "24h1ms", "-1s", "25", "soon", ""] {
      expect run_command("demo blackout --battery={life}").exit_code == 2
    }

    for names in ["F", "D,", ",", "DE", "all,A", ""] {
      expect run_command("demo blackout --battery 1s --fitted={names}").exit_code == 2
    }
  })
}

// Graces

test "a short cut is sat out, and a longer one warns when its grace ends" with scenarios {
  with_tool(() => {
    expect run_command("run - --battery 5m --grace 2m", input: "10s cut all\n70s restore all")
      == saved_report("graces/sat-out.out")
    expect run_command("demo blackout --battery 1s --grace 600ms")
      == saved_report("graces/ends.out")
  })
}

test "a grace runs from the first cut until it's over, restored or overtaken by a warning"
    with scenarios {
  with_tool(() => {
    first = "1s cut D E\n1500ms cut E\n1999ms restore D\n2s restore E"
    expect run_command(
      "run - --battery 10s --grace 1s --fitted D,E",
      input: "{first}\n3s cut D\n4500ms restore D\n6s end",
    ) == saved_report("graces/restored.out")
    expect run_command(
      "run - --battery 2s --grace 1s --fitted C,D",
      input: "1s cut C E\n1200ms warn C\n4s restore all\n5s cut D\n5900ms end",
    ) == saved_report("graces/warned.out")
    expect run_command(
      "run - --battery 1s --grace 500ms",
      input: "1s cut E\n1500ms cut D B\n2s warn A\n2400ms end",
    ) == saved_report("graces/order.out")
  })
}

test "with no grace, or 0ms, a cut warns at once" with scenarios {
  with_tool(() => {
    options = "--battery 5ms --fitted D,E{each("", " --grace 0ms")}"
    expect run_command("run - {options}", input: "1s cut E A D\n2s restore all\n3s end")
      == saved_report("graces/no-grace.out")
  })
}

test "a storm takes a grace, and too long a grace doesn't lose a blackout's writes" with scenarios {
  with_tool(() => {
    expect run_command("storm --for 10s --seed 3 --battery 500ms --fitted A,E --grace 1s")
      == saved_report("graces/storm.out")
    batteries = Batteries { life: 1s, fitted: everyone, grace: 500ms }
    expect run_command("storm --for 20s --seed 7 --battery 1s --grace 500ms").stdout
      == plain_report(with_batteries(storm_plan(7, 20s, 3), batteries), Conditions { seed: 7 })

    blackout = run_command("demo blackout --battery 1s --grace 24h").stdout
    expect blackout.contains("5.975s  A B C D E  power warning")
    expect blackout.ends_with("\nNo acknowledged write was lost.\n")
  })
}

test "a grace doesn't lose the writes that short batteries, or the leader's alone, would save"
    with scenarios {
  with_tool(() => {
    batteries = each("--battery 24ms", "--battery 50ms --fitted A")
    expect run_command("demo blackout {batteries}{each("", " --grace 1s")}").stdout.lines().last()
      == "No acknowledged write was lost."
  })
}

test "the report says when a grace was shortened, even if nothing is cut" with scenarios {
  with_tool(() => {
    expect run_command("run - --battery 1m --grace 1m", input: "10s cut all\n69990ms restore all")
      == saved_report("graces/shortened.out")
    expect run_command("run - --battery 10ms --grace 1ms", input: "2s cut all\n3s end")
      == saved_report("graces/to-nothing.out")
    expect run_command("run - --battery 5m --fitted E --grace 24h", input: "2s end")
      == saved_report("graces/unused.out")
    expect run_command("demo blackout --battery 24ms --grace 1s")
      == saved_report("graces/short-batteries.out")
    expect run_command("demo blackout --battery 50ms --fitted A --grace 1s")
      == saved_report("graces/leaders-battery.out")
  })
}

test "the report has a Grace row for a grace that's 1 ms too long, and not if it just fits"
    with scenarios {
  with_tool(() => {
    steps = "1s cut C\n1974ms restore C\n3s cut C\n5s end"
    expect run_command("run - --battery 1s --fitted C --grace 975ms", input: steps)
      == saved_report("graces/fits.out")
    expect run_command("run - --battery 1s --fitted C --grace 976ms", input: steps)
      == saved_report("graces/just-over.out")
  })
}

fn in_seconds(length: Duration) -> Text { "{length.float_seconds().to_fixed(3)}s" }

// The grace that was really used is read from the timeline.
test "every command reports the grace that it used, exactly when that isn't the one given" (
  life_ms: u8,
  grace_ms: u8,
) with scenarios {
  with_tool(() => {
    (life, given) = (1ms + 1ms * life_ms, 1ms * grace_ms)
    options = "--rate 1 --battery {life} --fitted {each("A", "all")} --grace"
    timeline = run_command("run - {options} {given}", input: "0s cut A\n300ms end").stdout
    warning = timeline.lines().first_where(line => line.ends_with("power warning"))
      else panic("A is warned")
    used = time.parse_duration(warning[..9].trim()) else panic("it's a time")

    for command in ["run plan", "demo calm", "storm --for 4s"] {
      var expected = run_command("{command} {options} {used}").stdout.lines().map(line => "{line}")
      expect not expected.any(line => line.starts_with("Grace"))
      if used != given {
        above =
          expected.find_where(line => line.starts_with("Mode changes")) else panic("it's there")
        change = "from {in_seconds(given)} to {in_seconds(used)}"
        expected.insert(above + 1, "Grace          shortened {change}, to leave time to flush")
      }

      expect run_command("{command} {options} {given}").stdout == expected.join("\n") + "\n"
    }
  })
}

test "a bad grace is refused" with scenarios {
  with_tool(() => {
    for grace in ["0ms", "1s"] {
      expect run_command("demo calm --grace {grace}")
        == refusal("--grace needs --battery (see --help)")
    }

    for grace in ["1500us", "1us", "24h1ms", "-1ms", "25", "soon", ""] {
      refused = run_command("storm --battery 1m --grace={grace}")
      expect refused.exit_code == 2 and refused.stdout == "" and refused.stderr.contains("--grace")
    }
  })
}
