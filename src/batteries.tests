import random
import ./members { everyone }
import ./node { Policy }
import ./plan { Action }
import ./sim/client { Rate }
import ./simulation { Conditions, Event }
import ./simulation/helpers { expect_survives, nodes_in, shuffled_cuts }
import ./simulation/warnings { Watch, warning_plan }

// What batteries and graces make of a plan

// D and E have batteries.
fn expect_plan(mains: Str, expected: Str, life: BatteryLife = 25ms, grace: Grace = 0ms) {
  expect with_batteries(plan.parse(mains), Batteries { life, fitted: [3, 4], grace })
    == plan.parse(expected)
}

test "a cut warns the fitted nodes, which lose power in that order when their batteries run out" {
  expect_plan(
    "1s cut E A D\n1025ms isolate B\n2s end",
    "1s warn E\n1s cut A\n1s warn D\n1025ms cut E\n1025ms cut D\n1025ms isolate B\n2s end",
  )
}

test "another cut changes nothing, a warning drains nothing, and a restore refills the battery" {
  expect_plan("1s cut E\n1010ms cut E\n2s cut E\n3s end", "1s warn E\n1025ms cut E\n3s end")
  expect_plan("1s warn E\n2s end", "1s warn E\n2s end")
  expect_plan(
    "1s cut E\n1024ms restore E\n1024ms cut E\n2s end",
    "1s warn E\n1024ms restore E\n1024ms warn E\n1049ms cut E\n2s end",
  )
}

test "a battery doesn't lengthen a run" {
  expect_plan("1s cut E\n1024ms end", "1s warn E\n1024ms end")
  expect_plan("1s cut E\n1025ms end", "1s warn E\n1025ms cut E\n1025ms end")
}

test "a battery and a step are timed by the whole millisecond at which they happen" {
  expect_plan(
    "1000.9ms cut E\n1025.1ms restore E\n2s end",
    "1000.9ms warn E\n1025.1ms cut E\n1025.1ms restore E\n2s end",
  )
}

fn expect_graced_plan(mains: Str, expected: Str) {
  expect_plan(mains, expected, life: 1s, grace: 600ms)
}

test "a grace puts off a fitted node's warning, and another cut doesn't restart it" {
  expect_graced_plan(
    "1s cut E A\n1500ms cut E\n3s end",
    "1s cut A\n1600ms warn E\n2s cut E\n3s end",
  )
}

test "a restore within the grace leaves no warning, and the next cut gets a whole grace" {
  expect_graced_plan(
    "1s cut E\n1599ms restore E\n1599ms cut E\n2500ms end",
    "1599ms restore E\n2199ms warn E\n2500ms end",
  )
}

test "graces and batteries end ahead of a millisecond's steps, in the order of their cuts" {
  expect_graced_plan(
    "1s cut E D\n1600ms restore E\n1700ms end",
    "1600ms warn E\n1600ms warn D\n1600ms restore E\n1700ms end",
  )
  expect_graced_plan(
    "1s cut E\n1400ms cut D\n2s warn A\n2s end",
    "1600ms warn E\n2s cut E\n2s warn D\n2s warn A\n2s end",
  )
}

test "a grace doesn't lengthen a run" {
  expect_graced_plan("1s cut E\n1599ms end", "1599ms end")
  expect_graced_plan("1s cut E\n1600ms end", "1600ms warn E\n1600ms end")
}

test "a grace ends when only 25 ms is left" {
  mains = "1s cut E A\n3s end"
  expect_plan(mains, "1s cut A\n1974ms warn E\n2s cut E\n3s end", life: 1s, grace: 974ms)
  grace = each(975ms, 976ms, 1s, 24h)
  expect_plan(mains, "1s cut A\n1975ms warn E\n2s cut E\n3s end", life: 1s, grace)
  expect_plan(mains, "1s warn E\n1s cut A\n1025ms cut E\n3s end", life: 25ms, grace)
}

test "a lone battery keeps 25 ms from its grace, and batteries of under 25 ms warn at their cut" {
  alone = Batteries { life: 1s, fitted: [4], grace: 999ms }
  expect with_batteries(plan.parse("1s cut E\n3s end"), alone)
    == plan.parse("1975ms warn E\n2s cut E\n3s end")
  expect_plan("1s cut E\n2s end", "1s warn E\n1024ms cut E\n2s end", life: 24ms, grace: 23ms)
  expect_plan(
    "1s cut E D\n2s end",
    "1s warn E\n1s warn D\n1005ms cut E\n1005ms cut D\n2s end",
    life: 5ms,
    grace: 5ms,
  )
}

// What batteries and graces do for a whole run

test "with any two batteries of 25 ms or more, no plan loses a write or stops the cluster" (
  conditions: Conditions,
  spare: u8,
) {
  var rng = random.new(conditions.seed)
  fitted = rng.sample(everyone, 2)
  for (life, loss) in [
    (25ms, 0),
    (25ms, conditions.loss / 4),
    (25ms + 1ms * spare, conditions.loss),
  ] {
    chosen = with_batteries(warning_plan(conditions.seed), Batteries { life, fitted, grace: 0ms })
    expect_survives(chosen, Conditions { ..conditions, loss })
  }
}

test "two batteries of 25 ms save a blackout at each millisecond around the turn to fast mode" {
  mask = each(0b00011, 0b11000)
  mains = plan.parse("{1ms * each(690..740)} cut all\n800ms end")
  chosen = with_batteries(mains, Batteries { life: 25ms, fitted: nodes_in(mask), grace: 0ms })
  expect_survives(chosen, Conditions { rate: each(1, 1000) })
}

test "two or more batteries of 25 ms save any plan with any grace, even one that outlasts them" (
  conditions: Conditions,
  spare: u8,
) {
  var rng = random.new(conditions.seed)
  life = 25ms + 1ms * spare
  batteries = Batteries {
    life,
    fitted: rng.sample(everyone, rng.between(2, 5)),
    grace: each(1ms * rng.below(life.ms()), life, 24h),
  }

  chosen = with_batteries(warning_plan(conditions.seed), batteries)
  expect_survives(chosen, Conditions { ..conditions, loss: each(0, conditions.loss / 4) })
}

test "batteries save a blackout whose grace ends at each millisecond around the turn to fast mode" {
  mains = plan.parse("{1ms * each(615..665)} cut all\n800ms end")
  batteries = Batteries { life: 100ms, fitted: each(everyone, [0, 1], [3, 4]), grace: 99ms }
  expect_survives(with_batteries(mains, batteries), Conditions { rate: each(1, 1000) })
}

test "a node whose battery runs out has been warned for 25 ms, or else since its cut" (
  seed: Int,
  spare: u8,
) {
  var rng = random.new(seed), watch = Watch {}
  life = 1ms + 1ms * spare
  fitted = rng.sample(everyone, rng.between(1, 5))
  grace = each(0ms, 1ms * rng.below(life.ms()), life, 24h)
  chosen = with_batteries(warning_plan(seed), Batteries { life, fitted, grace })
  for event in simulation.run(chosen, Conditions { seed, rate: 1 }, :flush_in_trouble).events {
    if event.change is :state(_, :off) and fitted.has(event.node) {
      expect watch.warned_at[event.node] is some(since) and event.at - since >= min(life, 25ms)
    }

    watch.see(event)
  }
}

test "batteries that save a blackout's writes with no grace save them with any" (
  seed: Int,
  rate: Rate,
  spare: u8,
) {
  var rng = random.new(seed)
  life = each(1ms * rng.between(1, 24), 25ms + 1ms * spare)
  fitted = rng.sample(everyone, each(1, rng.between(2, 5)))
  at = 1ms * rng.between(600, 1000)  // Fast mode first comes at about 700 ms.
  mains = plan.parse("{at} cut all\n{at + life} end")
  outcomes = [0ms, each(1ms * rng.below(life.ms()), 24h)].map(grace => {
    chosen = with_batteries(mains, Batteries { life, fitted, grace })
    simulation.run(chosen, Conditions { seed, rate }, :flush_in_trouble)
  })

  if outcomes[0].lost_writes == 0 { expect outcomes[1].lost_writes == 0 }
}

fn power_cuts(events: [Event]) -> List<(Duration, NodeId)> {
  events.filter(event => event.change is :state(_, :off)).map(event => (event.at, event.node))
}

test "a node loses power at the same moment with a grace as without one" (seed: Int, spare: u8) {
  var rng = random.new(seed)
  life = 1ms + 1ms * spare
  fitted = rng.sample(everyone, rng.between(1, 5))
  cuts = [0ms, 1ms * rng.below(life.ms()), life, 24h].map(grace => {
    chosen = with_batteries(warning_plan(seed), Batteries { life, fitted, grace })
    power_cuts(simulation.run(chosen, Conditions { seed, rate: 1 }, :flush_in_trouble).events)
  })

  expect cuts.all(with_grace => with_grace == cuts[0])
}

// Some of these cuts begin as the last one ends, and some end in the last millisecond that they
// can.
test "cuts that are over before a warning leave a run just as a calm one" (
  conditions: Conditions,
  policy: Policy,
) {
  (life, grace, longest) =
    each((5m, 300ms, 299ms), (100ms, 24h, 74ms), (45ms, 1s, 19ms), (27ms, 2ms, 1ms))
  var rng = random.new(conditions.seed), at = 0s, steps = List<Step>()
  while at < 1500ms {
    at += 1ms * rng.between(0, [0, 200][rng.below(2)])
    nodes = rng.sample(everyone, rng.between(1, 5))
    steps.push(Step { at, action: :cut(nodes) })
    at += if rng.chance(0.5) { longest } else { 1ms * rng.between(0, longest.ms()) }
    steps.push(Step { at, action: :restore(nodes) })
  }

  end = at + 400ms
  chosen = with_batteries(Plan { steps, end }, Batteries { life, fitted: everyone, grace })
  expect simulation.run(chosen, conditions, policy)
    == simulation.run(Plan { steps: [], end }, conditions, policy)
}

test "batteries and graces don't make cuts that come 100 ms apart lose anything" (
  conditions: Conditions,
  life: u8,
) {
  var rng = random.new(conditions.seed)
  cuts = shuffled_cuts(edit rng, List.filled_by(5, turn => 1s + 100ms * turn))
  batteries = Batteries {
    life: 1ms + 1ms * life,
    fitted: rng.sample(everyone, rng.between(1, 5)),
    grace: each(0ms, 1ms * rng.between(0, life), 24h),
  }

  expect_survives(with_batteries(plan.parse("{cuts}2s end"), batteries), conditions)
}

// The rest of this file is a slow model of who has power. It counts each battery down, a
// millisecond at a time.

type Happening = warned | called_off | lost_power | powered_on

type House {
  is_on: [Bool; 5] = [true; 5],
  is_warned: [Bool; 5] = [false; 5],
  charge: [Duration; 5] = [0s; 5],  // What's left, if the node is on its battery.
  on_battery: List<NodeId> = [],
  log: List<(Duration, NodeId, Happening)> = [],
}

fn House.warn(edit self, now: Duration, id: NodeId) {
  if @is_on[id] and not replace(edit @is_warned[id], true) { @log.push((now, id, :warned)) }
}

fn House.warn_if_due(edit self, now: Duration, id: NodeId, batteries: Batteries) {
  is_grace_over = batteries.life - @charge[id] == batteries.grace
  is_last_chance = @charge[id] <= 25ms
  if is_grace_over or is_last_chance { @warn(now, id) }
}

fn House.switch_off(edit self, now: Duration, id: NodeId) {
  if replace(edit @is_on[id], false) { @log.push((now, id, :lost_power)) }
  @is_warned[id] = false
  @on_battery.retain(each => each != id)
}

fn House.follow(edit self, now: Duration, action: Action, batteries: Batteries) {
  match action {
    :warn(ids) => for id in ids { @warn(now, id) }
    :cut(ids) => for id in ids {
      if not batteries.fitted.has(id) {
        @switch_off(now, id)
      } else if @is_on[id] and not @on_battery.has(id) {
        @on_battery.push(id)
        @charge[id] = batteries.life
        @warn_if_due(now, id, batteries)
      }
    }
    :restore(ids) => for id in ids {
      if replace(edit @is_warned[id], false) { @log.push((now, id, :called_off)) }
      if not replace(edit @is_on[id], true) { @log.push((now, id, :powered_on)) }
      @on_battery.retain(each => each != id)
    }
    else => {}
  }
}

fn model_power(mains: Plan, batteries: Batteries) -> List<(Duration, NodeId, Happening)> {
  var house = House {}, now = 0s
  while now - 1ms < mains.end {
    for id in copy house.on_battery {
      house.charge[id] -= 1ms
      house.warn_if_due(now, id, batteries)
      if house.charge[id] == 0s { house.switch_off(now, id) }
    }

    for step in mains.steps {
      if now - 1ms < step.at <= now { house.follow(now, step.action, batteries) }
    }

    now += 1ms
  }

  house.log
}

// The steps are close, so that they often fall in the millisecond when a battery runs out.
fn flickering_plan(edit rng: random.Rng) -> Plan {
  var at = 0s, steps = List<Step>()
  for _ in 0..rng.between(0, 60) {
    at += 250us * rng.below(12)
    nodes = rng.sample(everyone, rng.between(1, 5))
    action: Action = match rng.below(4) {
      0 => :warn(nodes)
      1 => :restore(nodes)
      else => :cut(nodes)
    }

    steps.push(Step { at, action })
  }

  Plan { steps, end: at + 250us * rng.below(40) }
}

test "whatever the plan, a run's warnings, cuts and restarts are exactly the model's" (seed: Int) {
  var rng = random.new(seed)
  mains = flickering_plan(edit rng)
  batteries = Batteries {
    life: each(0ms, 21ms, 30ms) + 1ms * rng.between(1, 9),
    fitted: rng.sample(everyone, rng.between(1, 5)),
    grace: each(0ms, 1ms * rng.between(1, 9)),
  }

  chosen = with_batteries(mains, batteries)
  expect (chosen.steps.map(step => step.at) + [mains.end]).is_sorted() and chosen.end == mains.end
  outcome = simulation.run(chosen, Conditions {}, each(:flush_in_trouble, :always_flush))
  seen = outcome.events.filter_map(event => {
    happening: Happening = match event.change {
      :warned => :warned
      :warning_over => :called_off
      :state(_, :off) => :lost_power
      :state(:off, _) => :powered_on
      else => return none
    }

    (event.at, event.node, happening)
  })

  expect seen == model_power(mains, batteries)
}
