// Makes a random plan. Trouble comes every few seconds, and each bout is mended before the next.
import random
import ./members { everyone, member_count }
import ./plan { Plan, Step }

// The most machines that may lose power at the same instant.
pub type AtOnce = Int where 1 <= it <= member_count

pub fn storm_plan(seed: Int, end: Duration, at_once: AtOnce) -> Plan {
  var rng = random.stream(seed, 1), steps = List<Step>(), at = 0s
  while at < end {
    at += 1ms * rng.between(1000, 6000)
    match rng.below(5) {
      0 => {
        steps.push(Step { at, action: :isolate(rng.sample(everyone, rng.between(1, 2))) })
        at += 1ms * rng.between(100, 2000)
        steps.push(Step { at, action: :reconnect })
        continue
      }
      1..=2 => {
        steps.push(Step { at, action: :cut(rng.sample(everyone, rng.between(1, at_once))) })
        at += 1ms * rng.between(10, 2000)
      }
      else => for id in rng.sample(everyone, rng.between(2, member_count)) {
        steps.push(Step { at, action: :cut([id]) })
        at += 1ms * rng.between(150, 900)
      }
    }

    steps.push(Step { at, action: :restore(everyone) })
  }

  Plan { steps: steps.filter(step => step.at <= end), end }
}
