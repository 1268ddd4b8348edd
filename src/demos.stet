// The plans that come with the program. Each is a file in plans/.
import ./plan { Plan }

pub type Demo = calm | staggered | simultaneous | blackout | split

const files = embed "../plans/"

pub fn Demo.plan(self) -> Plan {
  (_, text) =
    files.first_where(((name, _)) => name == "{@name}.plan") else panic("a demo has a plan")
  plan.parse(text.utf8_lossy()) catch _ { panic("a demo's plan is valid") }
}
