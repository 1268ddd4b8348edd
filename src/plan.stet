// What happens to the machines, and when. A plan is written with one step on each line:
//
//     2s cut A B      # a comment
//     3s restore all
//     5s end
import time
import ./members { NodeId, everyone, named }

pub type Action =
  | cut(List<NodeId>)
  | warn(List<NodeId>)     // Tells them that their mains has failed.
  | restore(List<NodeId>)  // This also calls off their warnings.
  | isolate(List<NodeId>)  // These can reach only each other. It replaces any earlier split.
  | reconnect

pub data Step { at: Duration, action: Action }

// The steps are in order of time, and none is after the end.
pub data Plan { steps: List<Step>, end: Duration }

// A plan with no `end` runs this long after its last step.
const default_tail = 3s

pub table Mistake | message: LogLine {
  bad_time        | "expected a time from the start, such as 2s or 1500ms"
  out_of_order    | "this time is earlier than the one before it"
  bad_action      | "expected cut, warn, restore, isolate, reconnect or end after the time"
  bad_nodes       | "expected `all`, or names from A to E"
  extra_words     | "this action takes no names"
  after_end       | "nothing can follow the end"
}

pub data BadLine { number: Int, mistake: Mistake }

pub fn parse(text: Str) -> Plan fails BadLine {
  var steps = List<Step>(), latest = 0s, has_ended = false
  for index, line in text.lines() {
    words = line.cut('#').0.words().list()
    if words.is_empty() { continue }
    {
      if has_ended { fail Mistake.after_end }
      at = parse_time(words[0])
      if at < latest { fail Mistake.out_of_order }
      latest = at
      match parse_action(words[1..]) {
        some(action) => steps.push(Step { at, action })
        none => has_ended = true
      }
    } catch mistake {
      fail BadLine { number: index + 1, mistake }
    }
  }

  Plan { steps, end: if has_ended { latest } else { latest + default_tail } }
}

fn parse_time(word: Str) -> Duration {
  at = time.parse_duration(word) else fail Mistake.bad_time
  if at < 0s { fail Mistake.bad_time }
  at
}

// Returns none for `end`.
fn parse_action(words: [Str]) -> Action? {
  match words {
    ["cut", ..] => :cut(parse_nodes(words[1..]))
    ["warn", ..] => :warn(parse_nodes(words[1..]))
    ["restore", ..] => :restore(parse_nodes(words[1..]))
    ["isolate", ..] => :isolate(parse_nodes(words[1..]))
    ["reconnect"] => :reconnect
    ["end"] => none
    ["reconnect" | "end", ..] => fail Mistake.extra_words
    else => fail Mistake.bad_action
  }
}

pub fn parse_nodes(words: [Str]) -> List<NodeId> {
  if words is ["all"] { return everyone }
  if words.is_empty() { fail Mistake.bad_nodes }
  var ids = List<NodeId>()
  for word in words {
    ids.push_unique(named(word.upper_ascii()) else fail Mistake.bad_nodes)
  }

  ids
}
