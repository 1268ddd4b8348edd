// A simulated computer: a node, its memory card, a power switch, and a signal that the mains has
// failed.
import ../card { Card }
import ../members { NodeId }
import ../node { Input, Node, Output, Policy }

pub const flush_time = 10ms

pub type State = off | recovering | careful | fast

// The node can do nothing else until the card has been written.
type Flushing { output: Output, done_at: Duration }

// All that a power cut destroys.
type Memory {
  node: Node,
  inbox: List<Input> = [],
  flushing: Flushing? = none,
  is_warned: Bool = false,
  // A warning has begun since the node's last step. The node hears of it even if it's already over.
  has_new_warning: Bool = false,
}

pub type Machine {
  id: NodeId,
  policy: Policy,
  memory: Memory? = none,
  pub readonly card: Card = Card {},
  pub readonly flushes: Int = 0,
  // These two follow the node, but change only once its flush has finished.
  pub readonly state: State = :off,
  pub readonly is_leading: Bool = false,
}

// A new machine is switched off, and has a blank card.
pub fn Machine.new(id: NodeId, policy: Policy) -> Machine { Machine { id, policy } }

pub fn Machine.node(self) -> read Node? { (try @memory).node }

pub fn Machine.is_warned(self) -> Bool { @memory is some(memory) and memory.is_warned }

pub fn Machine.warn(edit self) {
  if edit @memory is some(memory) and not memory.is_warned {
    memory.is_warned = true
    memory.has_new_warning = true
  }
}

// If the machine is still on, this only calls off its warning.
pub fn Machine.restore_power(edit self, now: Duration) {
  if edit @memory is some(memory) {
    memory.is_warned = false
    return
  }

  node = Node.boot(@id, @card, @policy, now)
  @state = state_of(node)
  @memory = Memory { node }
}

// A flush that's under way is lost, along with the messages that were waiting for it.
pub fn Machine.cut_power(edit self) {
  @memory = none
  @state = :off
  @is_leading = false
}

pub fn Machine.deliver(edit self, take input: Input) {
  if edit @memory is some(memory) { memory.inbox.push(input) }
}

// Returns the output of a step, or none if the machine is off or still flushing.
pub fn Machine.run(edit self, now: Duration) -> Output? {
  edit memory = @memory else return none
  if memory.flushing is none {
    output = memory.node.step(now, memory.inbox, memory.is_warned or memory.has_new_warning)
    memory.inbox.clear()
    memory.has_new_warning = false
    done_at = if output.flush is none { now } else { now + flush_time }
    memory.flushing = Flushing { output, done_at }
  }

  if memory.flushing is some(flushing) and now < flushing.done_at { return none }
  finished = try memory.flushing.take()
  if finished.output.flush is some(flush) {
    @card.apply(flush)
    @flushes += 1
  }

  @state = state_of(memory.node)
  @is_leading = memory.node.is_leader()
  finished.output
}

fn state_of(node: Node) -> State {
  if node.is_recovering() { :recovering } else if node.mode() == :fast { :fast } else { :careful }
}
