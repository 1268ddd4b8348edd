// A simulated computer: a node, its memory card, a power switch, and a signal that the mains has
// failed.
import ../card { Card }
import ../members { NodeId }
import ../node { Input, Node, Output, Policy }

pub const flush_time = 10ms

pub type MachineState = off | recovering | careful | fast

// The node can do nothing else until the card has been written.
type Flushing { output: Output, done_at: Duration }

// All that a power cut destroys.
type Memory {
  node: Node,
  inbox: List<Input> = [],
  flushing: Flushing? = none,
  is_warned: Bool = false,
  // A warning has begun since the node's last step. The node hears of it even if it's already over.
  has_new_warning: Bool = false,
}

pub type Machine {
  id: NodeId,
  policy: Policy,
  memory: Memory? = none,
  pub readonly card: Card = Card {},
  pub readonly flushes: Int = 0,
  // These two follow the node, but change only once its flush has finished.
  pub readonly state: MachineState = :off,
  pub readonly is_leading: Bool = false,
}
  claim if @memory is some(memory) and memory.flushing is none { @state == state_of(memory.node) }

// A new machine is switched off, and has a blank card.
pub fn Machine.new(id: NodeId, policy: Policy) -> Machine { Machine { id, policy } }

pub fn Machine.node(self) -> read Node? { (try @memory).node }

pub fn Machine.is_warned(self) -> Bool { @memory is some(memory) and memory.is_warned }

pub fn Machine.warn(edit self) {
  if edit @memory is some(memory) and not memory.is_warned {
    memory.is_warned = true
    memory.has_new_warning = true
  }
}

// If the machine is still on, this only calls off its warning.
pub fn Machine.restore_power(edit self, now: Duration) {
  if edit @memory is some(memory) {
    memory.is_warned = false
    return
  }

  node = Node.boot(@id, @card, @policy, now)
  @state = state_of(node)
  @memory = Memory { node }
}

// A flush that's under way is lost, along with the messages that were waiting for it.
pub fn Machine.cut_power(edit self) {
  @memory = none
  @state = :off
  @is_leading = false
}

pub fn Machine.deliver(edit self, take input: Input) {
  if edit @memory is some(memory) { memory.inbox.push(input) }
}

// Returns the output of a step, or none if the machine is off or still flushing.
pub fn Machine.run(edit self, now: Duration) -> Output? {
  // A warned machine that's run every millisecond keeps to any deadline that it's on course for.
  claim @is_warned() == old @is_warned()
  claim if (old self).is_free_by(now + 10ms) { @is_free_by(now + 10ms) }
  claim every deadline: Duration {
    if deadline < end_of_time and old @is_warned() and (old self).is_careful_by(now, deadline) {
      @is_careful_by(now + 1ms, deadline) and (now < deadline or @state != :fast)
    }
  }

  edit memory = @memory else return none
  if memory.flushing is none {
    output = memory.node.step(now, memory.inbox, memory.is_warned or memory.has_new_warning)
    memory.inbox.clear()
    memory.has_new_warning = false
    done_at = if output.flush is none { now } else { now + flush_time }
    memory.flushing = Flushing { output, done_at }
  }

  if memory.flushing is some(flushing) and now < flushing.done_at { return none }
  finished = try memory.flushing.take()
  if finished.output.flush is some(flush) {
    @card.apply(flush)
    @flushes += 1
  }

  @state = state_of(memory.node)
  @is_leading = memory.node.is_leader()
  finished.output
}

fn state_of(node: Node) -> MachineState {
  if node.is_recovering() { :recovering } else if node.mode() == :fast { :fast } else { :careful }
}

// A Duration stops growing at about 36,000 years, so the claims keep short of that.
const end_of_time = 24h * 365 * 30_000

// Any flush that's under way finishes by then.
fn Machine.is_free_by(self, time: Duration) -> Bool {
  @memory is not some(memory) or memory.flushing is not some(flushing) or flushing.done_at <= time
}

// If it's warned, it's on course to be out of fast mode by the deadline.
spec fn Machine.is_careful_by(self, now: Duration, deadline: Duration) -> Bool {
  memory = @memory else return false
  is_careful = memory.node.mode() == :careful
  if is_careful and @state != :fast { return true }
  flushing = memory.flushing else return now + 11ms <= deadline
  max(now, flushing.done_at + 1ms) + (if is_careful { 0ms } else { 12ms }) <= deadline
}

// The program never calls this. It runs a warned machine as the simulator does, with one list of
// arrivals for each millisecond, so that its claim can speak of them all.
fn state_after(machine: Machine, start: Duration, arrivals: [List<Input>]) -> MachineState {
  require machine.is_warned() and machine.is_free_by(start + 10ms)
  require 0s <= start and start + 25ms < end_of_time

  // The start of rule 7 in NOTES.md, whatever arrives, and for as long as the warning lasts.
  claim if arrivals.size >= 25 { result != :fast }

  var later = machine
  for ms, inputs in arrivals {
    invariant later.is_warned() and later.is_careful_by(start + 1ms * ms, start + 24ms)

    for input in inputs { later.deliver(input) }
    _ = later.run(start + 1ms * ms)
  }

  later.state
}
