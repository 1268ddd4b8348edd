// Watches the whole cluster, and fails as soon as a rule is broken. It judges by what's really in
// each memory and on each card, and counts the copies itself.
//
// It doesn't read every log from the start, which would be slow, and so it takes some things on
// trust. promises.stet trusts each flush's `keep` to say how much of the node's log is unchanged.
// holders.stet trusts an entry to have the same ones ahead of it whenever a node has it. And a
// node's commits are each compared only once, until it restarts.
import ../entries { Entry, Term }
import ../members { NodeId, member_count }
import ../node { Ack, Node, Output }
import ./holders { Holders }
import ./machine { Machine }
import ./promises { Promise, Promises }

pub table Violation  | message: LogLine {
  too_few_in_memory  | "a write was acknowledged from memory without four holders"
  too_few_on_cards   | "a write was acknowledged from cards without being on three"
  voted_too_soon     | "a node that crashed in fast mode voted before it had recovered"
  leader_lacks_write | "a leader was elected without an acknowledged write"
  carried_on         | "the cluster carried on with no copy of an acknowledged write"
  two_leaders        | "a term had two leaders"
  commits_differ     | "two nodes committed different entries"
}

pub type Referee {
  promises: Promises = Promises(),
  holders: Holders = Holders(),
  committed: List<Entry> = [],
  leaders: Map<Term, NodeId> = Map(),
  // How much of each node's log has been compared with `committed` since it last started.
  compared: [Size; member_count] = [0; member_count],
  must_recover: [Bool; member_count] = [false; member_count],
}

pub fn Referee.new() -> Referee { Referee {} }

pub fn Referee.note_power_cut(edit self, id: NodeId, machine: Machine) {
  if machine.state == :fast { @must_recover[id] = true }
  @compared[id] = 0
  @promises.look_again(id, from: 0)
}

// Judges a node's output, as it leaves the machine.
pub fn Referee.judge(edit self, machines: [Machine], node: Node, output: Output) fails Violation {
  // A node flushes as it's elected, so by then its flushes have shown every change to its log.
  if output.flush is some(flush) { @promises.look_again(node.id, from: flush.keep) }

  @holders.note_log(node.id, node.log)
  @check_votes(node, output)
  @check_commits(node)
  if node.is_leader() and @leaders.get(node.header.term) != node.id {
    @check_term_is_free(node)
    @check_has_every_write(node)
  }

  for ack in output.acks { @check_ack(machines, node, ack) }
}

// Counts the acknowledged writes that are in no memory and on no card.
pub fn Referee.count_lost(self, machines: [Machine]) -> Int {
  @promises.list.count(promise => not machines.any(machine => has_copy(machine, promise)))
}

fn has_copy(machine: Machine, promise: Promise) -> Bool {
  promise.is_in(machine.card.log) or (machine.node() is some(node) and promise.is_in(node.log))
}

// A node's own word that it has recovered isn't enough. It has to have every write from memory that
// it once held.
fn Referee.check_votes(edit self, node: Node, output: Output) {
  if not @must_recover[node.id] { return }
  if not output.messages.any(message => message.body is :vote | :request_vote(_)) { return }
  if node.is_recovering() or @promises.list.any(promise => @has_forgotten(node, promise)) {
    fail Violation.voted_too_soon
  }

  @must_recover[node.id] = false
}

// This runs for every write so far, so the slow lookup of its holders comes last.
fn Referee.has_forgotten(self, node: Node, promise: Promise) -> Bool {
  promise.basis == :memory
    and not promise.is_in(node.log)
    and @holders.has_held(node.id, promise.write)
}

fn Referee.check_commits(edit self, node: Node) {
  for index in @compared[node.id]..node.committed {
    if index == @committed.size { @committed.push(node.log[index]) }
    if @committed[index] != node.log[index] { fail Violation.commits_differ }
  }

  @compared[node.id] = node.committed
}

fn Referee.check_term_is_free(edit self, new_leader: Node) {
  if @leaders.has(new_leader.header.term) { fail Violation.two_leaders }
  @leaders[new_leader.header.term] = new_leader.id
}

// Late votes can elect a leader whose term is already over. It owes nothing to later terms.
fn Referee.check_has_every_write(edit self, new_leader: Node) {
  missing = @promises.missing_from(new_leader.id, new_leader.log)
  if missing.any(promise => promise.term < new_leader.header.term) {
    fail Violation.leader_lacks_write
  }
}

fn Referee.check_ack(edit self, machines: [Machine], leader: Node, ack: Ack) {
  promise = Promise {
    write: ack.write,
    term: leader.header.term,
    index: ack.index,
    basis: ack.basis,
  }

  match ack.basis {
    :cards => if machines.count(machine => promise.is_in(machine.card.log)) < 3 {
      fail Violation.too_few_on_cards
    }
    :memory => if @holders.count(ack.write) < 4 { fail Violation.too_few_in_memory }
  }

  @promises.add(promise)
}
