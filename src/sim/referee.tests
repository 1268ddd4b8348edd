// The referee has to object when it's shown a broken rule.
import random
import ../card { Card, FastMark, Header }
import ../entries { WriteId, end_of }
import ../messages { Append, Body, Message }
import ../quorum { Basis, Mode }

fn blank_machines() -> List<Machine> { List.filled(5, Machine(0, :flush_in_trouble)) }

const silence = Output { flush: none, messages: [], acks: [] }

fn node_with(id: NodeId, writes: [WriteId], term: Term = 1) -> Node {
  log = writes.map(write => Entry { term: 1, write })
  Node.boot(id, Card { header: Header { term }, log }, :flush_in_trouble, 0s)
}

fn hear(edit node: Node, from: NodeId, body: Body) {
  message = Message { from, to: node.id, term: node.header.term, body, is_warned: false }
  _ = node.step(1s, [:message(message)], is_warned: false)
}

fn leader_with(id: NodeId, writes: [WriteId], term: Term = 2) -> Node {
  var node = node_with(id, writes, term - 1)
  _ = node.step(1s, [], is_warned: false)
  for body in [Body.support, Body.vote] {
    for from in 3..=4 { hear(edit node, from, body) }
  }

  node
}

// Shows the referee this many nodes that hold write 7, and then its acknowledgment.
fn acknowledge(holders: NodeId, basis: Basis) -> Referee {
  var referee = Referee()
  for id in 0..holders { referee.judge(blank_machines(), node_with(id, [7]), silence) }
  acks: List<Ack> = [Ack { write: 7, index: 0, basis }]
  referee.judge(blank_machines(), node_with(0, [7]), Output { ..silence, acks })
  referee
}

test "the referee refuses an acknowledgment with too few copies" {
  expect acknowledge(3, :memory) fails :too_few_in_memory
  expect acknowledge(4, :cards) fails :too_few_on_cards
}

// The entry that opens term 2 is new to each node, though the others have had it.
test "a write is counted when it arrives along with the start of a later term" {
  var referee = Referee()
  log: List<Entry> = [Entry { term: 1, write: 7 }, Entry { term: 2, write: none }]
  for id in 0..4 {
    referee.judge(blank_machines(), Node.boot(id, Card { log }, :flush_in_trouble, 0s), silence)
  }

  acks: List<Ack> = [Ack { write: 7, index: 0, basis: :memory }]
  expect referee.judge(blank_machines(), node_with(0, [7]), Output { ..silence, acks }) succeeds
}

// These have write 7 on their cards, and the rest are blank.
fn machines_with_cards(count: NodeId) -> List<Machine> {
  var machines = blank_machines()
  append = Append {
    after: end_of([]),
    entries: [Entry { term: 1, write: 7 }],
    committed: 0,
    mode: :careful,
  }

  message = Message { from: 4, to: 0, term: 1, body: :append(append), is_warned: false }
  for edit machine in machines[..count] {
    machine.restore_power(0s)
    machine.deliver(:message(message))
    for now in [0ms, 10ms] { _ = machine.run(now) }
    machine.cut_power()
  }

  machines
}

test "the referee accepts an acknowledgment from three cards, and not from two" {
  var referee = Referee()
  output = Output { ..silence, acks: [Ack { write: 7, index: 0, basis: :cards }] }
  expect referee.judge(machines_with_cards(2), node_with(0, [7]), output) fails :too_few_on_cards
  referee.judge(machines_with_cards(3), node_with(0, [7]), output)
  expect referee.count_lost(machines_with_cards(1)) == 0
}

test "a write that nobody has any more counts as lost, and a leader without it is refused" {
  var referee = acknowledge(4, :memory)
  expect referee.count_lost(blank_machines()) == 1
  expect referee.judge(blank_machines(), leader_with(1, []), silence) fails :leader_lacks_write
}

test "the referee refuses a vote from a node that has forgotten a write" {
  var referee = acknowledge(4, :memory)
  referee.must_recover[1] = true
  body = each(Body.vote, Body.request_vote(end_of([])))
  message = Message { from: 1, to: 2, term: 2, body, is_warned: false }
  output = Output { ..silence, messages: [message] }
  expect referee.judge(blank_machines(), node_with(1, []), output) fails :voted_too_soon
}

test "the referee refuses a vote from a node that's recovering, though it has forgotten nothing" {
  var referee = Referee()
  referee.must_recover[1] = true
  card = Card { header: Header { term: 1, mark: FastMark { term: 1, leader: 0 } } }
  vote = Message { from: 1, to: 2, term: 2, body: :vote, is_warned: false }
  output = Output { ..silence, messages: [vote] }
  expect referee.judge(
    blank_machines(),
    Node.boot(1, card, :flush_in_trouble, 0s),
    output,
  ) fails :voted_too_soon
}

test "the referee refuses a second leader in one term" {
  var referee = Referee()
  referee.judge(blank_machines(), leader_with(0, []), silence)
  expect referee.judge(blank_machines(), leader_with(1, []), silence) fails :two_leaders
}

fn committed(id: NodeId, write: WriteId) -> Node {
  var node = node_with(id, [write])
  hear(edit node, 4, :append(Append {
    after: end_of(node.log),
    entries: [],
    committed: 1,
    mode: :careful,
  }))

  node
}

test "the referee refuses commits that differ" {
  var referee = Referee()
  referee.judge(blank_machines(), committed(0, 7), silence)
  expect referee.judge(blank_machines(), committed(1, 8), silence) fails :commits_differ
}

// The rest of this file shows the referee one node through many elections, and compares each
// verdict with a slow model's, which looks for every promise every time.

type Career {
  machine: Machine = Machine(0, :flush_in_trouble),
  referee: Referee = Referee(),
  now: Duration = 0s,
  promises: List<Promise> = [],
  writes: Int = 0,
}

fn Career.node(self) -> read Node { @machine.node() else panic("it's on") }

// Runs the machine until it has finished a step.
fn Career.settle(edit self) {
  loop {
    @now += 10ms
    output = @machine.run(@now) else continue
    return @referee.judge(blank_machines(), @node(), output)
  }
}

fn Career.hear(edit self, from: NodeId, term: Term, body: Body) {
  @machine.deliver(:message(Message { from, to: 0, term, body, is_warned: false }))
}

fn Career.win_election(edit self) {
  @now += 1s
  @settle()
  term = @node().header.term
  for from in 3..=4 { @hear(from, term, :support) }
  for from in 3..=4 { @hear(from, term + 1, :vote) }
  @settle()
}

// The leader of a later term replaces all that comes after `keep`. In fast mode, the last of its
// entries aren't flushed.
fn Career.follow(edit self, keep: Size, mode: Mode) {
  term = @node().header.term + 1
  var after = end_of(@node().log[..keep])
  for _ in 0..2 {
    @writes += 1
    entries: List<Entry> = [Entry { term, write: @writes }]
    @hear(4, term, :append(Append { after, entries, committed: 0, mode }))
    @settle()
    after = end_of(@node().log)
  }
}

fn Career.promise(edit self, index: Size, term: Term, write: WriteId) {
  leader = Node.boot(1, Card { header: Header { term } }, :flush_in_trouble, 0s)
  for id in 0..5 { @referee.holders.note_log(id, [Entry { term, write }]) }
  @referee.check_ack(blank_machines(), leader, Ack { write, index, basis: :memory })
  @promises.push(Promise { write, term, index, basis: :memory })
}

test "however often a node has led, it's refused exactly when it lacks an earlier term's write" (
  seed: Int,
) {
  var rng = random.new(seed), career = Career {}
  career.machine.restore_power(0s)
  for _ in 0..60 {
    log = career.node().log
    term = career.node().header.term
    index = rng.between(0, log.size)
    match rng.below(16) {
      0..=3 => career.follow(log.size, if rng.chance(0.5) { :fast } else { :careful })
      4 => career.follow(index, if rng.chance(0.5) { :fast } else { :careful })
      // These come in any order. The first is one that the node has, and the second is one that it
      // lacks, perhaps from a term that it has yet to reach.
      5..=9 => if log.get(index) is some(entry) and entry.write is some(write) {
        career.promise(index, entry.term, write)
      }
      10 => career.promise(index, term + rng.below(6), -1)
      else => {
        if career.promises.any(promise => promise.term <= term and not promise.is_in(log)) {
          expect career.win_election() fails :leader_lacks_write
          return
        }

        career.win_election()
        expect career.node().is_leader() and career.node().header.term == term + 1
      }
    }
  }
}

// It has led, and its log starts with an acknowledged write.
fn veteran() -> Career {
  var career = Career {}
  career.machine.restore_power(0s)
  career.follow(0, :careful)
  career.promise(0, 1, 1)
  career.win_election()
  career
}

test "a node that has led before is refused once a write is replaced, but not what follows it" {
  var career = veteran()
  mode = each(Mode.fast, Mode.careful)
  career.follow(1, mode)
  career.win_election()
  career.follow(0, mode)
  expect career.win_election() fails :leader_lacks_write
}

test "a node that has led before is refused if it restarts from a card that lacks a write" {
  var career = veteran()
  career.referee.note_power_cut(0, career.machine)
  expect career.referee.judge(
    blank_machines(),
    leader_with(0, [], term: 3),
    silence,
  ) fails :leader_lacks_write
}
