// These tests play the other four members to one node.

// A node with its card, the time, and its warning signal.
type Bench { node: Node, card: Card, now: Duration = 0s, is_warned: Bool = false }

fn bench(id: NodeId, card: Card = Card {}) -> Bench {
  Bench { node: Node.boot(id, card, :flush_in_trouble, 0s), card }
}

fn Bench.step(edit self, inputs: [Input]) -> Output {
  output = @node.step(@now, inputs, @is_warned)
  if output.flush is some(flush) { @card.apply(flush) }
  output
}

fn Bench.hear(edit self, from: NodeId, term: Term, body: Body) -> Output {
  @step([:message(Message { from, to: @node.id, term, body, is_warned: false })])
}

fn Bench.wait(edit self, time: Duration) -> Output {
  @now += time
  @step([])
}

fn Bench.reboot(edit self) { @node = Node.boot(@node.id, @card, :flush_in_trouble, @now) }

fn Output.bodies(self) -> List<Body> { @messages.map(message => message.body) }

const start = Position { term: 0, size: 0 }

// A, just elected in term 1.
fn new_leader() -> Bench {
  var a = bench(0)
  _ = a.wait(150ms)
  for from in 1..=2 { _ = a.hear(from, 0, :support) }
  for from in 1..=2 { _ = a.hear(from, 1, :vote) }
  a
}

// Elections

test "a node that nobody answers never starts a term or flushes" {
  var a = bench(0)
  for _ in 0..10 {
    output = a.wait(200ms)
    expect output.flush is none and output.bodies() == List.filled(4, Body.canvass(start))
  }
}

test "it takes three different votes to lead" {
  var a = bench(0)
  _ = a.wait(150ms)
  _ = a.hear(1, 0, :support)
  expect a.hear(2, 0, :support).bodies() == List.filled(4, Body.request_vote(start))
  expect a.card.header == Header { term: 1, vote: 0 }
  for _ in 0..2 { _ = a.hear(1, 1, :vote) }
  _ = a.hear(3, 0, :vote)
  expect not a.node.is_leader()
  _ = a.hear(2, 1, :vote)
  expect a.node.is_leader()
}

test "a node votes once in a term, even across a power cut" {
  var c = bench(2)
  expect c.hear(0, 1, :request_vote(start)).bodies() == [:vote]
  c.reboot()
  expect c.hear(1, 1, :request_vote(start)).bodies() == []
  expect c.hear(1, 2, :request_vote(start)).bodies() == [:vote]
}

test "a log that's behind gets no support and no vote" {
  var c = bench(2, Card { header: Header { term: 1 }, log: [Entry { term: 1, write: none }] })
  expect c.hear(0, 2, each(Body.canvass(start), Body.request_vote(start))).bodies() == []
}

test "a vote goes by the last term of a log, and then by its size" {
  var c = bench(2, Card { header: Header { term: 2 }, log: [entry(1, 7), entry(2, 8)] })
  (term, size, is_given) =
    each((2, 1, false), (1, 3, false), (2, 2, true), (2, 3, true), (3, 1, true))
  end = Position { term, size: Size(size) }
  expect c.hear(0, 4, :canvass(end)).bodies().has(:support) == is_given
  expect c.hear(0, 4, :request_vote(end)).bodies().has(:vote) == is_given
}

test "a leader gives way to a later term" {
  var a = new_leader()
  _ = a.hear(1, 2, :canvass(start))
  expect not a.node.is_leader()
}

// Replication

fn entry(term: Term, write: WriteId) -> Entry { Entry { term, write } }

fn append(after: [Entry], entries: [Entry], mode: Mode = :careful) -> Body {
  :append(Append { after: end_of(after), entries, committed: 0, mode })
}

fn on_card(size: Size) -> Body { :accepted(Confirmed { held: size, flushed: size }) }

test "a write is acknowledged once it's on three cards" {
  var a = new_leader()
  _ = a.step([:write(7)])
  expect a.card.log.last() == entry(1, 7)
  for _ in 0..2 { expect a.hear(1, 1, on_card(2)).acks == [] }
  expect a.hear(2, 1, on_card(2)).acks == [Ack { write: 7, index: 1, basis: :cards }]
  expect a.hear(3, 1, on_card(2)).acks == []
}

test "a follower flushes entries before it confirms them, but not for a heartbeat" {
  var b = bench(1)
  log = [entry(1, 7)]
  expect b.hear(0, 1, append([], log)).bodies() == [on_card(1)]
  expect b.card.log == log
  expect b.hear(0, 1, append(log, [])).flush is none
}

test "a late append removes nothing, and a new leader's replaces what differs" {
  var b = bench(1)
  _ = b.hear(0, 1, append([], [entry(1, 7), entry(1, 8), entry(1, 9)]))
  _ = b.hear(0, 1, append([], [entry(1, 7)]))
  expect b.card.log.size == 3
  _ = b.hear(2, 2, append([], [entry(1, 7), entry(2, 10)]))
  expect b.card.log == [entry(1, 7), entry(2, 10)]
}

test "entries that don't fit are sent again from further back" {
  var b = bench(1), a = new_leader()
  expect b.hear(0, 1, append([entry(1, 7)], [])).bodies() == [:rejected(0)]
  expect a.hear(1, 1, :rejected(0)).bodies() == [append([], a.node.log)]
}

test "a follower supports nobody else until it misses heartbeats" {
  var b = bench(1)
  _ = b.hear(0, 1, append([], []))
  expect b.hear(2, 1, :canvass(start)).bodies() == []
  _ = b.wait(71ms)
  expect b.hear(2, 1, :canvass(start)).bodies() == [:support]
}

test "a leader that hears from no majority steps down" {
  var a = new_leader()
  _ = a.wait(150ms)
  expect not a.node.is_leader()
}

// Fast mode

fn in_memory(size: Size) -> Body { :accepted(Confirmed { held: size }) }

// Lets time pass for a leader, while these followers answer its heartbeats.
fn Bench.lead(edit self, followers: [NodeId], time: Duration) {
  for _ in 0..time / 10ms {
    for from in followers { _ = @hear(from, 1, on_card(1)) }
    _ = @wait(10ms)
  }
}

fn fast_leader() -> Bench {
  var a = new_leader()
  a.lead([1, 2, 3, 4], 500ms)
  a
}

// B, which holds one write in memory alone.
fn fast_follower() -> Bench {
  var b = bench(1)
  _ = b.hear(0, 1, append([], [], :fast))
  _ = b.hear(0, 1, append([], [entry(1, 7)], :fast))
  b
}

test "fast mode takes four healthy members and half a second of calm" {
  var a = new_leader()
  a.lead([1, 2], 2s)
  a.lead([1, 2, 3], 490ms)
  expect a.node.mode() == :careful
  a.lead([1, 2, 3], 10ms)
  expect a.node.mode() == :fast and a.card.header.mark == FastMark { term: 1, leader: 0 }
}

test "a write is acknowledged from memory by the fourth holder, with no flush" {
  var a = fast_leader()
  expect a.step([:write(7)]).flush is none
  for from in 1..=2 { expect a.hear(from, 1, in_memory(2)).acks == [] }
  expect a.hear(3, 1, in_memory(2)).acks == [Ack { write: 7, index: 1, basis: :memory }]
  expect a.card.log.size == 1
}

test "a leader flushes when any follower goes quiet, and is fast again if four are left" {
  var a = fast_leader()
  _ = a.step([:write(7)])
  a.lead([1, 2, 3], 70ms)
  expect a.node.mode() == :careful and a.card.header.mark is none and a.card.log == a.node.log
  a.lead([1, 2, 3], 500ms)
  expect a.node.mode() == :fast
}

test "a follower marks its card before it confirms anything from memory" {
  var b = bench(1)
  _ = b.hear(0, 1, append([], [], :fast))
  expect b.card.header.mark == FastMark { term: 1, leader: 0 }
  output = b.hear(0, 1, append([], [entry(1, 7)], :fast))
  expect output.flush is none and output.bodies() == [in_memory(1)]
}

test "a follower flushes when it misses heartbeats, is told to, or hears of a new term" {
  var b = fast_follower()
  _ = match each(0..3) {
    0 => b.wait(71ms)
    1 => b.hear(0, 1, append([entry(1, 7)], [], :careful))
    else => b.hear(2, 2, :canvass(start))
  }

  expect b.card.header.mark is none and b.card.log == [entry(1, 7)]
}

test "a node that crashed in fast mode doesn't vote or stand, however often it restarts" {
  var b = fast_follower()
  for term in 2..5 {
    b.reboot()
    end = Position { term: 1, size: 9 }
    expect not b.hear(2, term, :canvass(end)).bodies().has(:support)
    expect not b.hear(2, term, :request_vote(end)).bodies().has(:vote)
    expect not b.wait(1s).bodies().any(body => body is :canvass(_))
    expect b.node.is_recovering()
  }
}

// Recovery

const forgotten = [Entry { term: 1, write: 7 }]
const question = Question { mark: FastMark { term: 1, leader: 0 }, recovery: 1 }

fn answer(log: [Entry], recovery: Int = 1) -> Body { :answer(Answer { recovery, log }) }

fn crashed_follower() -> Bench {
  var b = fast_follower()
  b.reboot()
  expect b.step([]).bodies() == List.filled(4, Body.ask(question))
  b
}

test "a node recovers on its old leader's answer, and then can vote" {
  var b = crashed_follower()
  _ = b.hear(0, 1, answer(forgotten))
  expect b.card.log == forgotten and b.card.header.mark is none
  expect b.hear(2, 2, :request_vote(end_of(forgotten))).bodies() == [:vote]
}

test "a node recovers on an answer whose log reaches a later term" {
  var b = crashed_follower()
  _ = b.hear(2, 2, answer([entry(1, 7), entry(2, 8)]))
  expect not b.node.is_recovering() and b.card.log.size == 2
}

test "with no leader's answer or later log, recovery takes two witnesses, and the better log wins" {
  var b = crashed_follower()
  (first, second) = if each(true, false) { (1, 0) } else { (0, 1) }
  for _ in 0..2 { _ = b.hear(2, 2, answer(forgotten[..first])) }
  expect b.node.is_recovering()
  _ = b.hear(3, 2, answer(forgotten[..second]))
  expect not b.node.is_recovering() and b.card.log == forgotten
}

test "followers in the marked term aren't witnesses, so the node leaves that term, once" {
  var b = crashed_follower()
  for from in 2..=4 { _ = b.hear(from, 1, answer([])) }
  for _ in 0..5 { _ = b.wait(1s) }
  expect b.node.is_recovering() and b.card.header.term == 2
}

test "an answer to an earlier life doesn't count" {
  var b = crashed_follower()
  b.reboot()
  _ = b.hear(0, 1, answer([]))
  expect b.node.is_recovering()
}

test "a node that's recovering answers nobody, and confirms nothing" {
  var b = crashed_follower()
  expect b.hear(2, 2, each(Body.ask(question), append([], []))).bodies() == []
}

test "a question tells the leader that the follower's memory is gone" {
  var a = fast_leader()
  _ = a.step([:write(7)])
  expect a.hear(1, 1, :ask(question)).bodies().has(answer(a.node.log))
  expect a.node.mode() == :careful
}

test "a follower that's gone doesn't count as holding what it confirmed from memory" {
  var a = fast_leader()
  _ = a.step([:write(7)])
  _ = a.hear(1, 1, in_memory(2))
  if each(true, false) { _ = a.hear(1, 1, :ask(question)) }
  a.lead([2, 3, 4], 600ms)
  expect a.node.mode() == :fast
  for from in 2..=3 { expect a.hear(from, 1, in_memory(2)).acks == [] }
  expect a.hear(4, 1, in_memory(2)).acks == [Ack { write: 7, index: 1, basis: :memory }]
}

// Warnings

test "a warned follower flushes at once, and stays careful until the warning is over" {
  var b = fast_follower()
  b.is_warned = true
  _ = b.step([])
  expect b.card.header.mark is none and b.card.log == [entry(1, 7)]
  expect b.hear(0, 1, append([entry(1, 7)], [], :fast)).flush is none
  expect b.hear(0, 1, append([entry(1, 7)], [entry(1, 8)], :fast)).bodies() == [on_card(2)]
  expect b.node.mode() == :careful
  b.is_warned = false
  _ = b.hear(0, 1, append([entry(1, 7)], [], :fast))
  expect b.node.mode() == :fast
}

test "a warned leader flushes at once, and is fast again 500 ms after the warning is over" {
  var a = fast_leader()
  _ = a.step([:write(7)])
  a.is_warned = true
  expect a.step([]).bodies().count(body => body is :append(sent) and sent.mode == :careful) == 4
  expect a.card.header.mark is none and a.card.log == a.node.log
  a.lead([1, 2, 3, 4], 2s)
  a.is_warned = false
  a.now += 1ms
  a.lead([1, 2, 3, 4], 490ms)
  _ = a.wait(9ms)
  expect a.node.mode() == :careful
  _ = a.wait(1ms)
  expect a.node.mode() == :fast
}

test "a warned node that's careful has nothing to flush, and still votes and leads" {
  var a = new_leader(), c = bench(2)
  a.is_warned = true
  c.is_warned = true
  expect a.step([]).flush is none and c.step([]).flush is none
  expect c.hear(0, 1, :request_vote(start)).bodies() == [:vote]
  _ = a.step([:write(7)])
  _ = a.hear(1, 1, on_card(2))
  expect a.hear(2, 1, on_card(2)).acks == [Ack { write: 7, index: 1, basis: :cards }]
}

test "a warning doesn't end recovery, and keeps the node careful after it" {
  var b = crashed_follower()
  b.is_warned = true
  expect b.step([]).flush is none and b.node.is_recovering()
  expect b.hear(2, 1, :request_vote(end_of(forgotten))).bodies() == []
  _ = b.hear(0, 1, answer(forgotten))
  expect b.hear(0, 1, append(forgotten, [], :fast)).bodies() == [on_card(1)]
  expect b.card.header.mark is none
}

fn Bench.hear_warned(edit self, from: NodeId, body: Body) -> Output {
  @step([:message(Message { from, to: @node.id, term: 1, body, is_warned: true })])
}

test "a follower's replies say whether it's warned, even if the entries don't fit" {
  var b = fast_follower()
  b.is_warned = each(false, true)
  replies = b.hear(0, 1, append([entry(1, 7), entry(1, 8)][..each(1, 2)], [])).messages
  expect replies.map(reply => reply.is_warned) == [b.is_warned]
}

test "a leader is careful from when it hears of a warning until 500 ms after the last is over" {
  var a = fast_leader()
  _ = a.hear_warned(1, each(on_card(1), Body.rejected(0)))
  expect a.node.mode() == :careful
  _ = a.hear_warned(2, on_card(1))
  for _ in 0..30 {
    a.lead([1, 3, 4], 30ms)
    _ = a.hear_warned(2, on_card(1))
  }

  a.lead([1, 3, 4], 30ms)
  a.lead([1, 2, 3, 4], 490ms)
  _ = a.wait(9ms)
  expect a.node.mode() == :careful
  _ = a.wait(1ms)
  expect a.node.mode() == :fast
}

test "a warned node that goes quiet is given up on, even if it was never healthy" {
  var a = new_leader()
  a.lead(if each(true, false) { [1, 2, 3] } else { [1, 2, 3, 4] }, 1s)
  _ = a.hear_warned(4, :rejected(0))
  a.lead([1, 2, 3], 570ms)  // It's found to be gone at the step after 70 ms.
  expect a.node.mode() == :careful
  a.lead([1, 2, 3], 10ms)
  expect a.node.mode() == :fast
}

test "a warned node doesn't let a leader from an earlier term carry on" {
  var e = bench(4, Card { header: Header { term: 2 } }), a = fast_leader()
  heartbeat = append([], [], :fast)
  expect e.hear(0, 1, heartbeat).bodies() == []
  e.is_warned = true
  expect e.step([]).bodies() == []
  output = e.hear(0, 1, heartbeat)
  expect output.flush is none and output.messages.map(message => message.to) == [0, 1, 2, 3]
  _ = a.step([:message(output.messages[0])])
  expect not a.node.is_leader() and a.card.header.mark is none
}
