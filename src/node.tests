// These tests play the other four members to one node.

// A node with its card, and the time.
type Bench { node: Node, card: Card, now: Duration = 0s }

fn bench(id: NodeId, card: Card = Card {}) -> Bench {
  Bench { node: Node.boot(id, card, 0s), card }
}

fn Bench.step(edit self, inputs: [Input]) -> Output {
  output = @node.step(@now, inputs)
  if output.flush is some(flush) { @card.apply(flush) }
  output
}

fn Bench.hear(edit self, from: NodeId, term: Term, body: Body) -> Output {
  @step([:message(Message { from, to: @node.id, term, body })])
}

fn Bench.wait(edit self, time: Duration) -> Output {
  @now += time
  @step([])
}

fn Bench.reboot(edit self) { @node = Node.boot(@node.id, @card, @now) }

fn Output.bodies(self) -> List<Body> { @messages.map(message => message.body) }

const start = Position { term: 0, size: 0 }

// A, just elected in term 1.
fn new_leader() -> Bench {
  var a = bench(0)
  _ = a.wait(150ms)
  for from in 1..=2 { _ = a.hear(from, 0, :support) }
  for from in 1..=2 { _ = a.hear(from, 1, :vote) }
  a
}

// Elections

test "a node that nobody answers never starts a term or flushes" {
  var a = bench(0)
  for _ in 0..10 {
    output = a.wait(200ms)
    expect output.flush is none and output.bodies() == List.filled(4, Body.canvass(start))
  }
}

test "it takes three different votes to lead" {
  var a = bench(0)
  _ = a.wait(150ms)
  _ = a.hear(1, 0, :support)
  expect a.hear(2, 0, :support).bodies() == List.filled(4, Body.request_vote(start))
  expect a.card.header == Header { term: 1, vote: 0 }
  for _ in 0..2 { _ = a.hear(1, 1, :vote) }
  _ = a.hear(3, 0, :vote)
  expect not a.node.is_leader()
  _ = a.hear(2, 1, :vote)
  expect a.node.is_leader()
}

test "a node votes once in a term, even across a power cut" {
  var c = bench(2)
  expect c.hear(0, 1, :request_vote(start)).bodies() == [:vote]
  c.reboot()
  expect c.hear(1, 1, :request_vote(start)).bodies() == []
  expect c.hear(1, 2, :request_vote(start)).bodies() == [:vote]
}

test "a log that's behind gets no support and no vote" {
  var c = bench(2, Card { header: Header { term: 1 }, log: [Entry { term: 1, write: none }] })
  expect c.hear(0, 2, each(Body.canvass(start), Body.request_vote(start))).bodies() == []
}

test "a leader gives way to a later term" {
  var a = new_leader()
  _ = a.hear(1, 2, :canvass(start))
  expect not a.node.is_leader()
}

// Replication

fn entry(term: Term, write: WriteId) -> Entry { Entry { term, write } }

fn append(after: [Entry], entries: [Entry]) -> Body {
  :append(Append { after: end_of(after), entries, committed: 0 })
}

fn on_card(size: Size) -> Body { :accepted(Confirmed { held: size, flushed: size }) }

test "a write is acknowledged once it's on three cards" {
  var a = new_leader()
  _ = a.step([:write(7)])
  expect a.card.log.last() == entry(1, 7)
  for _ in 0..2 { expect a.hear(1, 1, on_card(2)).acks == [] }
  expect a.hear(2, 1, on_card(2)).acks == [Ack { write: 7, index: 1, basis: :cards }]
  expect a.hear(3, 1, on_card(2)).acks == []
}

test "a follower flushes entries before it confirms them, but not for a heartbeat" {
  var b = bench(1)
  log = [entry(1, 7)]
  expect b.hear(0, 1, append([], log)).bodies() == [on_card(1)]
  expect b.card.log == log
  expect b.hear(0, 1, append(log, [])).flush is none
}

test "a late append removes nothing, and a new leader's replaces what differs" {
  var b = bench(1)
  _ = b.hear(0, 1, append([], [entry(1, 7), entry(1, 8), entry(1, 9)]))
  _ = b.hear(0, 1, append([], [entry(1, 7)]))
  expect b.card.log.size == 3
  _ = b.hear(2, 2, append([], [entry(1, 7), entry(2, 10)]))
  expect b.card.log == [entry(1, 7), entry(2, 10)]
}

test "entries that don't fit are sent again from further back" {
  var b = bench(1), a = new_leader()
  expect b.hear(0, 1, append([entry(1, 7)], [])).bodies() == [:rejected(0)]
  expect a.hear(1, 1, :rejected(0)).bodies() == [append([], a.node.log)]
}

test "a follower supports nobody else until it misses heartbeats" {
  var b = bench(1)
  _ = b.hear(0, 1, append([], []))
  expect b.hear(2, 1, :canvass(start)).bodies() == []
  _ = b.wait(71ms)
  expect b.hear(2, 1, :canvass(start)).bodies() == [:support]
}

test "a leader that hears from no majority steps down" {
  var a = new_leader()
  _ = a.wait(150ms)
  expect not a.node.is_leader()
}
