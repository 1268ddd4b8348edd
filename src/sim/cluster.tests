// An adversary that's far harsher than the simulator. It freezes clocks, holds messages back for as
// long as it likes, replays them, and cuts the power or warns of it at any step. The referee
// judges all that follows.
import random
import ../entries { Entry, end_of }
import ../members { member_count }
import ../messages { Answer, Append, Body, Message }
import ../node { Ack }
import ../quorum { Confirmed }

type Adversary {
  rng: random.Rng,
  gives_warnings: Bool = false,
  cluster: Cluster = Cluster(:flush_in_trouble),
  clocks: [Duration; member_count] = [0s; member_count],
  in_flight: List<Message> = [],
  held_back: List<Message> = [],
  writes: Int = 0,
  acks: List<Ack> = [],
}

fn Adversary.pick(edit self, count: Size) -> List<NodeId> { @rng.sample(everyone, count) }

// Runs only these machines, in steps of 10 ms. What they send to the others is held back.
fn Adversary.run(edit self, group: [NodeId], steps: Int) {
  for _ in 0..steps {
    for message in replace(edit @in_flight, []) {
      if group.has(message.to) { @cluster.deliver(message.to, :message(message)) }
      is_replayed = @rng.chance(if message.body is :answer(_) { 0.8 } else { 0.02 })
      if is_replayed or not group.has(message.to) { @held_back.push(message) }
    }

    for id in group {
      @clocks[id] += 10ms
      if @gives_warnings and steps < 100 { @flicker(id) }  // The long runs let it reach fast mode.
      output = @cluster.run(id, @clocks[id]) else continue
      @in_flight.extend(output.messages)
      @acks.extend(output.acks)
    }
  }
}

// Starts and ends warnings, some of which are over before the node takes a step.
fn Adversary.flicker(edit self, id: NodeId) {
  if @rng.chance(0.1) { @cluster.warn(id) }
  if @cluster.machines[id].is_warned() and @rng.chance(0.3) {
    @cluster.restore_power(id, @clocks[id])
  }
}

// Gives a write to everyone, so that deposed leaders get one too.
fn Adversary.write(edit self) {
  for id in everyone {
    @writes += 1
    @cluster.deliver(id, :write(@writes))
  }
}

fn Adversary.take_held_back(edit self, to: NodeId) -> List<Message> {
  messages = @held_back.filter(message => message.to == to)
  @held_back.retain(message => message.to != to)
  messages
}

fn Adversary.release_all(edit self, to: NodeId) {
  for message in @take_held_back(to) { @cluster.deliver(to, :message(message)) }
}

// Delivers some of what was held back, perhaps out of order, and loses the rest.
fn Adversary.release_some(edit self, to: NodeId) {
  var messages = @take_held_back(to)
  if @rng.chance(0.5) { @rng.shuffle(edit messages) }
  for message in messages.first_items(@rng.between(0, messages.size)) {
    @cluster.deliver(to, :message(message))
  }
}

fn Adversary.restore_all(edit self) {
  for id in everyone { @cluster.restore_power(id, @clocks[id]) }
}

// The followers get a write one at a time. Some confirm it, crash, and try to recover from those
// that don't have it yet, all before the leader reads their confirmations.
fn Adversary.race_recovery(edit self) {
  leader = @cluster.leader() else return
  followers = @pick(5).filter(id => id != leader)
  @write()
  @run([leader], 2)
  for id in followers[..3] {
    @release_all(id)
    @run([id], 2)
    if @rng.chance(if id == followers[2] { 0.8 } else { 0.2 }) { continue }
    @cluster.cut_power(id)
    @cluster.restore_power(id, @clocks[id])
    if @rng.chance(0.5) { @release_all(id) }
    @run(if id == followers[2] { followers } else { [id, followers[2], followers[3]] }, 10)
  }

  @held_back.retain(message => message.body is not :ask(_))  // These would warn the leader.
  @release_all(leader)
  @run([leader], 2)
  @run(@rng.sample(followers, 3), 60)
}

fn Adversary.act(edit self) {
  match @rng.below(20) {
    0 => @run(everyone, 100)
    1..=2 => @run(@pick(@rng.between(2, 4)), @rng.between(10, 80))
    3..=7 => @run(@pick(@rng.between(1, 5)), @rng.between(1, 6))
    8..=10 => {
      @write()
      @run(@pick(@rng.between(2, 5)), @rng.between(1, 4))
    }
    11..=13 => for id in @pick(@rng.between(1, 3)) { @release_some(id) }
    14..=16 => for id in @pick(1 + @rng.below(3) / 2) {
      @cluster.cut_power(id)
      if @rng.chance(0.7) { @cluster.restore_power(id, @clocks[id]) }
    }
    17 => @in_flight.clear()
    else => @restore_all()
  }
}

fn Adversary.count_intact(self) -> Int {
  @cluster.machines.count(machine => machine.state != :recovering)
}

// Plays one game, and then leaves the cluster in peace.
fn play(seed: Int, gives_warnings: Bool = false) -> Adversary {
  var adversary = Adversary { rng: random.new(seed), gives_warnings }
  for _ in 0..4 {
    adversary.restore_all()
    adversary.run(everyone, 100)
    if adversary.rng.chance(0.3) { adversary.race_recovery() }
    for _ in 0..30 { adversary.act() }
  }

  adversary.restore_all()
  can_resume = adversary.count_intact() >= 2
  adversary.run(everyone, 200)
  before = adversary.acks.size
  adversary.write()
  adversary.run(everyone, 10)
  has_resumed = adversary.acks.size > before
  if can_resume { expect has_resumed and adversary.count_intact() == 5 }
  if adversary.cluster.count_lost_writes() > 0 { expect not has_resumed }
  adversary
}

test "no schedule breaks a rule, and writes resume if two nodes have forgotten nothing" (
  seed: Int,
) {
  _ = play(seed)
}

test "no warning, however short or late, breaks a rule or keeps writes from resuming" (seed: Int) {
  _ = play(seed, gives_warnings: true)
}

test "the adversary reaches both kinds of commit, many terms, and clusters that stay stopped" {
  set_time_limit(120s)
  var from_memory = 0, from_cards = 0, terms = 0, stopped = 0
  for seed in 0..800 {
    game = play(seed)
    from_memory += game.acks.count(ack => ack.basis == :memory)
    from_cards += game.acks.count(ack => ack.basis == :cards)
    terms += game.cluster.machines[0].card.header.term
    if game.cluster.leader() is none { stopped += 1 }
  }

  expect from_memory > 1000 and from_cards > 1000 and terms > 3000 and 50 < stopped < 400
}

test "the client is sent to the new leader, while the old one doesn't know that it's been replaced" {
  var adversary = Adversary { rng: random.new(1) }
  first: NodeId = each(0, 1)
  second: NodeId = 1 - first
  adversary.run([first, 2, 3], 100)
  adversary.run(everyone, 100)  // The rest catch up, so that any of them could win.
  adversary.run([second, 2, 3], 100)
  expect adversary.cluster.machines.count(machine => machine.is_leading) == 2
  expect adversary.cluster.leader() == second
}

// Honest nodes break no rule, so the tests above would pass if the referee were never told what
// happens. These forge a message to make a node break one, and the referee has to notice.

// A leads in fast mode, and has acknowledged one write from memory.
fn fast_cluster() -> Adversary {
  var adversary = Adversary { rng: random.new(1) }
  adversary.run(everyone, 100)
  adversary.write()
  adversary.run(everyone, 10)
  expect adversary.cluster.leader() == 0 and adversary.acks.map(ack => ack.basis) == [:memory]
  adversary
}

fn Adversary.restart(edit self, id: NodeId) {
  @cluster.cut_power(id)
  @cluster.restore_power(id, @clocks[id])
}

fn Adversary.forge(edit self, from: NodeId, to: NodeId, term: Int, body: Body) {
  @cluster.deliver(to, :message(Message { from, to, term, body, is_warned: false }))
  @run([to], 2)
}

test "the referee notices a vote from a node whose recovery brought nothing back" {
  var adversary = fast_cluster()
  id: NodeId = each(1..5)
  if each(false, true) { adversary.cluster.cut_power(id) }  // A second cut mustn't excuse it.
  adversary.restart(id)
  adversary.forge(0, id, 1, :answer(Answer { recovery: 1, log: [] }))
  end = end_of(adversary.cluster.machines[id].card.log)
  expect adversary.forge(0, id, 2, :request_vote(end)) fails :voted_too_soon
}

test "the referee notices a node that commits something else after a restart" {
  var adversary = fast_cluster()
  adversary.run([1], 10)  // B misses heartbeats, and flushes.
  adversary.restart(1)
  log = adversary.cluster.machines[1].card.log
  other = Entry { term: 2, write: 99 }
  append = Append { after: end_of(log[..1]), entries: [other], committed: 2, mode: :careful }
  expect adversary.forge(2, 1, 2, :append(append)) fails :commits_differ
}

test "the referee notices an acknowledgment that rests on false confirmations" {
  var adversary = fast_cluster()
  adversary.write()
  adversary.run([0], 1)
  if each(true, false) {
    held = Body.accepted(Confirmed { held: 3 })
    for from in 1..=2 { adversary.forge(from, 0, 1, held) }
    expect adversary.forge(3, 0, 1, held) fails :too_few_in_memory
  } else {
    flushed = Body.accepted(Confirmed { held: 3, flushed: 3 })
    for from in 1..=2 { adversary.forge(from, 0, 1, flushed) }
    expect adversary.forge(3, 0, 1, flushed) fails :too_few_on_cards
  }
}
