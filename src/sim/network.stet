// The simulated network. A message takes 1 to 3 ms, so one can overtake another, and may be lost.
import random
import ../members { NodeId, everyone }
import ../messages { Message }

pub type Percent = Int where 0 <= it <= 100

type Packet { arrives_at: Duration, message: Message }

pub type Network {
  rng: random.Rng,
  loss: Percent,
  pub readonly isolated: List<NodeId> = [],
  packets: List<Packet> = [],
}

pub fn Network.new(seed: Int, loss: Percent) -> Network { Network { rng: random.new(seed), loss } }

// These nodes can then reach only each other. With none or all, the network is whole.
pub fn Network.isolate(edit self, nodes: [NodeId]) {
  @isolated = nodes
  if everyone.all(id => nodes.has(id)) { @isolated.clear() }
}

// Whether the two are on the same side of any split. Their messages may still be lost.
pub fn Network.connects(self, a: NodeId, b: NodeId) -> Bool { @isolated.has(a) == @isolated.has(b) }

pub fn Network.send(edit self, now: Duration, take message: Message) {
  if @rng.below(100) < @loss { return }
  @packets.push(Packet { arrives_at: now + 1ms * @rng.between(1, 3), message })
}

pub fn Network.take_arrivals(edit self, now: Duration) -> List<Message> {
  var arrivals = List<Message>()
  for packet in take replace(edit @packets, []) {
    if packet.arrives_at > now {
      @packets.push(packet)
    } else if @connects(packet.message.from, packet.message.to) {
      arrivals.push(packet.message)
    }
  }

  arrivals
}
