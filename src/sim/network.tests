fn vote(from: NodeId, to: NodeId) -> Message {
  Message { from, to, term: 1, body: :vote, is_warned: false }
}

test "a message arrives once, after 1 to 3 ms" (seed: Int) {
  var network = Network(seed, 0)
  network.send(0s, vote(0, 1))
  expect network.take_arrivals(0s) == []
  expect network.take_arrivals(3ms) == [vote(0, 1)]
  expect network.take_arrivals(4ms) == []
}

test "nothing crosses a split" {
  var network = Network(1, 0)
  network.isolate([0, 1])
  for message in [vote(0, 1), vote(1, 2), vote(2, 0), vote(3, 4)] { network.send(0s, message) }
  expect network.take_arrivals(3ms) == [vote(0, 1), vote(3, 4)]
}

test "the network loses about as many messages as was asked" {
  var network = Network(1, 25)
  for _ in 0..1000 { network.send(0s, vote(0, 1)) }
  expect 700 < network.take_arrivals(3ms).size < 800
}
