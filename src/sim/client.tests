test "a second has as many writes as the rate says" (rate: Rate) {
  var client = Client(rate)
  for ms in 0..1000 { _ = client.next_write(1ms * ms) }
  expect client.score_at(1s).offered == rate
}

test "an unavailable period runs from the first unanswered write to the next acknowledgment" {
  var client = Client(10)
  expect client.next_write(0s) == 0
  client.note_ack(50ms, Ack { write: 0, index: 1, basis: :memory })
  expect client.next_write(100ms) == 1 and client.next_write(200ms) == 2
  expect client.score_at(150ms).outages == []
  expect client.score_at(210ms).outages == [Outage { from: 100ms, to: none }]
  client.note_ack(220ms, Ack { write: 2, index: 2, basis: :cards })
  expect client.score_at(299ms) == Score {
    offered: 3,
    from_memory: 1,
    from_cards: 1,
    total_wait: 70ms,
    outages: [Outage { from: 100ms, to: 220ms }],
  }
}
