test "a second has as many writes as the rate says" (rate: Rate) {
  var client = Client(rate)
  for ms in 0..1000 { _ = client.next_write(1ms * ms) }
  expect client.score.offered == rate
}

test "the score counts every write, and the waits of those that were acknowledged" {
  var client = Client(10)
  expect client.next_write(0s) == 0
  client.note_ack(50ms, Ack { write: 0, index: 1, basis: :memory })
  expect client.next_write(100ms) == 1 and client.next_write(200ms) == 2
  client.note_ack(220ms, Ack { write: 2, index: 2, basis: :cards })
  expect client.score == Score { offered: 3, from_memory: 1, from_cards: 1, total_wait: 70ms }
}
