// The proofs would say nothing if an ensemble could never get anywhere.
import ./members { everyone }

type Driver {
  ensemble: Ensemble = Ensemble(:flush_in_trouble),
  delivered: Size = 0,
  now: Duration = 0s,
}

// Delivers all that's been sent, every 10 ms.
fn Driver.run(edit self, time: Duration) {
  for _ in 0..time / 10ms {
    @now += 10ms
    fresh = copy @ensemble.sent[@delivered..]
    @delivered = @ensemble.sent.size
    for id in everyone {
      inputs = fresh.filter(message => message.to == id).map(message => Input.message(message))
      @ensemble.step(id, @now, inputs, is_warned: false)
    }
  }
}

test "an ensemble elects a leader, commits from memory, and recovers from a crash" {
  var driver = Driver {}
  driver.run(1s)
  driver.ensemble.step(0, driver.now, [:write(7)], is_warned: false)
  driver.run(50ms)
  expect driver.ensemble.nodes.all(node => node.committed == 2)
  expect driver.ensemble.receipts.map(receipt => receipt.ack.basis) == [:memory]
  expect driver.ensemble.cards.all(card => card.log.size == 1)
  expect driver.ensemble.past.count(node => node.committed == 2) >= 5

  for id in 0..3 { driver.ensemble.restart(id, driver.now, :flush_in_trouble) }
  expect driver.ensemble.nodes.count(node => node.is_recovering()) == 3
  driver.run(1s)
  expect driver.ensemble.nodes.all(node => node.committed == 3 and node.log[1].write == 7)
}
