import ../entries { Position }
import ../messages { Append, Message }

// B has just been asked for its vote, which it has to flush.
fn voting_machine() -> Machine {
  var machine = Machine(1, :flush_in_trouble)
  machine.restore_power(0s)
  body = messages.Body.request_vote(Position { term: 0, size: 0 })
  machine.deliver(:message(Message { from: 0, to: 1, term: 1, body, is_warned: false }))
  expect machine.run(0s) is none
  machine
}

test "nothing leaves a machine until its flush has finished" {
  var machine = voting_machine()
  expect machine.run(9ms) is none and machine.card == Card {}
  expect machine.run(10ms) is some(output) and output.messages.size == 1
  expect machine.card.header.vote == 0 and machine.flushes == 1
}

test "a power cut loses the flush that's under way" {
  var machine = voting_machine()
  machine.cut_power()
  expect machine.run(10ms) is none
  machine.restore_power(20ms)
  expect machine.run(20ms) is some(output) and output.messages.is_empty()
  expect machine.card == Card {} and machine.flushes == 0
}

// B has just been told to turn fast, and is marking its card.
fn marking_machine() -> Machine {
  var machine = Machine(1, :flush_in_trouble)
  machine.restore_power(0s)
  append = Append { after: Position { term: 0, size: 0 }, entries: [], committed: 0, mode: :fast }
  message = Message { from: 0, to: 1, term: 1, body: :append(append), is_warned: false }
  machine.deliver(:message(message))
  expect machine.run(0s) is none
  machine
}

test "a warning waits for the flush that's under way, and is acted on even if it's over by then" {
  var machine = marking_machine()
  machine.warn()
  if each(false, true) { machine.restore_power(1ms) }
  for ms in 1..=30 {
    _ = machine.run(1ms * ms)
    expect (machine.state == :fast) == (10 <= ms < 21)
  }

  expect machine.flushes == 2
}

test "the proof of the 25 ms is about a machine that really can be fast for most of them" {
  var machine = marking_machine()
  machine.warn()
  states = [21, 25].map(ms => state_after(machine, 0s, List.filled(ms, List<Input>())))
  expect states == [:fast, :careful]
}

test "a warning doesn't outlast the power, or reach a machine that's off" {
  var machine = marking_machine()
  machine.warn()
  machine.cut_power()
  machine.warn()
  expect not machine.is_warned()
  machine.restore_power(1s)
  expect not machine.is_warned()
}
