test "a wait of over 50 ms counts, from the first unanswered write to the next acknowledgment" {
  var meter = Meter()
  meter.start_wait(0s, 0)
  meter.end_all_waits(50ms)
  meter.start_wait(100ms, 0)
  expect meter.outages_at(150ms) == []
  expect meter.outages_at(151ms) == [Outage { from: 100ms, to: none }]
  meter.start_wait(200ms, 0)
  expect meter.outages_at(210ms) == [Outage { from: 100ms, to: none }]
  meter.end_all_waits(220ms)
  expect meter.outages_at(299ms) == [Outage { from: 100ms, to: 220ms }]
}

test "a leader that goes ends only the waits of its own writes" {
  var meter = Meter()
  meter.start_wait(0s, 0)
  meter.start_wait(30ms, 1)
  meter.end_wait(40ms, 0)
  meter.end_all_waits(90ms)
  expect meter.outages_at(1s) == [Outage { from: 30ms, to: 90ms }]
}

test "a long wait joins the periods that it touches or covers, and no others" {
  var meter = Meter()
  for now in [7ms, 9ms] { meter.note_no_majority(now) }
  meter.start_wait(10ms, 0)
  for now in [20ms, 30ms] { meter.note_no_majority(now) }
  meter.end_all_waits(70ms)
  for now in [70ms, 72ms] { meter.note_no_majority(now) }
  expect meter.outages_at(73ms) == [
    Outage { from: 7ms, to: 8ms },
    Outage { from: 9ms, to: 71ms },
    Outage { from: 72ms, to: none },
  ]
  expect meter.outages_at(74ms).last() == Outage { from: 72ms, to: 73ms }
}
