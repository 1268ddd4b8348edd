fn log_of(terms: [Term]) -> List<Entry> { terms.map(term => Entry { term, write: none }) }

test "a later term beats a longer log" {
  expect end_of(log_of([1, 1, 1])).is_behind(end_of(log_of([1, 2])))
  expect end_of(log_of([1, 2])).is_behind(end_of(log_of([1, 2, 2])))
  expect end_of(log_of([])).is_behind(end_of(log_of([1])))
  expect not end_of(log_of([1, 2])).is_behind(end_of(log_of([1, 2])))
}

test "a log reaches the end of each of its prefixes, and nothing else" {
  log = log_of([1, 1, 3])
  expect reaches(log, end_of(log[..each(0..=3)]))
  expect not reaches(log, Position { term: 2, size: 3 })
  expect not reaches(log, Position { term: 3, size: 4 })
}

expect shared_size(log_of([1, 1, 2]), log_of([1, 1, 3, 3])) == 2
