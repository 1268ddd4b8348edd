// The entries of the replicated log, and how two logs compare.

// Terms number the elections. Each has at most one leader.
pub type Term = Int

// A write is known by its number. The simulator has no use for its contents.
pub type WriteId = Int

// A leader begins its term with an entry that holds no write.
pub data Entry { term: Term, write: WriteId? }

// Where a log ends. Two logs that end at the same position are the same log.
pub data Position { term: Term, size: Size }

pub fn end_of(log: [Entry]) -> Position {
  Position { term: log.last()?.term else 0, size: log.size }
}

// A log that isn't behind another has every committed entry that the other has.
pub fn Position.is_behind(self, other: Position) -> Bool {
  @term < other.term or (@term == other.term and @size < other.size)
}

pub fn reaches(log: [Entry], position: Position) -> Bool {
  position.size <= log.size and end_of(log[..position.size]) == position
}

// Returns how many entries two logs share before they differ.
pub fn shared_size(a: [Entry], b: [Entry]) -> Size {
  claim result <= a.size and result <= b.size and a[..result] == b[..result]
  claim result == a.size or result == b.size or a[result] != b[result]

  var size: Size = 0
  while size < a.size and size < b.size and a[size] == b[size] { size += 1 }
  size
}
