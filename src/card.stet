// A node's memory card, which is all that it has left after a power cut.
import ./entries { Entry, Term }
import ./members { NodeId }

// Says that the node is in fast mode under this leader, so the card may lack entries that the node
// has confirmed. It's saved before the first of those, and cleared by the flush that ends fast
// mode.
pub data FastMark { term: Term, leader: NodeId }

pub data Header {
  term: Term = 0,
  vote: NodeId? = none,
  mark: FastMark? = none,
  // How many recoveries the node has begun. It tells a fresh answer from one to an earlier life.
  recoveries: Int = 0,
}

pub data Card { header: Header = Header {}, log: List<Entry> = [] }

// One write to a card, which happens whole or not at all. It keeps the first `keep` entries of the
// log, and puts `entries` after them.
pub data Flush { header: Header, keep: Size, entries: List<Entry> }

pub spec fn is_flushed(before: Card, flush: Flush, after: Card) -> Bool {
  flush.keep <= before.log.size
    and after.header == flush.header
    and after.log == before.log[..flush.keep] + flush.entries
}

pub fn Card.apply(edit self, flush: Flush) {
  require flush.keep <= @log.size
  claim is_flushed(old self, flush, self)

  @header = flush.header
  @log.truncate(flush.keep)
  @log.extend(flush.entries)
}

test "a flush replaces the header and the end of the log" {
  kept = Entry { term: 1, write: 1 }
  added = Entry { term: 2, write: 3 }
  var card = Card { log: [kept, Entry { term: 1, write: 2 }] }
  card.apply(Flush { header: Header { term: 2 }, keep: 1, entries: [added] })
  expect card == Card { header: Header { term: 2 }, log: [kept, added] }
}
