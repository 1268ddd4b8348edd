// The writes that have been acknowledged, and which of them a node's log lacks.
//
// Looking for them all at every election would make a long run slow down as it went. So a search
// skips the part of a node's log that has passed one before. That misses nothing, so long as
// `look_again` is told whenever the log may have lost entries.
import ../entries { Entry, Term, WriteId }
import ../members { NodeId, member_count }
import ../quorum { Basis }

// An acknowledged write, and where it belongs in the log.
pub data Promise { write: WriteId, term: Term, index: Size, basis: Basis }

pub fn Promise.is_in(self, log: [Entry]) -> Bool {
  log.get(@index) == Entry { term: @term, write: @write }
}

pub type Promises {
  pub readonly list: List<Promise> = [],  // In the order of their places in the log.
  // Each node's log holds every promise that belongs before this place. Only `missing_from` moves
  // it forward, and only `look_again` moves it back.
  vetted: [Size; member_count] = [0; member_count],
}

pub fn Promises.new() -> Promises { Promises {} }

// It goes at the end, unless it's late news from a leader that has been replaced.
pub fn Promises.add(edit self, promise: Promise) {
  before = @list.find_last_where(each => each.index <= promise.index)
  @list.insert(if before is some(at) { at + 1 } else { 0 }, promise)
  for id in 0..member_count { @look_again(id, from: promise.index) }
}

// The next search of this node's log will skip nothing from this place on.
pub fn Promises.look_again(edit self, id: NodeId, from: Size) {
  @vetted[id] = min(@vetted[id], from)
}

// Returns the promises that this node's log lacks.
pub fn Promises.missing_from(edit self, id: NodeId, log: [Entry]) -> List<Promise> {
  var missing = List<Promise>(), first_gap = log.size
  for promise in reverse @list {
    if promise.index < @vetted[id] { break }
    if promise.is_in(log) { continue }
    missing.push(promise)
    first_gap = min(first_gap, promise.index)
  }

  @vetted[id] = first_gap
  missing
}
