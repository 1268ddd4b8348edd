// Which nodes have ever had each write in memory.
import ../entries { Entry, Term, WriteId }
import ../members { NodeId, member_count }

pub type Holders {
  by_write: Map<WriteId, [Bool; member_count]> = Map(),
  // The terms whose first entry each node has had. That entry has no write, and no rule asks about
  // it. This is only here so that `note_log` can stop at one, or a run with many elections and no
  // writes would go through the whole log at every step.
  openings: Set<(NodeId, Term)> = Set(),
}

pub fn Holders.new() -> Holders { Holders {} }

// Works back from the end of the node's log, as far as the first entry that it has had before. All
// that comes ahead of that one was noted along with it. It runs at every step, and without `inline`
// a whole run takes up to 9% more instructions.
pub inline fn Holders.note_log(edit self, id: NodeId, log: [Entry]) {
  for entry in reverse log {
    is_new = match entry.write {
      some(write) => {
        edit holders = @by_write.get_or_insert(write, [false; member_count])
        not replace(edit holders[id], true)
      }
      none => @openings.add((id, entry.term))
    }

    if not is_new { break }
  }
}

pub fn Holders.has_held(self, id: NodeId, write: WriteId) -> Bool { @by_write[write][id] }

pub fn Holders.count(self, write: WriteId) -> Int { @by_write[write].count(has_held => has_held) }
