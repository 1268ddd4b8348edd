// What the nodes say to each other. Any message may be lost, late or delivered twice.
import ./card { FastMark }
import ./entries { Entry, Position, Term }
import ./members { NodeId }
import ./quorum { Confirmed, Mode }

// Each one says whether its sender has been warned that its mains has failed.
pub data Message { from: NodeId, to: NodeId, term: Term, body: Body, is_warned: Bool }

pub type Body =
  | canvass(Position)       // Would you vote for a log that ends here?
  | support                 // I would.
  | request_vote(Position)  // Vote for a log that ends here.
  | vote                    // I have.
  | append(Append)          // Add these entries.
  | accepted(Confirmed)     // I have this much of your log.
  | rejected(Size)          // They don't fit my log. Send all that comes after this many.
  | ask(Question)           // I crashed in fast mode. What may I have forgotten?
  | answer(Answer)          // This is my log.
  | warning                 // I'm warned, and in a later term than a leader that I can hear.

// The entries run to the end of the leader's log.
pub data Append { after: Position, entries: List<Entry>, committed: Size, mode: Mode }

// `recovery` is the asker's count of recoveries, which the answer repeats.
pub data Question { mark: FastMark, recovery: Int }
pub data Answer { recovery: Int, log: List<Entry> }
