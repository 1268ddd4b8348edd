// What the nodes say to each other. Any message may be lost, late or delivered twice.
import ./entries { Position, Term }
import ./members { NodeId }

pub data Message { from: NodeId, to: NodeId, term: Term, body: Body }

pub type Body =
  | canvass(Position)       // Would you vote for a log that ends here?
  | support                 // I would.
  | request_vote(Position)  // Vote for a log that ends here.
  | vote                    // I have.
