# Notes

## Open questions about the spec
- **Is four of five enough for fast mode?** The spec wants a flush when heartbeats are missed, but
  also memory commits while there are members to spare. Both are done: losing any member makes
  everyone flush, and the cluster returns to fast mode once four or five have been steady for 500 ms.
- **What does "holds it" mean if a node loses power just after it confirms a write?** No leader can
  know that in time. So a node counts from when its confirmation arrives until the leader finds out
  that it's gone. Recovery is designed so that this is safe.
- **Should an operator be able to restart a cluster that has stopped for good?** The spec says that
  it stays stopped, so there is no override.

## Rules that must always hold
1. A write is acknowledged from memory only when more than a bare majority holds it: four of five.
   Any other acknowledged write is on at least three cards.
2. A node that crashed in fast mode doesn't vote until it has recovered.
3. The cluster never carries on without a write that it acknowledged. If one may be gone, it stays
   stopped.
4. Nodes never disagree about what has been committed.
5. Missed heartbeats make everyone flush, so power cuts that come one at a time lose nothing.
6. When the power and the network are back, and two nodes have forgotten nothing, writes resume.
