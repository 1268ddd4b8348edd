# Notes

## Open questions about the spec
- **Is four of five enough for fast mode?** The spec wants a flush when heartbeats are missed, but
  also memory commits while there are members to spare. Both are done: losing any member makes
  everyone flush, and the cluster returns to fast mode once four or five have been steady for 500 ms.
- **What does "holds it" mean if a node loses power just after it confirms a write?** No leader can
  know that in time. So a node counts from when its confirmation arrives until the leader finds out
  that it's gone. A confirmation that was delayed until after that counts again, for up to 70 ms.
  Either way, the node can't vote until it has the write back.
- **Should an operator be able to restart a cluster that has stopped for good?** The spec says that
  it stays stopped, so there is no override.

## Rules that must always hold
1. A write is acknowledged from memory only when more than a bare majority holds it: four of five.
   Any other acknowledged write is on at least three cards.
2. A node that crashed in fast mode doesn't vote until it has recovered.
3. The cluster never carries on without a write that it acknowledged. If one may be gone, it stays
   stopped.
4. Nodes never disagree about what has been committed.
5. Missed heartbeats make everyone flush, so power cuts that come one at a time, 100 ms or more
   apart, lose nothing.
6. When the power and the network are back, and two nodes have forgotten nothing, writes resume.

## Other rules
- There are always five nodes.
- Heartbeats go out every 20 ms, and 70 ms of silence counts as missing them.
- A node with no leader stands for election after 150 ms (A) to 270 ms (E). A leader that hears from
  no majority for as long steps down.
- Every leader starts in careful mode, and a new term makes every node that hears of it flush.
- A node that's recovering doesn't count as healthy, and answers nobody's questions.
- Fast mode never flushes by itself, however long it lasts, and even if no writes come.
- A flush takes 10 ms, during which the node does nothing else. A power cut in that time loses it.
  Writes that arrive meanwhile share the next one. Saving a term, a vote or the mark counts as a flush.
- A message takes 1 to 3 ms. A step of a plan happens at the next whole millisecond.
- The client writes 1 to 1,000 times a second, always finds the leader, and never retries.
- An unavailable period runs from a write to the next acknowledgment, if that's over 50 ms. So the
  first election is one, and a low `--rate` makes the periods coarse.
- If always flushing acknowledges more writes, only a matching share of its flushes counts toward
  "flushes saved", so that being stopped saves nothing.
- In the timeline, nodes that make the same change within 30 ms share a line, which gives the times
  of the first and the last. Cuts, restores and splits share one only at the same millisecond.
- Mode changes are counted for each node. A power cut isn't one.
- "Stays stopped" means that no leader emerged when the simulator went on past the end of the plan for
  5 s, with all power back and a perfect network. Lost writes are counted after that.
- Cutting a node that's off, or restoring one that's on, does nothing. An `isolate` replaces the last,
  and `isolate all` leaves the network whole.
