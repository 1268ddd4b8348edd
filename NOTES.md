# Notes

There are no open questions about the spec.

## Rules that must always hold
Comments in src/ cite these by number.

1. A write is acknowledged from memory only when more than a bare majority holds it: four of five.
   Any other acknowledged write is on at least three cards.
2. A node that crashed in fast mode doesn't vote until it has recovered, and the cluster never carries
   on without a write that it acknowledged. If one may be gone, it stays stopped. No warning, however
   short or late, makes an exception.
3. Nodes never disagree about what has been committed.
4. Missed heartbeats make everyone flush, so power cuts that come one at a time, 100 ms or more
   apart, lose nothing.
5. When the power and the network are back, and two nodes have forgotten nothing, writes resume.
6. A moment is reported as unavailable exactly when no leader has a majority or a write is in a wait of
   over 50 ms, at any rate of writing. The periods are in order, never touch, and add up to the total.
7. A node that has been warned for 25 ms isn't in fast mode. A fitted node whose battery runs out has
   been warned for at least that long, or since its cut if the battery is shorter. So with batteries of
   25 ms or more on any two nodes, no plan loses an acknowledged write or stops the cluster for good, at
   any loss and with any grace.
8. If no message is lost, then once a warned node that isn't recovering has been able to reach the
   leader for 100 ms, every node that the leader could reach throughout is out of fast mode, and stays
   out while that lasts. One that a split hid for part of that time gets 140 ms.
9. A grace only puts off a warning. The node loses power at the same moment as without one, and a cut
   that's over before its node is warned costs no flush and no write.
10. The report has a "Grace" row exactly when the grace that's used is shorter than the one given.
11. With no restart in it, a run that's twice as long takes about twice the time, at any loss. The owner
    accepts the one exception that README.md names.

## Other rules
These are the ones that neither SPEC.md nor README.md gives.

### Nodes
- Heartbeats go out every 20 ms, and 70 ms of silence counts as missing them.
- A node with no leader stands for election after 150 ms (A) to 270 ms (E). A leader steps down once it
  has counted no majority for as long, and it goes on counting a follower through 70 ms of silence. So
  A steps down about 220 ms after it last heard from a majority: at 3.211s, after `3s isolate A`.
- Every leader starts in careful mode, and a new term makes every node that hears of it flush.
- A node holds a write from when its confirmation arrives until the leader finds that it's gone. So with
  `2004ms cut B C D E`, A acknowledges a write that by then only it has. A late confirmation may count
  again, for up to 70 ms. The owner has accepted this.
- A node that's recovering doesn't count as healthy, and answers nobody's questions.
- A leader that has been replaced can still have a majority, until the timeline says that it stepped
  down.

### Warnings
- A warned node in fast mode starts to flush in that millisecond, or in the one after a flush that's
  under way has finished. It does so even if the warning has been called off by then. Outside fast
  mode, a warning costs no flush.
- A warned node still votes, leads and confirms. A warning doesn't end recovery, and outlasts it.
- A leader hears of a warning with the next reply to a heartbeat, and can miss one that's over before
  then.
- A leader is careful while it or any other node is warned, as far as it has heard. Its 500 ms start
  when it finds the last warning over, or has heard nothing from that node for over 70 ms.
- A warned node that has no leader, and gets a heartbeat from an earlier term, tells everyone of its own
  term at once. So that leader steps down.

### The simulator
- A node does nothing else while it flushes, and a power cut in that time loses the flush. Writes that
  arrive meanwhile share the next one. Saving a term, a vote or the mark counts as a flush.
- A message takes 1 to 3 ms.
- The client always finds the newest leader, and never retries.
- A step of a plan happens at the next whole millisecond. Within a millisecond, graces end and batteries
  run out first, in the order of their cuts. Then come the plan's steps, the client's write, and what the
  nodes do. So an acknowledgment ends the wait of a write that was sent in the same millisecond.
- The millisecond at which a plan ends isn't part of the run. But `end` is a step too, so a grace or a
  battery that runs out just then is shown, and a later one isn't.

### Plans and options
- Cutting a node that's off, or restoring one that's on and not warned, does nothing. Nor does warning
  one that's off or already warned.
- An `isolate` replaces the last, and `isolate all` leaves the network whole.
- Cutting a fitted node that's already warned starts its battery, and isn't a second warning. Nor is
  the end of its grace.
- `--grace 0ms` needs `--battery` too.
- `--fitted` takes names as a plan does, but between commas. So a name may be repeated, and `all` has
  to stand alone, in lower case.

### The report
- In the timeline, nodes that make the same change within 30 ms of the first share a line, if no other
  change comes between them. It gives the times of the first and the last. Cuts, restores, warnings and
  splits also have to be in the same millisecond. So `3s cut all` with `--battery 25ms --fitted B,D`
  prints five lines at 3.000s.
- Each column of the chart shows one instant, so it can miss what's shorter than a sixtieth of the run.
- If always flushing acknowledges more writes, only a matching share of its flushes counts toward
  "flushes saved", so that being stopped saves nothing.
- Mode changes are counted for each node. A power cut isn't one.
- If a plan ends partway through a millisecond, the total of unavailable time is rounded down.
- "Stays stopped" means that no leader emerged when the simulator went on past the end of the plan for
  5 s, with all power back, all warnings called off and a perfect network. Lost writes are counted
  after that, and those warnings aren't counted as called off.
