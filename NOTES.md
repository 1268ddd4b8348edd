# Notes

## Open questions about the spec
- **Must rule 18 cover a node that's let back again and again, but never for long enough to catch up?**
  It doesn't today. If E is isolated and gets 20 ms of `reconnect` each second, it asks for all that it
  lacks each time, and the leader copies that into a message which never arrives. At `--rate 1000`, an
  hour of that takes 17 s and two take 68 s. With 30 ms it catches up, and the run is quick. Sending the
  log in pieces would change what runs print, which the owner has ruled out. Sharing it between
  messages would mean a new kind of log throughout the nodes' rules and their proofs.

## Rules that must always hold
1. A write is acknowledged from memory only when more than a bare majority holds it: four of five.
   Any other acknowledged write is on at least three cards.
2. A node that crashed in fast mode doesn't vote until it has recovered.
3. The cluster never carries on without a write that it acknowledged. If one may be gone, it stays
   stopped.
4. Nodes never disagree about what has been committed.
5. Missed heartbeats make everyone flush, so power cuts that come one at a time, 100 ms or more
   apart, lose nothing.
6. When the power and the network are back, and two nodes have forgotten nothing, writes resume.
7. Every moment at which no leader has a majority is reported as unavailable, at any rate of writing.
8. No other moment is, unless a write is in a wait of over 50 ms. The periods are in order, never
   touch, and add up to the total.
9. Measuring disturbs nothing: not the timeline, the writes, the flushes or the verdict.
10. A node that has been warned for 25 ms isn't in fast mode. So with batteries of 25ms or more on any
    two nodes, no plan loses an acknowledged write or stops the cluster for good, at any loss and with
    any grace.
11. If no message is lost, then once a warned node that isn't recovering has been able to reach the
    leader for 100 ms, every node that the leader could reach throughout is out of fast mode, and stays
    out while that lasts. One that a split hid for part of that time gets 140 ms.
12. No warning, however short or late, lets a node vote before it has recovered, or the cluster carry
    on without an acknowledged write.
13. A node loses power at the same moment with a grace as without one.
14. A cut that's over before its node is warned costs no flush and no write.
15. A run with a grace of 0ms prints exactly what it does with no grace: a cut warns at once.
16. A fitted node whose battery runs out has been warned for at least 25 ms, or since its cut if the
    battery is shorter.
17. The report has a "Grace" row exactly when the grace is shorter than the one given.
18. With no restart in it, a run that's twice as long takes about twice the time, at any loss. The open
    question has the one known exception.

## Rules that the owner has settled
- Four of five is enough for fast mode. Losing any member makes everyone flush, and the cluster returns
  to fast mode once four or five have been steady for 500 ms. So `2s cut E` and then `3s cut A B C`
  stops it for good.
- A node holds a write from when its confirmation arrives until the leader finds that it's gone. So with
  `2004ms cut B C D E`, A acknowledges a write that by then only it has. A late confirmation may count
  again, for up to 70 ms.
- Fast mode doesn't flush on a timer by default, and there's no option for it. So a blackout with no
  warning loses all that was written since the last trouble, however long ago that was.
- One battery, or ones of under 25 ms, needn't save every write.
- One UPS protects nothing while the node with its cable is off or cut off. README.md's warning is enough.
- A cluster that has stopped for good gets no override.
- A flush is all or nothing, and cards aren't damaged.
- Storms of a day or more aren't wanted. README.md's warning of how long they take is enough.

## Other rules
- There are always five nodes.
- Heartbeats go out every 20 ms, and 70 ms of silence counts as missing them.
- A node with no leader stands for election after 150 ms (A) to 270 ms (E). A leader steps down once it
  has counted no majority for as long, and it goes on counting a follower through 70 ms of silence. So
  A steps down about 220 ms after it last heard from a majority: at 3.211s, after `3s isolate A`.
- Every leader starts in careful mode, and a new term makes every node that hears of it flush.
- A node that's recovering doesn't count as healthy, and answers nobody's questions.
- A flush takes 10 ms, during which the node does nothing else. A power cut in that time loses it.
  Writes that arrive meanwhile share the next one. Saving a term, a vote or the mark counts as a flush.
- A message takes 1 to 3 ms. A step of a plan happens at the next whole millisecond.
- The client writes 1 to 1,000 times a second, always finds the leader, and never retries.
- A leader that has been replaced can still have a majority, until the timeline says that it stepped
  down. Writes go to the newest leader.
- Within a millisecond, the plan's steps come first, then the client's write, and then what the nodes
  do. So an acknowledgment ends the wait of a write that was sent in the same millisecond.
- The millisecond at which a plan ends isn't part of the run. If it ends partway through one, the total
  of unavailable time is rounded down.
- Each column of the chart shows one instant, so it can miss what's shorter than a sixtieth of the run.
- If always flushing acknowledges more writes, only a matching share of its flushes counts toward
  "flushes saved", so that being stopped saves nothing.
- In the timeline, nodes that make the same change within 30 ms of the first share a line, if no other
  change comes between them. It gives the times of the first and the last. Cuts, restores, warnings and
  splits also have to be in the same millisecond. So `3s cut all` with `--battery 25ms --fitted B,D`
  prints five lines at 3.000s.
- Mode changes are counted for each node. A power cut isn't one.
- "Stays stopped" means that no leader emerged when the simulator went on past the end of the plan for
  5 s, with all power back, all warnings called off and a perfect network. Lost writes are counted
  after that, and those warnings aren't counted as called off.
- Cutting a node that's off, or restoring one that's on and not warned, does nothing. Nor does warning
  one that's off or already warned. An `isolate` replaces the last, and `isolate all` leaves the
  network whole.
- A warned node in fast mode starts to flush in that millisecond, or in the one after a flush that's
  under way has finished. It does so even if the warning has been called off by then. Outside fast
  mode, a warning costs no flush.
- A warned node stays careful whatever mode its leader sends, and still votes, leads and confirms. A
  warning doesn't end recovery, and outlasts it.
- Every message says whether its sender is warned. So a leader hears of a warning with the next reply
  to a heartbeat, and can miss one that's over before then.
- A leader is careful while it or any other node is warned, as far as it has heard. Its 500 ms start
  when it finds the last warning over, or has heard nothing from that node for over 70 ms.
- A warned node that has no leader, and gets a heartbeat from an earlier term, tells everyone of its own
  term at once. So that leader steps down.
- Graces end and batteries run out ahead of that millisecond's steps, in the order of their cuts. `end`
  is a step too, so one that's due just as the plan ends is shown. A later one isn't.
- Cutting a fitted node that's already warned starts its battery, and isn't a second warning. Nor is
  the end of its grace.
- `--grace 0ms` needs `--battery` too.
- `--fitted` takes names as a plan does, but between commas. So a name may be repeated, and `all` has
  to stand alone, in lower case.
