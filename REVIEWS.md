# Reviews

## 2027-01-09, at 3885191: no bug found

**What I tried,** all on the built program:
- About 260,000 random plans of cuts, warnings, restores and splits, with gaps near the timeouts, at 1 to
  1,000 writes a second and up to 70% loss. None exited with 1 or panicked. A script of my own checked
  their output for these, each on the plans that it applies to:
  - Cuts 100 ms apart lose nothing, and nor does any plan with two batteries of 25 ms, with any grace.
  - Two nodes that have forgotten nothing are enough to resume, and three that can talk elect a leader.
  - Everyone is careful 100 ms after a warning, or after the end of a split that hid it.
  - A grace moves no power cut, a cut that's sat out changes no byte of the output, and nor does `0ms`.
  - Every millisecond without a leader's majority is unavailable, and the periods add up to the total.
- The 23 given cases and README.md's samples, which all match.
- Odd plans and options: empty, of no length, with parts of a millisecond, a byte order mark, CR LF, tabs,
  a huge time, repeated names, a folder, closed input and output, and the program's own output as a plan.
- Long runs. 20 minutes at `--rate 1000` with up to 85% loss, a plan of 400,000 steps and an hour's storm
  each took under 3 s. A 24h battery and grace, run for 25 hours at `--rate 1`, took 49 s.

**For the owner to decide.** README.md or NOTES.md names each of these gaps, so none is a bug.
1. **A grace can lose writes that the same batteries would have saved,** if there's only one or they last
   under 25 ms. `demo blackout --battery 24ms` loses nothing. With `--grace 1s` it loses 216 writes and
   stays stopped, and with no warning given, nothing in the report points to the grace.
   `--battery 50ms --fitted A` goes from none to 214 in the same way. Should such a grace be shortened
   too, or refused?
2. **A grace can be shortened without a word.** With `--battery 1m --grace 1m`, the plan `10s cut all`,
   `69990ms restore all` is over within the grace, yet warns all five and takes 285 flushes, not 140. This
   is the open question in NOTES.md. Should the report say when it happens?
3. **One UPS protects nothing while the node with its cable is away.** `4s cut C`, `5s warn C`,
   `5100ms cut all` loses 27 writes and stays stopped, and with `4s isolate C` it loses 26. The other four
   have gone back to fast mode by then. Is that acceptable for a setup that README.md offers?

I also saw the losses that the owner has already settled, as NOTES.md gives them: `1h cut all` loses
179,964 writes, and `2s cut E`, `3s cut A B C` stops the cluster for good.

## 2027-01-09, at 387fbb8: one bug, of speed

**Bug: a long run on a lossy network takes minutes where seconds would do.**
- **Input:** `echo '4h end' | flushsim run - --rate 1000 --loss 50`. Nothing is cut or restarted.
- **Right answer:** the report in about half a minute. With no loss, the same plan takes 26 s and
  acknowledges more writes. README.md warns only that storms are slow, because of their restarts, and that
  warning is all that the owner has settled.
- **What it did:** it took 370 s, printing nothing until the end. Twice the length takes about four times
  as long: 24 s for 1h, and 102 s for 2h. At the default rate, `--loss 60` takes 39 s for 6h, 186 s for
  12h and **15 minutes for 24h,** against 43 s with no loss. Eight hours at 40% loss or less took about
  20 s, so it takes a very bad network. Up to three runs were timed at once, on four cores.

**What else I tried,** on the built program and where the last review didn't look. I saw no wrong answer.
- 60,000 random plans, with a script that replays each timeline. The chart's strips, the counts of mode
  changes and warnings, and "At the end" all agree with it, and the writes and flushes add up.
  - Batteries and graces print the same as a plan with their warnings and cuts written out.
  - A cluster stops for good only if a leader was cut in fast mode, and four nodes have yet to recover.
  - With no loss, it settles after the last step, in the right mode, even if a split or a warning remains.
- 15,000 plans of cuts at least 100 ms apart, among splits, warnings and restores, at up to 40% loss, and
  10,000 of README.md's UPS plan at up to 20% loss. None lost a write or stopped for good.
- 2,000 storms. None broke a rule, and none with two batteries or `--at-once` under 4 stopped for good.
- A node that's away for an hour at `--rate 1000`, and a cluster that's split, warned or stopped for long.
- `0s warn all`, which matches always flushing. Extreme seeds, mistyped steps, a plan from a named pipe or
  through a link, and output to a full disk.

**Three sentences are inexact,** though the program does what an owner would want. The given cases require
the first two behaviors.
- NOTES.md says that the same change within 30 ms shares a line. It does only if no other change comes
  between, so `3s cut all` with `--battery 25ms --fitted B,D` prints five lines at 3.000s.
- NOTES.md says that a leader with no majority steps down after its election timeout, 150 ms for A. The
  70 ms of silence come first, so after `3s isolate A` it steps down at 3.211s.
- README.md says that everyone has flushed within 120 ms of losing a node, unless messages are lost. Losing
  the leader meanwhile delays it too: after `3s cut E`, `3050ms cut A`, the last flush is at 3.124s.

The last review's three gaps are still for the owner to decide.
