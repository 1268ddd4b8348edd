# Reviews

## 2027-01-09, at 3885191: no bug found

**What I tried,** all on the built program:
- About 260,000 random plans of cuts, warnings, restores and splits, with gaps near the timeouts, at 1 to
  1,000 writes a second and up to 70% loss. None exited with 1 or panicked. A script of my own checked
  their output for these, each on the plans that it applies to:
  - Cuts 100 ms apart lose nothing, and nor does any plan with two batteries of 25 ms, with any grace.
  - Two nodes that have forgotten nothing are enough to resume, and three that can talk elect a leader.
  - Everyone is careful 100 ms after a warning, or after the end of a split that hid it.
  - A grace moves no power cut, a cut that's sat out changes no byte of the output, and nor does `0ms`.
  - Every millisecond without a leader's majority is unavailable, and the periods add up to the total.
- The 23 given cases and README.md's samples, which all match.
- Odd plans and options: empty, of no length, with parts of a millisecond, a byte order mark, CR LF, tabs,
  a huge time, repeated names, a folder, closed input and output, and the program's own output as a plan.
- Long runs. 20 minutes at `--rate 1000` with up to 85% loss, a plan of 400,000 steps and an hour's storm
  each took under 3 s. A 24h battery and grace, run for 25 hours at `--rate 1`, took 49 s.

**For the owner to decide.** README.md or NOTES.md names each of these gaps, so none is a bug.
1. **A grace can lose writes that the same batteries would have saved,** if there's only one or they last
   under 25 ms. `demo blackout --battery 24ms` loses nothing. With `--grace 1s` it loses 216 writes and
   stays stopped, and with no warning given, nothing in the report points to the grace.
   `--battery 50ms --fitted A` goes from none to 214 in the same way. Should such a grace be shortened
   too, or refused?
2. **A grace can be shortened without a word.** With `--battery 1m --grace 1m`, the plan `10s cut all`,
   `69990ms restore all` is over within the grace, yet warns all five and takes 285 flushes, not 140. This
   is the open question in NOTES.md. Should the report say when it happens?
3. **One UPS protects nothing while the node with its cable is away.** `4s cut C`, `5s warn C`,
   `5100ms cut all` loses 27 writes and stays stopped, and with `4s isolate C` it loses 26. The other four
   have gone back to fast mode by then. Is that acceptable for a setup that README.md offers?

I also saw the losses that the owner has already settled, as NOTES.md gives them: `1h cut all` loses
179,964 writes, and `2s cut E`, `3s cut A B C` stops the cluster for good.
