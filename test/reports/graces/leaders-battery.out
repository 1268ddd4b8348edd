   0.188s  A . . . .  elected leader
   0.710s  A B C D E  fast mode (the last at 0.723s)
   5.000s  . B C D E  power cut in fast mode
   5.025s  A . . . .  power warning
   5.035s  A . . . .  flushed, careful mode
   5.050s  A . . . .  power cut
   7.000s  A . . . .  power on, nothing forgotten
   7.000s  . B C D E  power on, can't vote until recovered
   7.022s  . B C D E  recovered (the last at 7.025s)
   7.189s  A . . . .  elected leader
   7.710s  A B C D E  fast mode (the last at 7.723s)

   0s                                                       12s  flushes
A |####---------------------          ####---------------------|      57
B |####---------------------          ####---------------------|      58
C |####---------------------          ####---------------------|      58
D |####---------------------          ####---------------------|      58
E |####---------------------          ####---------------------|      58
  |!                        !!!!!!!!!!!                        |
   - fast   # careful   ? recovering   (blank) off   ! unavailable

Writes         480 of 600 acknowledged
               428 from memory, 52 from cards
Mean wait      7.2 ms (always flushing: 31.0 ms)
Flushes        289 (always flushing, for as many writes: 2414)
Flushes saved  2125 (88%)
Mode changes   10 to fast and 1 to careful, over all nodes
Grace          shortened from 1.000s to 0.025s, to leave time to flush
Warnings       1 given, 0 called off, 0 too late
Unavailable    2.377s in all (always flushing: 2.373s)
               0.000s to 0.188s (188 ms)
               5.000s to 7.189s (2189 ms)
At the end     A fast, B fast, C fast, D fast, E fast

No acknowledged write was lost.
