   0.188s  A . . . .  elected leader
   0.710s  A B C D E  fast mode (the last at 0.722s)
   4.203s  . . C . .  power cut in fast mode
   4.285s  A B . D E  flushed, careful mode (the last at 4.298s)
   4.746s  . . . D .  power cut
   4.785s  A B . . E  fast mode (the last at 4.797s)
   4.832s  A B . . E  flushed, careful mode (the last at 4.844s)
   5.089s  . B . . .  power cut
   5.311s  A . . . .  stepped down
   5.926s  . B . . .  power on, nothing forgotten
   5.926s  . . C . .  power on, can't vote until recovered
   5.926s  . . . D .  power on, nothing forgotten
   5.966s  A . . . .  elected leader
   5.970s  . . C . .  recovered
   6.490s  A B C D E  fast mode (the last at 6.503s)

   0s                                                       10s  flushes
A |####----------------------#############---------------------|     108
B |####----------------------#####     ###---------------------|      96
C |####---------------------           ###---------------------|      58
D |####----------------------##        ###---------------------|      80
E |####----------------------#############---------------------|     108
  |!                              !!!!!                        |
   - fast   # careful   ? recovering   (blank) off   ! unavailable

Writes         445 of 500 acknowledged
               353 from memory, 92 from cards
Mean wait      10.0 ms (always flushing: 31.0 ms)
Flushes        450 (always flushing, for as many writes: 2203)
Flushes saved  1753 (79%)
Mode changes   13 to fast and 7 to careful, over all nodes
Grace          shortened from 1.000s to 0.475s, to leave time to flush
Unavailable    1.116s in all (always flushing: 1.067s)
               0.000s to 0.188s (188 ms)
               4.800s to 4.851s (51 ms)
               5.089s to 5.966s (877 ms)
At the end     A fast, B fast, C fast, D fast, E fast

No acknowledged write was lost.
