   0.188s  A . . . .  elected leader
   0.710s  A B C D E  fast mode (the last at 0.723s)
   5.600s  A B C D E  power warning
   5.610s  A B C D E  flushed, careful mode
   6.000s  A B C D E  power cut
   7.000s  A B C D E  power on, nothing forgotten
   7.189s  A . . . .  elected leader
   7.710s  A B C D E  fast mode (the last at 7.723s)

   0s                                                       12s  flushes
A |####------------------------##     ####---------------------|      76
B |####------------------------##     ####---------------------|      76
C |####------------------------##     ####---------------------|      76
D |####------------------------##     ####---------------------|      76
E |####------------------------##     ####---------------------|      76
  |!                             !!!!!!                        |
   - fast   # careful   ? recovering   (blank) off   ! unavailable

Writes         529 of 600 acknowledged
               458 from memory, 71 from cards
Mean wait      7.9 ms (always flushing: 31.0 ms)
Flushes        380 (always flushing, for as many writes: 2662)
Flushes saved  2282 (85%)
Mode changes   10 to fast and 5 to careful, over all nodes
Warnings       5 given, 0 called off, 0 too late
Unavailable    1.377s in all (always flushing: 1.375s)
               0.000s to 0.188s (188 ms)
               6.000s to 7.189s (1189 ms)
At the end     A fast, B fast, C fast, D fast, E fast

No acknowledged write was lost.
