   0.188s  A . . . .  elected leader
   0.710s  A B C D E  fast mode (the last at 0.723s)
   1.000s  . . . . E  power cut in fast mode
   1.065s  A B C D .  flushed, careful mode (the last at 1.078s)
   1.200s  . . C . .  power warning
   3.000s  . . C . .  power cut
   4.000s  . . C . .  power on, nothing forgotten
   4.000s  . . . . E  power on, can't vote until recovered
   4.024s  . . . . E  recovered
   4.530s  A B C D E  fast mode (the last at 4.543s)

   0s                                                      5.9s  flushes
A |#######----###################################--------------|     203
B |#######----###################################--------------|     203
C |#######----####################          #####--------------|     152
D |#######----###################################--------------|     203
E |#######---                               #####--------------|      56
  |!!                                                          |
   - fast   # careful   ? recovering   (blank) off   ! unavailable

Writes         285 of 295 acknowledged
               85 from memory, 200 from cards
Mean wait      23.0 ms (always flushing: 31.0 ms)
Flushes        817 (always flushing, for as many writes: 1229)
Flushes saved  412 (33%)
Mode changes   10 to fast and 4 to careful, over all nodes
Warnings       1 given, 0 called off, 0 too late
Unavailable    0.188s in all (always flushing: 0.188s)
               0.000s to 0.188s (188 ms)
At the end     A fast, B fast, C fast, D fast, E fast

No acknowledged write was lost.
