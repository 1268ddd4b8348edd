   0.188s  A . . . .  elected leader
   0.712s  A B C D E  fast mode (the last at 0.724s)
   1.100s  . . . D E  power cut in fast mode
   1.167s  A B C . .  flushed, careful mode (the last at 1.179s)
   2.990s  . . C . .  power cut
   3.070s  . . C . .  power on, nothing forgotten

   0s                                                        5s  flushes
A |#########-----##############################################|       7
B |#########-----##############################################|       7
C |#########-----###################### #######################|       7
D |#########----                                               |       3
E |#########----                                               |       3
  |!!                                  !                       |
   - fast   # careful   ? recovering   (blank) off   ! unavailable

Writes         4 of 5 acknowledged
               1 from memory, 3 from cards
Mean wait      36.8 ms (always flushing: 43.5 ms)
Flushes        27 (always flushing, for as many writes: 24)
Flushes saved  none: it took 3 more
Mode changes   5 to fast and 3 to careful, over all nodes
Unavailable    0.293s in all (always flushing: 0.297s)
               0.000s to 0.188s (188 ms)
               2.990s to 3.095s (105 ms)
At the end     A careful, B careful, C careful, D off, E off

No acknowledged write was lost.
