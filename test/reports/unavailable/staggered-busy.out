   0.188s  A . . . .  elected leader
   0.710s  A B C D E  fast mode (the last at 0.723s)
   2.050s  A . . . .  power cut in fast mode
   2.122s  . B C D E  flushed, careful mode (the last at 2.124s)
   2.150s  . B . . .  power cut
   2.250s  . . C . .  power cut
   2.350s  . . . D .  power cut
   2.450s  . . . . E  power cut
   2.700s  A . . . .  power on, can't vote until recovered
   2.700s  . B C D E  power on, nothing forgotten
   2.886s  A . . . .  recovered
   3.064s  A . . . .  elected leader
   3.588s  A B C D E  fast mode (the last at 3.601s)

   0s                                                        5s  flushes
A |#########----------------       ???########-----------------|      59
B |#########----------------#      ###########-----------------|      58
C |#########----------------##     ###########-----------------|      58
D |#########----------------###    ###########-----------------|      58
E |#########----------------####   ###########-----------------|      58
  |!!                       !!!!!!!!!!!!                       |
   - fast   # careful   ? recovering   (blank) off   ! unavailable

Writes         189 of 250 acknowledged
               138 from memory, 51 from cards
Mean wait      11.6 ms (always flushing: 31.0 ms)
Flushes        291 (always flushing, for as many writes: 970)
Flushes saved  679 (70%)
Mode changes   10 to fast and 4 to careful, over all nodes
Unavailable    1.202s in all (always flushing: 1.025s)
               0.000s to 0.188s (188 ms)
               2.050s to 3.064s (1014 ms)
At the end     A fast, B fast, C fast, D fast, E fast

No acknowledged write was lost.
