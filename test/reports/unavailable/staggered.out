   0.188s  A . . . .  elected leader
   0.712s  A B C D E  fast mode (the last at 0.724s)
   2.050s  A . . . .  power cut in fast mode
   2.124s  . B C D E  flushed, careful mode (the last at 2.126s)
   2.150s  . B . . .  power cut
   2.250s  . . C . .  power cut
   2.350s  . . . D .  power cut
   2.450s  . . . . E  power cut
   2.700s  A . . . .  power on, can't vote until recovered
   2.700s  . B C D E  power on, nothing forgotten
   2.884s  A . . . .  recovered
   3.061s  A . . . .  elected leader
   3.585s  A B C D E  fast mode (the last at 3.597s)

   0s                                                        5s  flushes
A |#########----------------       ???########-----------------|       9
B |#########-----------------      ###########-----------------|       8
C |#########----------------##     ###########-----------------|       8
D |#########-----------------##    ###########-----------------|       8
E |#########----------------####   ###########-----------------|       8
  |!!                       !!!!!!!!!!!!                       |
   - fast   # careful   ? recovering   (blank) off   ! unavailable

Writes         3 of 5 acknowledged
               3 from memory, 0 from cards
Mean wait      4.7 ms (always flushing: 23.5 ms)
Flushes        41 (always flushing, for as many writes: 30)
Flushes saved  none: it took 11 more
Mode changes   10 to fast and 4 to careful, over all nodes
Unavailable    1.199s in all (always flushing: 1.023s)
               0.000s to 0.188s (188 ms)
               2.050s to 3.061s (1011 ms)
At the end     A fast, B fast, C fast, D fast, E fast

No acknowledged write was lost.
