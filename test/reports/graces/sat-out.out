   0.188s  A . . . .  elected leader
   0.710s  A B C D E  fast mode (the last at 0.723s)

   0s                                                       73s  flushes
A |#-----------------------------------------------------------|      28
B |#-----------------------------------------------------------|      28
C |#-----------------------------------------------------------|      28
D |#-----------------------------------------------------------|      28
E |#-----------------------------------------------------------|      28
  |                                                            |
   - fast   # careful   ? recovering   (blank) off   ! unavailable

Writes         3640 of 3650 acknowledged
               3614 from memory, 26 from cards
Mean wait      4.5 ms (always flushing: 31.0 ms)
Flushes        140 (always flushing, for as many writes: 18206)
Flushes saved  18066 (99%)
Mode changes   5 to fast and 0 to careful, over all nodes
Unavailable    0.188s in all (always flushing: 0.188s)
               0.000s to 0.188s (188 ms)
At the end     A fast, B fast, C fast, D fast, E fast

No acknowledged write was lost.
