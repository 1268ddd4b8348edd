   0.188s  A . . . .  elected leader
   0.710s  A B C D E  fast mode (the last at 0.722s)
   1.000s  A B . . .  cut off from the others
   1.063s  A B C D E  flushed, careful mode (the last at 1.077s)
   1.211s  A . . . .  stepped down
   1.233s  . . C . .  elected leader
   2.000s  . B . . .  reconnected
   2.000s  A . . . .  cut off from the others
   2.550s  . B C D E  fast mode (the last at 2.562s)
   3.000s  A . . . .  reconnected
   3.013s  A . . . .  fast mode

   0s                                                        5s  flushes
A |#########----#######################------------------------|      12
B |#########----##################-----------------------------|      19
C |#########----##################-----------------------------|      25
D |#########----##################-----------------------------|      25
E |#########----##################-----------------------------|      25
  |!!          !!!                                             |
   - fast   # careful   ? recovering   (blank) off   ! unavailable

Writes         45 of 50 acknowledged
               26 from memory, 19 from cards
Mean wait      12.6 ms (always flushing: 23.7 ms)
Flushes        106 (always flushing, for as many writes: 225)
Flushes saved  119 (52%)
Mode changes   10 to fast and 5 to careful, over all nodes
Unavailable    0.421s in all (always flushing: 0.419s)
               0.000s to 0.188s (188 ms)
               1.000s to 1.233s (233 ms)
At the end     A fast, B fast, C fast, D fast, E fast

No acknowledged write was lost.
