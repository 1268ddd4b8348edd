   0.188s  A . . . .  elected leader
   0.300s  . . C . .  power warning
   0.990s  A B C D E  power cut

   0s                                                        2s  flushes
A |##############################                              |       2
B |##############################                              |       2
C |##############################                              |       2
D |##############################                              |       2
E |##############################                              |       2
  |!!!!!!                        !!!!!!!!!!!!!!!!!!!!!!!!!!!!!!|
   - fast   # careful   ? recovering   (blank) off   ! unavailable

Writes         0 of 2 acknowledged
               0 from memory, 0 from cards
Mean wait      none (always flushing: none)
Flushes        10 (always flushing, for as many writes: 10)
Flushes saved  none
Mode changes   0 to fast and 0 to careful, over all nodes
Warnings       1 given, 0 called off, 0 too late
Unavailable    1.198s in all (always flushing: 1.198s)
               0.000s to 0.188s (188 ms)
               0.990s to the end
At the end     A off, B off, C off, D off, E off

No acknowledged write was lost.
