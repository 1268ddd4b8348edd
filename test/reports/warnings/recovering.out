   0.188s  A . . . .  elected leader
   0.712s  A B C D E  fast mode (the last at 0.724s)
   2.100s  A B C D E  power cut in fast mode
   2.500s  A B C D E  power on, can't vote until recovered
   3.100s  A B C D E  power warning
   3.150s  . . . . E  warning over
   3.200s  A B C D E  power cut
   3.300s  A B C D E  power on, can't vote until recovered

   0s                                                      3.4s  flushes
A |#############------------------------       ????????????  ??|       6
B |#############------------------------       ????????????  ??|       6
C |#############------------------------       ????????????  ??|       6
D |#############------------------------       ????????????  ??|       6
E |#############------------------------       ????????????  ??|       6
  |!!!                                  !!!!!!!!!!!!!!!!!!!!!!!|
   - fast   # careful   ? recovering   (blank) off   ! unavailable

Writes         2 of 4 acknowledged
               2 from memory, 0 from cards
Mean wait      4.5 ms (always flushing: 23.7 ms)
Flushes        30 (always flushing, for as many writes: 23)
Flushes saved  none: it took 7 more
Mode changes   5 to fast and 0 to careful, over all nodes
Warnings       5 given, 1 called off, 0 too late
Unavailable    1.488s in all (always flushing: 0.974s)
               0.000s to 0.188s (188 ms)
               2.100s to the end
At the end     A recovering, B recovering, C recovering, D recovering, E recovering

The cluster stays stopped, because acknowledged writes may be gone.
In fact no copy is left of 2 writes.
