   0.188s  A . . . .  elected leader
   0.712s  A B C D E  fast mode (the last at 0.724s)
   2.100s  A B C D E  power cut in fast mode
   2.750s  A B C D E  power on, can't vote until recovered

   0s                                                        5s  flushes
A |#########----------------        ???????????????????????????|       5
B |#########----------------        ???????????????????????????|       5
C |#########----------------        ???????????????????????????|       5
D |#########----------------        ???????????????????????????|       5
E |#########----------------        ???????????????????????????|       5
  |!!                       !!!!!!!!!!!!!!!!!!!!!!!!!!!!!!!!!!!|
   - fast   # careful   ? recovering   (blank) off   ! unavailable

Writes         2 of 5 acknowledged
               2 from memory, 0 from cards
Mean wait      4.5 ms (always flushing: 23.8 ms)
Flushes        25 (always flushing, for as many writes: 20)
Flushes saved  none: it took 5 more
Mode changes   5 to fast and 0 to careful, over all nodes
Unavailable    3.088s in all (always flushing: 1.024s)
               0.000s to 0.188s (188 ms)
               2.100s to the end
At the end     A recovering, B recovering, C recovering, D recovering, E recovering

The cluster stays stopped, because acknowledged writes may be gone.
In fact no copy is left of 2 writes.
