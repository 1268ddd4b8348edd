   0.188s  A . . . .  elected leader
   0.712s  A B C D E  fast mode (the last at 0.724s)
   2.100s  . . . D E  cut off from the others
   2.164s  A B C D E  flushed, careful mode (the last at 2.179s)
   2.600s  . . . D E  reconnected
   3.110s  A B C D E  fast mode (the last at 3.123s)
   4.100s  A B . . .  cut off from the others
   4.163s  A B C D E  flushed, careful mode (the last at 4.178s)
   4.305s  A . . . .  stepped down
   4.330s  . . C . .  elected leader
   4.800s  A B . . .  reconnected
   5.335s  A B C D E  fast mode (the last at 5.348s)

   0s                                                        7s  flushes
A |######-------------########---------##########--------------|      11
B |######-------------########---------##########--------------|      11
C |######-------------########---------##########--------------|      11
D |######-------------########---------##########--------------|      11
E |######-------------########---------##########--------------|      11
  |!!                                 !!                       |
   - fast   # careful   ? recovering   (blank) off   ! unavailable

Writes         6 of 7 acknowledged
               4 from memory, 2 from cards
Mean wait      11.0 ms (always flushing: 23.5 ms)
Flushes        55 (always flushing, for as many writes: 50)
Flushes saved  none: it took 5 more
Mode changes   15 to fast and 10 to careful, over all nodes
Unavailable    0.418s in all (always flushing: 0.417s)
               0.000s to 0.188s (188 ms)
               4.100s to 4.330s (230 ms)
At the end     A fast, B fast, C fast, D fast, E fast

No acknowledged write was lost.
