   0.188s  A . . . .  elected leader
   0.712s  A B C D E  fast mode (the last at 0.724s)
   2.100s  A . . . .  power cut in fast mode
   2.164s  . B C D E  flushed, careful mode (the last at 2.166s)
   2.301s  . B . . .  elected leader
   2.825s  . B C D E  fast mode (the last at 2.837s)

   0s                                                        5s  flushes
A |#########----------------                                   |       3
B |#########-----------------########--------------------------|       7
C |#########-----------------########--------------------------|       7
D |#########-----------------########--------------------------|       7
E |#########-----------------########--------------------------|       7
  |!!                       !!!                                |
   - fast   # careful   ? recovering   (blank) off   ! unavailable

Writes         4 of 5 acknowledged
               4 from memory, 0 from cards
Mean wait      4.8 ms (always flushing: 23.8 ms)
Flushes        31 (always flushing, for as many writes: 36)
Flushes saved  5 (13%)
Mode changes   9 to fast and 4 to careful, over all nodes
Unavailable    0.389s in all (always flushing: 0.404s)
               0.000s to 0.188s (188 ms)
               2.100s to 2.301s (201 ms)
At the end     A off, B fast, C fast, D fast, E fast

No acknowledged write was lost.
