   0.188s  A . . . .  elected leader
   0.712s  A B C D E  fast mode (the last at 0.724s)
   2.100s  . . . D E  power cut in fast mode
   2.167s  A B C . .  flushed, careful mode (the last at 2.179s)
   3.300s  . . C . .  power cut
   3.320s  . . C . .  power on, nothing forgotten

   0s                                                        5s  flushes
A |#########-----------------##################################|       6
B |#########-----------------##################################|       6
C |#########-----------------##################################|       6
D |#########----------------                                   |       3
E |#########----------------                                   |       3
  |!!                                                          |
   - fast   # careful   ? recovering   (blank) off   ! unavailable

Writes         4 of 5 acknowledged
               2 from memory, 2 from cards
Mean wait      14.5 ms (always flushing: 24.5 ms)
Flushes        24 (always flushing, for as many writes: 26)
Flushes saved  2 (7%)
Mode changes   5 to fast and 3 to careful, over all nodes
Unavailable    0.208s in all (always flushing: 0.208s)
               0.000s to 0.188s (188 ms)
               3.300s to 3.320s (20 ms)
At the end     A careful, B careful, C careful, D off, E off

No acknowledged write was lost.
