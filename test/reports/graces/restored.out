   0.188s  A . . . .  elected leader
   0.710s  A B C D E  fast mode (the last at 0.723s)
   2.000s  . . . . E  power warning
   2.000s  . . . . E  warning over
   2.010s  . . . . E  flushed, careful mode
   2.021s  . . . . E  fast mode
   4.000s  . . . D .  power warning
   4.010s  A . . D .  flushed, careful mode (the last at 4.033s)
   4.044s  . B C . E  flushed, careful mode (the last at 4.046s)
   4.500s  . . . D .  warning over
   5.021s  A B C D E  fast mode (the last at 5.034s)

   0s                                                        6s  flushes
A |#######---------------------------------##########----------|      79
B |#######---------------------------------##########----------|      79
C |#######---------------------------------##########----------|      79
D |#######---------------------------------##########----------|      81
E |#######---------------------------------##########----------|      81
  |!!                                                          |
   - fast   # careful   ? recovering   (blank) off   ! unavailable

Writes         290 of 300 acknowledged
               213 from memory, 77 from cards
Mean wait      11.4 ms (always flushing: 31.0 ms)
Flushes        399 (always flushing, for as many writes: 1456)
Flushes saved  1057 (72%)
Mode changes   11 to fast and 6 to careful, over all nodes
Warnings       2 given, 2 called off, 0 too late
Unavailable    0.188s in all (always flushing: 0.188s)
               0.000s to 0.188s (188 ms)
At the end     A fast, B fast, C fast, D fast, E fast

No acknowledged write was lost.
