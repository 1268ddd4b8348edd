   0.188s  A . . . .  elected leader
   0.710s  A B C D E  fast mode (the last at 0.723s)
   1.500s  . . . . E  power warning
   1.510s  A . . . E  flushed, careful mode (the last at 1.534s)
   1.545s  . B C D .  flushed, careful mode (the last at 1.546s)
   2.000s  . . . . E  power cut
   2.000s  A B . D .  power warning

   0s                                                      2.4s  flushes
A |##################--------------------######################|      72
B |##################---------------------#####################|      71
C |##################---------------------#####################|      71
D |##################---------------------#####################|      71
E |##################--------------------############          |      53
  |!!!!!                                                       |
   - fast   # careful   ? recovering   (blank) off   ! unavailable

Writes         109 of 120 acknowledged
               40 from memory, 69 from cards
Mean wait      21.2 ms (always flushing: 31.0 ms)
Flushes        338 (always flushing, for as many writes: 536)
Flushes saved  198 (36%)
Mode changes   5 to fast and 5 to careful, over all nodes
Warnings       4 given, 0 called off, 0 too late
Unavailable    0.188s in all (always flushing: 0.188s)
               0.000s to 0.188s (188 ms)
At the end     A careful, B careful, C careful, D careful, E off

No acknowledged write was lost.
