   0.188s  A . . . .  elected leader
   0.712s  A B C D E  fast mode (the last at 0.724s)
   2.100s  A B C . .  power cut in fast mode
   2.100s  . . . D E  power warning
   2.110s  . . . D E  flushed, careful mode
   2.111s  . . . D E  power cut
   3.000s  . . . D E  power on, nothing forgotten

   0s                                                      3.1s  flushes
A |##############---------------------------                   |       3
B |##############---------------------------                   |       3
C |##############---------------------------                   |       3
D |##############---------------------------                 ##|       4
E |##############---------------------------                 ##|       4
  |!!!!                                     !!!!!!!!!!!!!!!!!!!|
   - fast   # careful   ? recovering   (blank) off   ! unavailable

Writes         2 of 4 acknowledged
               2 from memory, 0 from cards
Mean wait      4.5 ms (always flushing: 24.0 ms)
Flushes        17 (always flushing, for as many writes: 20)
Flushes saved  3 (15%)
Mode changes   5 to fast and 2 to careful, over all nodes
Warnings       2 given, 0 called off, 0 too late
Unavailable    1.188s in all (always flushing: 1.188s)
               0.000s to 0.188s (188 ms)
               2.100s to the end
At the end     A off, B off, C off, D careful, E careful

No acknowledged write was lost.
