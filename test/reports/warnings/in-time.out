   0.188s  A . . . .  elected leader
   0.712s  A B C D E  fast mode (the last at 0.724s)
   2.100s  A B C D E  power warning
   2.110s  A B C D E  flushed, careful mode
   2.125s  A B C D E  power cut
   3.000s  A B C D E  power on, nothing forgotten

   0s                                                      3.1s  flushes
A |##############---------------------------                 ##|       4
B |##############---------------------------                 ##|       4
C |##############---------------------------                 ##|       4
D |##############---------------------------                 ##|       4
E |##############---------------------------                 ##|       4
  |!!!!                                     !!!!!!!!!!!!!!!!!!!|
   - fast   # careful   ? recovering   (blank) off   ! unavailable

Writes         2 of 4 acknowledged
               2 from memory, 0 from cards
Mean wait      4.5 ms (always flushing: 24.0 ms)
Flushes        20 (always flushing, for as many writes: 20)
Flushes saved  none
Mode changes   5 to fast and 5 to careful, over all nodes
Warnings       5 given, 0 called off, 0 too late
Unavailable    1.163s in all (always flushing: 1.163s)
               0.000s to 0.188s (188 ms)
               2.125s to the end
At the end     A careful, B careful, C careful, D careful, E careful

No acknowledged write was lost.
