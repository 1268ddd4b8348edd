   0.188s  A . . . .  elected leader
   0.712s  A B C D E  fast mode (the last at 0.724s)
   2.100s  A B C D E  power warning
   2.110s  A B C D E  power cut in fast mode

   0s                                                        3s  flushes
A |##############----------------------------                  |       3
B |##############----------------------------                  |       3
C |##############----------------------------                  |       3
D |##############----------------------------                  |       3
E |##############----------------------------                  |       3
  |!!!!                                      !!!!!!!!!!!!!!!!!!|
   - fast   # careful   ? recovering   (blank) off   ! unavailable

Writes         2 of 3 acknowledged
               2 from memory, 0 from cards
Mean wait      4.5 ms (always flushing: 24.0 ms)
Flushes        15 (always flushing, for as many writes: 20)
Flushes saved  5 (25%)
Mode changes   5 to fast and 0 to careful, over all nodes
Warnings       5 given, 0 called off, 5 too late
Unavailable    1.078s in all (always flushing: 1.078s)
               0.000s to 0.188s (188 ms)
               2.110s to the end
At the end     A off, B off, C off, D off, E off

The cluster stays stopped, because acknowledged writes may be gone.
In fact no copy is left of 2 writes.
