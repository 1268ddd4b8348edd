   0.188s  A . . . .  elected leader
   0.712s  A B C D E  fast mode (the last at 0.724s)
   2.100s  A B C D .  power cut in fast mode
   2.100s  . . . . E  power warning
   2.110s  . . . . E  flushed, careful mode
   2.125s  . . . . E  power cut

   0s                                                        3s  flushes
A |##############----------------------------                  |       3
B |##############----------------------------                  |       3
C |##############----------------------------                  |       3
D |##############----------------------------                  |       3
E |##############----------------------------                  |       4
  |!!!!                                      !!!!!!!!!!!!!!!!!!|
   - fast   # careful   ? recovering   (blank) off   ! unavailable

Writes         2 of 3 acknowledged
               2 from memory, 0 from cards
Mean wait      4.5 ms (always flushing: 24.0 ms)
Flushes        16 (always flushing, for as many writes: 20)
Flushes saved  4 (20%)
Mode changes   5 to fast and 1 to careful, over all nodes
Warnings       1 given, 0 called off, 0 too late
Unavailable    1.088s in all (always flushing: 1.088s)
               0.000s to 0.188s (188 ms)
               2.100s to the end
At the end     A off, B off, C off, D off, E off

The cluster stays stopped, because acknowledged writes may be gone.
In fact a copy of each is left, but the nodes can't know that.
