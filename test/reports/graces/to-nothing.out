   0.188s  A . . . .  elected leader
   0.710s  A B C D E  fast mode (the last at 0.723s)
   2.000s  A B C D E  power warning
   2.010s  A B C D E  power cut in fast mode

   0s                                                        3s  flushes
A |##############--------------------------                    |      28
B |##############--------------------------                    |      28
C |##############--------------------------                    |      28
D |##############--------------------------                    |      28
E |##############--------------------------                    |      28
  |!!!!                                    !!!!!!!!!!!!!!!!!!!!|
   - fast   # careful   ? recovering   (blank) off   ! unavailable

Writes         90 of 150 acknowledged
               64 from memory, 26 from cards
Mean wait      12.0 ms (always flushing: 31.0 ms)
Flushes        140 (always flushing, for as many writes: 460)
Flushes saved  320 (69%)
Mode changes   5 to fast and 0 to careful, over all nodes
Grace          shortened from 0.001s to 0.000s, to leave time to flush
Warnings       5 given, 0 called off, 5 too late
Unavailable    1.178s in all (always flushing: 1.178s)
               0.000s to 0.188s (188 ms)
               2.010s to the end
At the end     A off, B off, C off, D off, E off

The cluster stays stopped, because acknowledged writes may be gone.
In fact no copy is left of 64 writes.
