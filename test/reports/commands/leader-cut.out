   0.188s  A . . . .  elected leader
   0.710s  A B C D E  fast mode (the last at 0.723s)
   1.000s  A . . . .  power cut in fast mode
   1.062s  . B C D E  flushed, careful mode (the last at 1.064s)
   1.198s  . B . . .  elected leader
   1.722s  . B C D E  fast mode (the last at 1.735s)
   2.000s  A . . . .  power on, can't vote until recovered
   2.034s  A . . . .  recovered
   2.045s  A . . . .  fast mode

   0s                                                        3s  flushes
A |##############------                    ?-------------------|      32
B |##############-------#############--------------------------|      58
C |##############-------##############-------------------------|      58
D |##############-------##############-------------------------|      58
E |##############-------##############-------------------------|      58
  |!!!!                !!!!                                    |
   - fast   # careful   ? recovering   (blank) off   ! unavailable

Writes         130 of 150 acknowledged
               78 from memory, 52 from cards
Mean wait      15.1 ms (always flushing: 31.0 ms)
Flushes        264 (always flushing, for as many writes: 620)
Flushes saved  356 (57%)
Mode changes   10 to fast and 4 to careful, over all nodes
Unavailable    0.386s in all (always flushing: 0.407s)
               0.000s to 0.188s (188 ms)
               1.000s to 1.198s (198 ms)
At the end     A fast, B fast, C fast, D fast, E fast

No acknowledged write was lost.
