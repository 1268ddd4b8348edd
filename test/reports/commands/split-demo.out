   0.188s  A . . . .  elected leader
   0.710s  A B C D E  fast mode (the last at 0.723s)
   3.000s  A B . . .  cut off from the others
   3.062s  A B C D E  flushed, careful mode (the last at 3.076s)
   3.211s  A . . . .  stepped down
   3.230s  . . C . .  elected leader
   6.000s  A B . . .  reconnected
   6.550s  A B C D E  fast mode (the last at 6.562s)

   0s                                                       12s  flushes
A |####-----------##################---------------------------|      65
B |####-----------##################---------------------------|      65
C |####-----------##################---------------------------|     197
D |####-----------##################---------------------------|     197
E |####-----------##################---------------------------|     197
  |!              !                                            |
   - fast   # careful   ? recovering   (blank) off   ! unavailable

Writes         578 of 600 acknowledged
               386 from memory, 192 from cards
Mean wait      13.2 ms (always flushing: 31.0 ms)
Flushes        721 (always flushing, for as many writes: 2645)
Flushes saved  1924 (72%)
Mode changes   10 to fast and 5 to careful, over all nodes
Unavailable    0.418s in all (always flushing: 0.442s)
               0.000s to 0.188s (188 ms)
               3.000s to 3.230s (230 ms)
At the end     A fast, B fast, C fast, D fast, E fast

No acknowledged write was lost.
