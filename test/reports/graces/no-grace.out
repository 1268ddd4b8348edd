   0.188s  A . . . .  elected leader
   0.710s  A B C D E  fast mode (the last at 0.723s)
   1.000s  . . . . E  power warning
   1.000s  A . . . .  power cut in fast mode
   1.000s  . . . D .  power warning
   1.005s  . . . D E  power cut in fast mode
   1.062s  . B C . .  flushed, careful mode (the last at 1.063s)
   2.000s  A . . D E  power on, can't vote until recovered
   2.186s  A . . D E  recovered (the last at 2.195s)
   2.362s  A . . . .  elected leader
   2.885s  A B C D E  fast mode (the last at 2.897s)

   0s                                                        3s  flushes
A |##############------                    ????##############--|      59
B |##############-------#####################################--|      58
C |##############-------#####################################--|      58
D |##############------                    ????##############--|      59
E |##############------                    ????##############--|      59
  |!!!!                !!!!!!!!!!!!!!!!!!!!!!!!!!!             |
   - fast   # careful   ? recovering   (blank) off   ! unavailable

Writes         71 of 150 acknowledged
               20 from memory, 51 from cards
Mean wait      23.6 ms (always flushing: 31.0 ms)
Flushes        293 (always flushing, for as many writes: 376)
Flushes saved  83 (22%)
Mode changes   10 to fast and 2 to careful, over all nodes
Warnings       2 given, 0 called off, 2 too late
Unavailable    1.550s in all (always flushing: 1.226s)
               0.000s to 0.188s (188 ms)
               1.000s to 2.362s (1362 ms)
At the end     A fast, B fast, C fast, D fast, E fast

No acknowledged write was lost.
