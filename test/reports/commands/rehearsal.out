   0.188s  A . . . .  elected leader
   0.710s  A B C D E  fast mode (the last at 0.722s)
   1.500s  . . . . E  power cut in fast mode
   1.566s  A B C D .  flushed, careful mode (the last at 1.579s)
   2.001s  . . . . E  power on, can't vote until recovered
   2.023s  . . . . E  recovered
   2.066s  A B C D E  fast mode (the last at 2.078s)

   0s                                                   5.0002s  flushes
A |#########----------######-----------------------------------|      15
B |#########----------######-----------------------------------|      15
C |#########----------######-----------------------------------|      15
D |#########----------######-----------------------------------|      15
E |#########---------      #-----------------------------------|      11
  |!!                                                          |
   - fast   # careful   ? recovering   (blank) off   ! unavailable

Writes         48 of 51 acknowledged
               37 from memory, 11 from cards
Mean wait      8.8 ms (always flushing: 23.6 ms)
Flushes        71 (always flushing, for as many writes: 245)
Flushes saved  174 (71%)
Mode changes   10 to fast and 4 to careful, over all nodes
Unavailable    0.188s in all (always flushing: 0.188s)
               0.000s to 0.188s (188 ms)
At the end     A fast, B fast, C fast, D fast, E fast

No acknowledged write was lost.
