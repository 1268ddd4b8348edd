   0.188s  A . . . .  elected leader
   0.710s  A B C D E  fast mode (the last at 0.722s)
   2.764s  A B C D E  flushed, careful mode (the last at 2.777s)
   3.304s  A B C D E  fast mode (the last at 3.317s)
   4.628s  . B . D .  power cut in fast mode
   4.705s  A . C . E  flushed, careful mode (the last at 4.717s)
   6.595s  . B . D .  power on, can't vote until recovered
   6.624s  . B . D .  recovered
   7.130s  A B C D E  fast mode (the last at 7.153s)
  10.508s  . . . D .  power cut in fast mode
  10.587s  A B C . E  flushed, careful mode (the last at 10.600s)
  10.969s  . . C . .  power cut
  11.844s  . . . . E  power cut
  12.071s  A . . . .  stepped down
  12.540s  . . C . .  power on, nothing forgotten
  12.540s  . . . D .  power on, can't vote until recovered
  12.540s  . . . . E  power on, nothing forgotten
  12.580s  A . . . .  elected leader
  12.582s  . . . D .  recovered
  13.107s  A B C D E  fast mode (the last at 13.120s)

   0s                                                       15s  flushes
A |###--------##------##########-------------##########--------|     284
B |###--------##------       ###-------------##########--------|     181
C |###--------##------##########-------------##      ##--------|     219
D |###--------##------       ###-------------        ##--------|     110
E |###--------##------##########-------------#####   ##--------|     262
  |!                                             !!!!          |
   - fast   # careful   ? recovering   (blank) off   ! unavailable

Writes         702 of 750 acknowledged
               434 from memory, 268 from cards
Mean wait      16.4 ms (always flushing: 31.2 ms)
Flushes        1056 (always flushing, for as many writes: 3139)
Flushes saved  2083 (66%)
Mode changes   20 to fast and 12 to careful, over all nodes
Unavailable    1.157s in all (always flushing: 0.923s)
               0.000s to 0.188s (188 ms)
               2.720s to 2.791s (71 ms)
               4.640s to 4.751s (111 ms)
               11.600s to 11.651s (51 ms)
               11.844s to 12.580s (736 ms)
At the end     A fast, B fast, C fast, D fast, E fast

No acknowledged write was lost.
