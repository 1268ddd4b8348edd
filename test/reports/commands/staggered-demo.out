   0.188s  A . . . .  elected leader
   0.710s  A B C D E  fast mode (the last at 0.723s)
   2.000s  . . . . E  power cut in fast mode
   2.066s  A B C D .  flushed, careful mode (the last at 2.079s)
   2.566s  A B C D .  fast mode (the last at 2.579s)
   4.000s  . . . D .  power cut in fast mode
   4.080s  A B C . .  flushed, careful mode (the last at 4.093s)
   5.000s  A . . . .  power cut
   5.200s  . B . . .  power cut
   5.400s  . . C . .  power cut
   7.000s  A B C . .  power on, nothing forgotten
   7.000s  . . . D E  power on, can't vote until recovered
   7.023s  . . . D E  recovered (the last at 7.025s)
   7.186s  A . . . .  elected leader
   7.710s  A B C D E  fast mode (the last at 7.723s)

   0s                                                       12s  flushes
A |####------###-------#####          ####---------------------|     130
B |####------###-------######         ####---------------------|     130
C |####------###-------#######        ####---------------------|     130
D |####------###-------               ####---------------------|      85
E |####------                         ####---------------------|      58
  |!                        !!!!!!!!!!!                        |
   - fast   # careful   ? recovering   (blank) off   ! unavailable

Writes         479 of 600 acknowledged
               352 from memory, 127 from cards
Mean wait      11.7 ms (always flushing: 31.0 ms)
Flushes        533 (always flushing, for as many writes: 2214)
Flushes saved  1681 (75%)
Mode changes   14 to fast and 7 to careful, over all nodes
Unavailable    2.470s in all (always flushing: 2.375s)
               0.000s to 0.188s (188 ms)
               4.000s to 4.096s (96 ms)
               5.000s to 7.186s (2186 ms)
At the end     A fast, B fast, C fast, D fast, E fast

No acknowledged write was lost.
