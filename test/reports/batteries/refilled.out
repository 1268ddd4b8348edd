   1.000s  A B C D E  power warning
   1.400s  A B . . .  warning over
   1.500s  . . C D E  power cut
   1.500s  . . C . .  power on, nothing forgotten
   1.600s  . B . . .  power warning
   1.700s  A . . . .  power warning
   2.200s  A . . . .  power cut

   0s                                                     2.25s  flushes
A |########################################################### |       0
B |############################################################|       0
C |############################################################|       0
D |########################################                    |       0
E |########################################                    |       0
  |!!!!!!!!!!!!!!!!!!!!!!!!!!!!!!!!!!!!!!!!!!!!!!!!!!!!!!!!!!!!|
   - fast   # careful   ? recovering   (blank) off   ! unavailable

Writes         0 of 113 acknowledged
               0 from memory, 0 from cards
Mean wait      none (always flushing: none)
Flushes        0 (always flushing, for as many writes: 0)
Flushes saved  none
Mode changes   0 to fast and 0 to careful, over all nodes
Warnings       7 given, 2 called off, 0 too late
Unavailable    2.250s in all (always flushing: 2.250s)
               0.000s to the end
At the end     A off, B careful, C careful, D off, E off

No acknowledged write was lost.
