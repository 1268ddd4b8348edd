   0s                                                        0s  flushes
A |############################################################|       0
B |############################################################|       0
C |############################################################|       0
D |############################################################|       0
E |############################################################|       0
  |                                                            |
   - fast   # careful   ? recovering   (blank) off   ! unavailable

Writes         0 of 0 acknowledged
               0 from memory, 0 from cards
Mean wait      none (always flushing: none)
Flushes        0 (always flushing, for as many writes: 0)
Flushes saved  none
Mode changes   0 to fast and 0 to careful, over all nodes
Unavailable    0.000s in all (always flushing: 0.000s)
At the end     A careful, B careful, C careful, D careful, E careful

No acknowledged write was lost.
