   0.188s  A . . . .  elected leader
   0.710s  A B C D E  fast mode (the last at 0.723s)
  69.975s  A B C D E  power warning
  69.985s  A B C D E  flushed, careful mode
  69.990s  A B C D E  warning over
  70.521s  A B C D E  fast mode (the last at 70.533s)

   0s                                                    72.99s  flushes
A |#-----------------------------------------------------------|      57
B |#-----------------------------------------------------------|      57
C |#-----------------------------------------------------------|      57
D |#-----------------------------------------------------------|      57
E |#-----------------------------------------------------------|      57
  |                                                            |
   - fast   # careful   ? recovering   (blank) off   ! unavailable

Writes         3640 of 3650 acknowledged
               3587 from memory, 53 from cards
Mean wait      4.7 ms (always flushing: 31.0 ms)
Flushes        285 (always flushing, for as many writes: 18205)
Flushes saved  17920 (98%)
Mode changes   10 to fast and 5 to careful, over all nodes
Grace          shortened from 60.000s to 59.975s, to leave time to flush
Warnings       5 given, 5 called off, 0 too late
Unavailable    0.188s in all (always flushing: 0.188s)
               0.000s to 0.188s (188 ms)
At the end     A fast, B fast, C fast, D fast, E fast

No acknowledged write was lost.
