   0.188s  A . . . .  elected leader
   0.710s  A B C D E  fast mode (the last at 0.723s)
   3.975s  . . C . .  power warning
   3.985s  . . C . .  flushed, careful mode
   4.000s  . . C . .  power cut
   4.007s  A B . D E  flushed, careful mode (the last at 4.019s)
   4.581s  A B . D E  fast mode (the last at 4.593s)

   0s                                                        5s  flushes
A |#########---------------------------------------#######-----|      59
B |#########---------------------------------------#######-----|      59
C |#########---------------------------------------            |      30
D |#########---------------------------------------#######-----|      59
E |#########---------------------------------------#######-----|      59
  |!!                                                          |
   - fast   # careful   ? recovering   (blank) off   ! unavailable

Writes         240 of 250 acknowledged
               185 from memory, 55 from cards
Mean wait      10.6 ms (always flushing: 31.0 ms)
Flushes        266 (always flushing, for as many writes: 1156)
Flushes saved  890 (76%)
Mode changes   9 to fast and 5 to careful, over all nodes
Grace          shortened from 0.976s to 0.975s, to leave time to flush
Warnings       1 given, 0 called off, 0 too late
Unavailable    0.188s in all (always flushing: 0.188s)
               0.000s to 0.188s (188 ms)
At the end     A fast, B fast, C off, D fast, E fast

No acknowledged write was lost.
