   0.219s  A . . . .  elected leader
   0.659s  A . . . .  stepped down
   0.787s  A . . . .  elected leader
   1.095s  A . . . .  stepped down
   1.224s  A . . . .  elected leader
   1.378s  A . . . .  stepped down
   1.488s  A . . . .  elected leader
   1.807s  A . . . .  stepped down
   1.957s  A . . . .  elected leader
   2.111s  A . . . .  stepped down
   2.337s  A . . . .  elected leader
   3.107s  A . . . .  stepped down
   3.226s  A . . . .  elected leader
   3.963s  A . . . .  stepped down
   4.191s  A . . . .  elected leader
   4.499s  A . . . .  stepped down
   4.676s  A . . . .  elected leader

   0s                                                        5s  flushes
A |############################################################|     337
B |############################################################|      56
C |############################################################|      56
D |############################################################|      34
E |############################################################|      58
  |!!!!!!!!!! !!!!!!!!!!!!!!!!!!!!!!  !!!!!! !! !!!!!!!!!!!!!!!|
   - fast   # careful   ? recovering   (blank) off   ! unavailable

Writes         1481 of 5000 acknowledged
               0 from memory, 1481 from cards
Mean wait      105.1 ms (always flushing: 105.1 ms)
Flushes        541 (always flushing, for as many writes: 541)
Flushes saved  none
Mode changes   0 to fast and 0 to careful, over all nodes
Unavailable    4.500s in all (always flushing: 4.500s)
               0.000s to 0.219s (219 ms)
               0.220s to 0.296s (76 ms)
               0.308s to 0.417s (109 ms)
               0.418s to 0.483s (65 ms)
               0.484s to 0.787s (303 ms)
               0.788s to 0.864s (76 ms)
               0.909s to 1.224s (315 ms)
               1.225s to 1.488s (263 ms)
               1.489s to 1.543s (54 ms)
               1.588s to 1.642s (54 ms)
               1.643s to 1.752s (109 ms)
               1.753s to 1.957s (204 ms)
               1.958s to 2.337s (379 ms)
               2.338s to 2.425s (87 ms)
               2.426s to 2.524s (98 ms)
               2.525s to 2.579s (54 ms)
               2.580s to 2.711s (131 ms)
               2.910s to 3.226s (316 ms)
               3.227s to 3.303s (76 ms)
               3.304s to 3.435s (131 ms)
               3.524s to 3.699s (175 ms)
               3.744s to 3.853s (109 ms)
               3.854s to 4.191s (337 ms)
               4.192s to 4.279s (87 ms)
               4.280s to 4.411s (131 ms)
               4.412s to 4.676s (264 ms)
               4.677s to 4.797s (120 ms)
               4.842s to the end
At the end     A careful, B careful, C careful, D careful, E careful

No acknowledged write was lost.
