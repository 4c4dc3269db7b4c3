After 359.056s: 720 of 720 events delivered, with 0 repeated notifications.
Faults: 1 crash and 10 lost messages.

                                   Median     95%  Longest  Fast pool  Slow pool
Partner  Lane  Delivered  Repeats   delay   delay    delay       time       time
booksy   fast    360/360        0  0.056s  0.060s   2.552s    18.000s     0.000s
taxbot   fast    360/360        0  0.056s  0.060s   0.060s    18.000s     0.000s

booksy
  Lane history
      0.000s  fast  fast-1  started here
     13.263s  fast  fast-1  fast-2 stood in
     13.263s        fast-2  took over 0 events from #12, 0 attempts, 0.050s of used share
    313.509s  fast  fast-2  went home to fast-1
    313.509s        fast-1  took over 0 events from #315, 0 attempts, 0.050s of used share

taxbot
  Lane history
    0.000s  fast  fast-2  started here
