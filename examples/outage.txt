After 39.880s: 320 of 320 events delivered, with 5 repeated notifications.
Faults: 1 crash and 19 lost messages.

                                    Median      95%  Longest  Fast pool  Slow pool
Partner   Lane  Delivered  Repeats   delay    delay    delay       time       time
booksy    fast    200/200        0  0.072s   0.212s   0.377s    11.000s     0.000s
taxbot    fast      80/80        0  0.306s   0.372s   0.377s    24.000s     0.000s
ledgerly  fast      40/40        5  0.165s  15.970s  17.790s     9.300s     5.827s

booksy
  Lane history
    0.000s  fast  fast-1  started here

taxbot
  Lane history
    0.000s  fast  fast-1  started here

ledgerly
  Lane history
     0.000s  fast   fast-1  started here
     9.643s  slow   fast-1  got its last strike; 2 handovers lost
    10.149s         slow-1  took over 7 events from #4, 3 attempts, 1.870s of used share
    20.700s  trial  slow-1  began a trial
    20.970s  fast   slow-1  passed its trial
    20.977s         fast-1  took over 15 events from #7, 0 attempts, 0.090s of used share
  Repeated notifications
    #4  INV-3001  timed out x3, cut off by a crash, timed out, accepted
