After 19.109s: 40 of 40 events delivered, with 3 repeated notifications.
Faults: 0 crashes and 0 lost messages.

                                    Median     95%  Longest  Fast pool  Slow pool
Partner   Lane  Delivered  Repeats   delay   delay    delay       time       time
booksy    fast      20/20        0  0.055s  0.060s   0.060s     1.000s     0.000s
ledgerly  fast      20/20        3  0.110s  6.609s   7.509s     6.500s     1.500s

booksy
  Lane history
    0.000s  fast  fast-1  started here

ledgerly
  Lane history
     0.000s  fast   fast-2  started here
     6.609s  slow   fast-2  got its last strike
     6.615s         slow-1  took over 7 events from #1, 3 attempts, 2.000s of used share
    12.005s  trial  slow-1  began a trial
    14.110s  fast   slow-1  passed its trial
    14.118s         fast-2  took over 0 events from #16, 0 attempts, 0.100s of used share
  Repeated notifications
    #1  INV-2  timed out x3, accepted
