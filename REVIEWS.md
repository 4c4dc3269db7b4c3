# Reviews

## 2027-01-08, at c76303d
I found no wrong answer, lost event or panic. I found two bugs of speed, both in large scenarios.

### Bugs
**1. Many partitions make a run take minutes.** 400 healthy partners each get an event a minute for
a week, which is 4,032,000 events. slow-1 is cut off for a second in every minute.

```python
import json
names = [f"p{i}" for i in range(400)]
flaps = [{"node": "slow-1", "at_ms": i * 60000, "for_ms": 1000} for i in range(10080)]
print(json.dumps({
    "partners": [{"name": n, "script": [{"replies": [{"accept": 50}]}]} for n in names],
    "events": [{"partner": n, "invoice": "I", "at_ms": i * 100, "count": 10080, "every_ms": 60000}
               for i, n in enumerate(names)],
    "network": {"partitions": flaps},
}))
```

- It should take about 20 s. README.md gives 25 s for 5,000,000 events, and no cost for partitions.
  With `flaps` as `crashes`, it takes 19 s and loses the same number of messages.
- It took **213 s**. Even partitions that never happen cost as much: with 100 partners, and all the
  partitions moved to after the run's end, it took 49 s, against 2.4 s with none.

**2. A worker that stays down on a lossy network makes a long run slow.** 10,000 healthy partners
each get an event a day, which is 80,000 events. fast-1 is down for a week, and fast-2 stands in.

```python
import json
names, day = [f"p{i}" for i in range(10000)], 86400000
print(json.dumps({
    "partners": [{"name": n, "script": [{"replies": [{"accept": 50}]}]} for n in names],
    "events": [{"partner": n, "invoice": "I", "at_ms": i * 1000, "count": 8, "every_ms": day}
               for i, n in enumerate(names)],
    "policy": {"takeover_ms": 1000},
    "network": {"loss_percent": 1},
    "crashes": [{"node": "fast-1", "at_ms": 10000, "for_ms": 7 * day}],
}))
```

- It should take about 11 s. It takes 9 s without the loss, and README.md says that loss adds 0.01 s
  for each simulated hour with 3 workers, which is under 2 s here. Without the crash it takes 7 s.
- It took **96 s**, or 37 s with a `takeover_ms` of 3000.

### For the owner to decide
Each of these follows the written rules, but could hurt a user. The network's delay is 1 ms, other
settings are the defaults, and times are in milliseconds. Events are at 0 unless a time is given.

1. **Should a longer `timeout_ms` apply in the fast pool?** The ticket puts it "in place of the usual
   timeout", but there it's ignored without warning (question 1 in NOTES.md). An app that accepts
   after 12000, with a `timeout_ms` of 15000, gets its one event four times, and the delay is 19401
   in place of 12001. With `strikes` at 1000000, which is README.md's way to see life without a slow
   pool, the event is never delivered, and has 118 repeats in an hour.
2. **Should a partner on trial wait out another's long timeout while a sender is idle?** `strikes`
   is 1. Partners a and b refuse after 100, and from 200 accept after 50. From 7000 b stalls, and
   its `timeout_ms` is 600000. a has events at 0, 6000 and 8000, and b at 0 and 7000. b holds the one
   trial sender, so a's third event isn't sent until 607001, though the other slow sender is free
   throughout. Without the field it's sent at 17001. README.md warns only that b holds one sender.
3. **Should a lead from the slow pool hold up a partner that has passed its trial?** `strikes` and
   `fast_workers` are 1, and `trial_senders` is 2. a has 10 events. It refuses after 100, stalls from
   200, and accepts after 50 from 10000. b has events at 0 and 10600. It refuses after 100, accepts
   after 50 from 200, and after 5000 from 1000. 100 more partners accept after 50, and each has 400
   events at 1000. a returns at 10852 with 9900 of used share, five times the fast timeout, and gets
   no call until 503501. SPEC.md has a move keep the share, but here that means an 8-minute wait.
4. **Should a second cut-off call have a limit on its cost** (question 2 in NOTES.md)? `strikes` and
   `slow_senders` are 1. a and b refuse after 100, and from 200 accept after 1000 and 5000. a has one
   event and a `timeout_ms` of 600000, and b has 200 events. slow-1 crashes for 1 at 400 and at 500.
   a's next call is at 600501. Without the field it's at 10501.
5. **Should a long `timeout_ms` put off a takeover for as long?** The ticket says so. Take that
   partner a alone, with `strikes` at 1, two slow workers and a `takeover_ms` of 3000. If slow-1
   crashes at 400 for 3000000, slow-2 first calls it at 600502.

### What I tried
- 25,000 random scenarios, with own timeouts, ties, crashes, partitions, losses, duplicates and
  stand-ins, some with workers that never come back. A separate model replayed each trace. It checked
  order, timeouts, retries, lanes, shares and the limits on senders, that every event was delivered,
  and that the JSON agreed. It didn't check ties in share or idle senders.
- In each, a `timeout_ms` equal to `slow_timeout_ms` changed nothing. Nor did `takeover_ms`, with
  the faults taken out and a fixed delay.
- The edges of `timeout_ms`, times and counts, and names with control characters or in other scripts.
- Input that's empty, cut short, doubled, not UTF-8, reached by a link or a pipe, or the program's
  own output. Output to a full disk.
- 5,000,000 events in each format (19 to 20 s, and at most 3.6 GB), 500,000 separate events, 200,000
  phases, a takeover among 20,000 partners, and 1,000 workers that fail in turn.

### What's called proved
In a scratch copy, I made five slips at once, and all 220 claims were still proved. The tests caught
each slip by itself. README.md now says that these parts are only tested.
- A call that times out is never a strike, so a stalled partner stays in the fast pool.
- A call's start is recorded a second late, so it outlasts its timeout.
- A stand-in takes a partner a second before its open call's timeout has passed.
- The outbox doesn't record when it heard a worker, so healthy workers go silent.
- Shares are lowered by too much when a call starts.
