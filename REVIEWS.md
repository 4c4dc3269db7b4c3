# Reviews
The three bugs below have since been fixed, and question 7 changed the rule on clearing strikes. The
owner left the other questions as the program answers them, and README.md warns of each.

## 2027-01-08, at c76303d
I found no wrong answer, lost event or panic. I found two bugs of speed, both in large scenarios.

### Bugs
**1. Many partitions make a run take minutes.** 400 healthy partners each get an event a minute for
a week, which is 4,032,000 events. slow-1 is cut off for a second in every minute.

```python
import json
names = [f"p{i}" for i in range(400)]
flaps = [{"node": "slow-1", "at_ms": i * 60000, "for_ms": 1000} for i in range(10080)]
print(json.dumps({
    "partners": [{"name": n, "script": [{"replies": [{"accept": 50}]}]} for n in names],
    "events": [{"partner": n, "invoice": "I", "at_ms": i * 100, "count": 10080, "every_ms": 60000}
               for i, n in enumerate(names)],
    "network": {"partitions": flaps},
}))
```

- It should take about 20 s. README.md gives 25 s for 5,000,000 events, and no cost for partitions.
  With `flaps` as `crashes`, it takes 19 s and loses the same number of messages.
- It took **213 s**. Even partitions that never happen cost as much: with 100 partners, and all the
  partitions moved to after the run's end, it took 49 s, against 2.4 s with none.

**2. A worker that stays down on a lossy network makes a long run slow.** 10,000 healthy partners
each get an event a day, which is 80,000 events. fast-1 is down for a week, and fast-2 stands in.

```python
import json
names, day = [f"p{i}" for i in range(10000)], 86400000
print(json.dumps({
    "partners": [{"name": n, "script": [{"replies": [{"accept": 50}]}]} for n in names],
    "events": [{"partner": n, "invoice": "I", "at_ms": i * 1000, "count": 8, "every_ms": day}
               for i, n in enumerate(names)],
    "policy": {"takeover_ms": 1000},
    "network": {"loss_percent": 1},
    "crashes": [{"node": "fast-1", "at_ms": 10000, "for_ms": 7 * day}],
}))
```

- It should take about 11 s. It takes 9 s without the loss, and README.md says that loss adds 0.01 s
  for each simulated hour with 3 workers, which is under 2 s here. Without the crash it takes 7 s.
- It took **96 s**, or 37 s with a `takeover_ms` of 3000.

### For the owner to decide
Each of these follows the written rules, but could hurt a user. The network's delay is 1 ms, other
settings are the defaults, and times are in milliseconds. Events are at 0 unless a time is given.

1. **Should a longer `timeout_ms` apply in the fast pool?** The ticket puts it "in place of the usual
   timeout", but there it's ignored without warning (question 1 in NOTES.md). An app that accepts
   after 12000, with a `timeout_ms` of 15000, gets its one event four times, and the delay is 19401
   in place of 12001. With `strikes` at 1000000, which is README.md's way to see life without a slow
   pool, the event is never delivered, and has 118 repeats in an hour.
2. **Should a partner on trial wait out another's long timeout while a sender is idle?** `strikes`
   is 1. Partners a and b refuse after 100, and from 200 accept after 50. From 7000 b stalls, and
   its `timeout_ms` is 600000. a has events at 0, 6000 and 8000, and b at 0 and 7000. b holds the one
   trial sender, so a's third event isn't sent until 607001, though the other slow sender is free
   throughout. Without the field it's sent at 17001. README.md warns only that b holds one sender.
3. **Should a lead from the slow pool hold up a partner that has passed its trial?** `strikes` and
   `fast_workers` are 1, and `trial_senders` is 2. a has 10 events. It refuses after 100, stalls from
   200, and accepts after 50 from 10000. b has events at 0 and 10600. It refuses after 100, accepts
   after 50 from 200, and after 5000 from 1000. 100 more partners accept after 50, and each has 400
   events at 1000. a returns at 10852 with 9900 of used share, five times the fast timeout, and gets
   no call until 503501. SPEC.md has a move keep the share, but here that means an 8-minute wait.
4. **Should a second cut-off call have a limit on its cost** (question 2 in NOTES.md)? `strikes` and
   `slow_senders` are 1. a and b refuse after 100, and from 200 accept after 1000 and 5000. a has one
   event and a `timeout_ms` of 600000, and b has 200 events. slow-1 crashes for 1 at 400 and at 500.
   a's next call is at 600501. Without the field it's at 10501.
5. **Should a long `timeout_ms` put off a takeover for as long?** The ticket says so. Take that
   partner a alone, with `strikes` at 1, two slow workers and a `takeover_ms` of 3000. If slow-1
   crashes at 400 for 3000000, slow-2 first calls it at 600502.

### What I tried
- 25,000 random scenarios, with own timeouts, ties, crashes, partitions, losses, duplicates and
  stand-ins, some with workers that never come back. A separate model replayed each trace. It checked
  order, timeouts, retries, lanes, shares and the limits on senders, that every event was delivered,
  and that the JSON agreed. It didn't check ties in share or idle senders.
- In each, a `timeout_ms` equal to `slow_timeout_ms` changed nothing. Nor did `takeover_ms`, with
  the faults taken out and a fixed delay.
- The edges of `timeout_ms`, times and counts, and names with control characters or in other scripts.
- Input that's empty, cut short, doubled, not UTF-8, reached by a link or a pipe, or the program's
  own output. Output to a full disk.
- 5,000,000 events in each format (19 to 20 s, and at most 3.6 GB), 500,000 separate events, 200,000
  phases, a takeover among 20,000 partners, and 1,000 workers that fail in turn.

### What's called proved
In a scratch copy, I made five slips at once, and all 220 claims were still proved. The tests caught
each slip by itself. README.md now says that these parts are only tested.
- A call that times out is never a strike, so a stalled partner stays in the fast pool.
- A call's start is recorded a second late, so it outlasts its timeout.
- A stand-in takes a partner a second before its open call's timeout has passed.
- The outbox doesn't record when it heard a worker, so healthy workers go silent.
- Shares are lowered by too much when a call starts.

## 2027-01-08, second review, at 58a32ec
The code is the same as above. I found one small bug, in the trace, and no lost event, wrong delay or
panic.

### Bug
**The trace says that a worker stood in for itself, or for one that never went silent.** fast-1
crashes again while its partner is on the way home. Run this with `--format trace`:

```json
{"partners": [{"name": "a", "script": [{"replies": [{"accept": 400}]}]}],
 "events": [{"partner": "a", "invoice": "I", "at_ms": 12900, "count": 2}],
 "policy": {"takeover_ms": 3000},
 "network": {"min_delay_ms": 1, "max_delay_ms": 1},
 "crashes": [{"node": "fast-1", "at_ms": 1000, "for_ms": 9000},
             {"node": "fast-1", "at_ms": 13100, "for_ms": 60000}]}
```

- By rule 17 in NOTES.md, a worker only ever stands in for one that went silent. So at 16.002s the
  trace should say that fast-2 stood in for fast-1, or just that it took the partner back.
- It printed `16.002s  fast-2  a: stood in for fast-2, and took over 1 event from #2, …`. The text
  report rightly has no entry for this.
- Now set `fast_workers` to 3, and also crash fast-2 at 1000 for 5000. It printed
  `16.002s  fast-2  a: stood in for fast-3, …`, though fast-3 had no fault and never went silent. The
  partner came from fast-3, but the silent worker was fast-1, so a reader would blame the wrong one.

### For the owner to decide
As above, these follow the written rules, and the numbers go on from there. The network's delay is
1 ms in 6 to 8.

6. **Should a partner leave the slow pool while its fast worker is down?** `strikes` is 1. Partner a
   refuses after 100, and from 200 accepts after 50. It has 600 events, one every 1000. fast-1 crashes
   at 1000 for 600000. a passes its trial at 8051, and then gets nothing for **10 minutes**, while
   slow-1 has no calls. If it never passes (`timely_run` of 1000000), its longest delay is 351.
7. **Should an app that stalls on two calls in five count as healthy?** Three timely replies clear
   its strikes, so it's never moved. `fast_workers` is 1. Partner a accepts after 50, and has 3,000
   events, one every 200. Ten more each stall twice and then accept three times after 50, over and
   over, and have 600 events, one every 1000. They stay in the fast pool, and a's longest delay is
   **233751**. If they always stall, it's 15801. This is the harm that SPEC.md sets out to prevent.
8. **Should a worker that keeps crashing get a stand-in?** Each restart sends a sign of life, so it
   never goes silent. `takeover_ms` is 3000. Partner a accepts after 400, and has one event. From 100
   on, fast-1 crashes for 2400 in every 2500, 240 times. a is notified **241 times** and its delay is
   600400, while fast-2 is idle. If fast-1 just stays down, the delay is 3403.
9. **Should lost messages have a limit, or just be counted unless there's a trace?** README.md warns
   of their memory when a worker is down, but with `takeover_ms` they need no waiting event. 10,000
   partners accept after 50, and each has an event in the first 10 s and another two hours later.
   `takeover_ms` is 3000, and the outbox is in a partition from 600000 for an hour. The text report
   counts 72 million lost messages and takes **7.7 GB**, against none and 30 MB without the setting.

### What I tried
- Ties in share and idle senders, which the last review left out. A model that steps every
  millisecond, with no wakes, agreed on every call and on the count of lost messages in 10,000 random
  scenarios. They had crashes, partitions and scripted losses, a fixed delay and no stand-ins. 3,800
  were compared only until a reply or a handover tied with an offer. I wrote it after reading the code.
- 50,000 random scenarios with stand-ins, many with no network delay. The bug showed in about 50.
  - The text's table agreed with the JSON, each lane history was unbroken, and each call came from
    the worker and lane that the history gave. So too when `until_ms` stopped the run early, which
    never changed the steps that it kept.
  - With a fixed delay and no luck, nothing changed when I split faults in two, listed partitions
    twice, reversed the crashes, or used a scratch build that skips no signs of life.
  - With no crashes, partitions or chance losses, `takeover_ms` changed nothing, even with varying
    delays and duplicates.
- That scratch build, with luck too. Its trace differed in 85 of 20,000 scenarios. The nine that I
  read began with a takeover's messages getting another order or other luck, which no rule forbids.
- Repeated keys, nulls, fractions, a byte order mark, deep nesting, odd node names, extreme seeds and
  counts of workers, bad options, and invoices with control characters.
- 1,000 senders on a worker (9 s for a million events), 2,000 workers with 20% loss or 4,000 crashes
  (12 s at most), a week of retries, and a partner that keeps changing pool with a backlog of
  5,000,000 (42 s and 4.5 GB).
