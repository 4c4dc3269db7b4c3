# Notes

## Open questions
None.

## Rules that must always hold
1. A slow partner never takes a sender that's reserved for healthy ones. It's slow from the reply
   that earns its last allowed strike.
2. A partner gets its events in order, and none is lost, skipped or given up on. The outbox keeps an
   event until a worker has stored it. It's retried until the run ends, and those behind it wait.
3. A repeated notification carries the same event number as the first.
4. A partner that changes worker keeps its backlog, retry count, used share, wait and `timeout_ms`.
   The share is the same whether its last call timed out or was refused at that moment. Within a
   pool, it also keeps its lane, strikes, average, run, cooldown and trial.
5. A partner never has two workers serving it or two calls open, and is never left with no worker,
   whatever crashes or is lost. It changes worker only once its call has ended or the timeout that
   the call was given has passed. A fault may delay that change, but never strands the partner.
6. A partner returns to the fast pool only after the required run of timely replies in a trial.
   Trials run in the slow pool. Each waits for a cooldown, ends at the first bad reply, and may use
   only a set number of a worker's senders.
7. A partner in the fast lane keeps its strikes while its calls since the oldest of them average
   more than `timely_ms`.
8. Of the ready partners that could use a free sender, it goes to the one with the least used share,
   and among equal shares to the one that has been ready longest. It never stays idle while there is
   such a partner.
9. No call stays open longer than its partner's `timeout_ms`, and no call in the fast pool longer
   than the fast timeout.
10. A crash loses a worker's calls and timers, and it comes back with what it saved, less any
    partners that it has lost since.
11. A call that a crash cuts off counts only once. It never adds to its partner's used share, in
    either pool and however long the worker is down, unless the partner's call before it was cut off
    too. Then it always uses the whole timeout that it was given.
12. A worker stands in only for another of its own pool that went silent, and the trace never says
    otherwise. No limit on senders or trials grows for a takeover or a return.
13. No run has more than 5,000,000 events.

## Other rules
- Partners are dealt out in turn to each pool's workers, in the order listed, and those two workers
  are their homes. Shares are equal, and are fair among one worker's partners, not across a pool.
- A partner hears a notification when the call starts, even if the call then times out, so every
  attempt after the first counts as a repeat.
- Used shares are worked out as each call starts, and the busy partners are those that are then in a
  call. The one that's called counts as at most one timeout of the pool ahead, whatever its own
  `timeout_ms`, so that's all that the others can save up against it by being idle.
- A call that ends adds its whole length to the used share, even if it outlasts the pool's timeout.
- A partner is ready from the moment that it has an event at its worker, no open call and no retry
  left to wait for. Time with nothing to send doesn't count.
- A wait goes on while the partner has no trial sender. A partner whose call a crash cut off is
  ready from the same moment as before that call.
- A worker has all of a millisecond's events before it gives out a sender, even with no network
  delay. A partner that's being moved can't use a sender until its handover has been taken.
- The report's pool time counts a call that a crash cut off up to the crash.
- Timely replies from before a trial don't count toward it. Trials are real deliveries, with the
  same timeout as the partner's other slow calls, so a partner with no events stays where it is.
- A partner that's due a trial goes on with ordinary slow calls until a trial sender is free. One
  that's already on trial waits for one.
- Partners that are due a trial don't queue for one. A trial begins for whichever of them is next
  called while a trial sender is free.
- The average that clears strikes isn't rounded. It has the call that earned the oldest strike and
  the reply that's being judged. It survives crashes.
- A return clears the strikes, whatever the average, and the next cooldown is the shortest again.
- A reply at the very limit is in time, for both `timely_ms` and a timeout.
- A crash comes before anything else in its millisecond, so it cuts off a call that would end then.
  A node's crashes that overlap or touch count as one.
- Events that are due together are numbered in the order listed. They're recorded even while the
  outbox is down, and those after `until_ms` are left out of the report.
- A run ends at its last step, or at `until_ms` if work is left. That includes an unanswered offer,
  handover or order, and a node that's still down.
- The median, 95% and longest delays are of delivered events alone.
- Each offer is two messages, to the fast worker and then the slow one, whichever holds the partner.
  Each counts toward a scripted loss of `events`, and as a lost message.
- Scripted losses that overlap take the same messages, so their counts don't add up.
- A message that's lost as it's sent counts once. After that, each copy counts as lost when it's
  due, if its receiver is then down or either node is in a partition.
- A move's lost handovers are the copies of its own handover that were lost before one arrived. A
  lost repeat of an earlier move's handover counts only as a lost message.
- All nodes read one clock.
- A time in a scenario is at most 10^12 ms, so that sums of times can't overflow. That goes for a
  series' last event only if there's no `until_ms`. With one, a series may be of any length.
- A `count` that doesn't fit in a signed 64-bit number is refused as out of range.

## Other rules, with `takeover_ms`
- Any message from a worker counts as hearing from it, and can end its silence. One that arrives at
  the very limit is in time, unless it answers what the outbox sent in that same millisecond. Only a
  sign of life starts a return.
- After the outbox restarts, nobody is silent for `takeover_ms`. Its earlier orders still stand. For
  a worker that was silent before, the wait for a return counts from when it's next heard.
- Each silent worker's deal starts from the lowest number. Workers that go silent in the same
  millisecond get none of each other's partners.
- A silent worker's partner that's in the other pool takes a turn in the deal. If it enters the pool
  before that worker's partners return, it goes to the stand-in that it was dealt.
- A takeover isn't called off if the worker is heard again before it's carried out.
- Signs of life aren't work left, so a run may end with a partner at its stand-in.
- A worker that's heard again can stand in at once, before its own partners return. If it's dealt
  one of its own, that partner `went_home`.
- The outbox sends the new worker an order for each partner, and repeats it every `resend_ms` until
  it's answered. Orders and their answers count as lost messages, which the trace calls `takeover`.
  `losses` can't name them.
- A return goes through the shared storage as a takeover does, so it has no handovers to lose.
  Workers also read there who serves a partner in the other pool.
- A partner leaves when the order reaches its new worker, or else when its open call is over. That's
  the time of its entry in the lane history. The reason goes by where it then arrives, and there's
  no entry if that's the worker that it left.
- However its call ends, a partner that's due to leave goes before its old worker starts another
  call. If a timeout also moves it to the slow pool, the old worker sends that handover once first.
- In the trace, "stood in for" names the partner's home worker in that pool, wherever it came from.
  "Went home from" names the worker that let it go, and it's just "went home" if that was the home.
- A partner that's between pools gets no entry when a stand-in takes on its handover.
- Signs of life have luck of their own, so they don't change the delays or losses of other messages.
