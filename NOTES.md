# Notes

## Open questions
SPEC.md is a brief, so these were decided here. The owner may want another answer.

- **When is a partner slow?** From the reply that earns its last allowed strike. Nobody can know
  sooner, so until then it uses one fast sender at a time, for no longer than the fast timeout.
- **Where do trials run, and what limits them?** In the slow pool, since a partner on trial is
  still a slow one. A trial waits for a cooldown, ends at the first bad reply, and may use only a
  set number of a worker's senders.
- **Does a crash lose a worker's disk?** No. A worker loses its calls and timers, and comes back
  with what it saved. Its partners wait for it, and no other worker stands in.
- **Is an event ever given up on?** No. It's retried until the run ends, and the events behind it
  wait.

## Rules that must always hold
1. A slow partner never takes a sender that's reserved for healthy ones.
2. A partner gets its events in order, and none is lost or skipped.
3. A repeated notification carries the same event number as the first.
4. Moving a partner changes nothing about its backlog, its retry count or its used share.
5. A partner is never served by two workers at once, and never left with none, whatever crashes
   or is lost.
6. A partner returns to the fast pool only after the required run of timely replies.
7. A free sender goes to the waiting partner that has used the least of its share.
