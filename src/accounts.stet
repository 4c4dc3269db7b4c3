// All that's known about sending to one partner. A worker keeps it on disk, and a move carries it
// whole.
import ./backlogs { Backlog }
import ./lanes { Outcome, Standing }
import ./policy { Millis, Period, Policy, Time }

// Each partner's events are numbered from 1.
pub data Event { number: Size, invoice: Text }

pub type Account {
  pub readonly backlog: Backlog = Backlog.new(),
  pub readonly delivered: Size = 0,  // How many events the partner has accepted.
  pub readonly attempts: Size = 0,   // Calls made so far with the first event of the backlog.

  // Milliseconds of sending time by which this partner is ahead of the least served of its worker's
  // busy partners. Since it's relative, it means the same on any worker, and being idle saves up
  // nothing. While a call is open, this includes its whole timeout.
  pub readonly used_share: Int = 0,

  // When the partner became ready to send the first event of its backlog, or will once its retry is
  // due. No call starts before this. It means nothing while the backlog is empty.
  pub readonly ready_at: Time = 0,
  pub readonly is_in_call: Bool = false,
  pub readonly was_cut_off: Bool = false,  // Whether a crash cut off the last call that's over.
  pub readonly standing: Standing = Standing.new(),

  // It's 0 if the partner has none. An optional here slows a worker's scans of its accounts.
  pub readonly own_timeout_ms: Millis,
}
  // The backlog goes on from the last delivered event, in order and with no gaps.
  claim every i in 0..@backlog.size { @backlog.events[i].number == @delivered + 1 + i }
  claim if @is_in_call { @backlog.size > 0 }
  claim @used_share >= 0
  claim every method except [begin_call] { @used_share <= old @used_share }
  claim every method except [end_call, recover] { @was_cut_off == old @was_cut_off }
  claim every method { @own_timeout_ms == old @own_timeout_ms }

pub fn Account.new(own_timeout_ms: Period?) -> Account {
  claim result.standing.lane == :fast and not result.is_in_call and not result.was_cut_off
  claim result.own_timeout_ms == (own_timeout_ms else 0)

  Account { own_timeout_ms: own_timeout_ms else 0 }
}

// How long a call to this partner may last. Its own timeout can't lengthen a call in the fast pool,
// where a stalled app would keep the sender from healthy ones.
pub fn Account.timeout_ms(self, policy: Policy) -> Period {
  pool = @standing.lane.pool
  if @own_timeout_ms == 0 { return policy.timeout_ms(pool) }
  if pool == :fast { min(@own_timeout_ms, policy.fast_timeout_ms) } else { @own_timeout_ms }
}

// The same rule, for claims.
pub spec fn given_timeout(account: Account, policy: Policy) -> Int {
  match (account.standing.lane, account.own_timeout_ms) {
    (:fast, own) if 0 < own < policy.fast_timeout_ms => own
    (:fast, _) => policy.fast_timeout_ms
    (_, 0) => policy.slow_timeout_ms
    (_, own) => own
  }
}

// The number of the last event that this account has been given.
pub fn Account.stored(self) -> Int { @delivered + @backlog.size }

// Adds the event if it's the next in order. Any other is a duplicate, or will be offered again.
pub fn Account.store(edit self, event: Event, now: Time) {
  claim @stored() == old @stored() + if event.number == old @stored() + 1 { 1 } else { 0 }
  claim every i in 0..old @backlog.size { @backlog.events[i] == (old @backlog).events[i] }
  claim every i in old @backlog.size..@backlog.size { @backlog.events[i] == event }
  claim identical(self, Account { ..old self, backlog: @backlog, ready_at: @ready_at })

  // A wait begins when there's first something to send, and no other offer restarts it.
  claim @ready_at == if old @backlog.size == 0 and @backlog.size > 0 { now } else { old @ready_at }

  if event.number != @stored() + 1 { return }
  if @backlog.size == 0 { @ready_at = now }
  @backlog.push(event)
}

// Whether there's an event to send, now or when its retry is due.
pub fn Account.is_waiting(self) -> Bool { not @is_in_call and @backlog.size > 0 }

pub fn Account.begin_trial(edit self, now: Time) {
  require @standing.is_due_a_trial(now)
  claim @standing.lane == :trial
  claim identical(self, Account { ..old self, standing: @standing })

  @standing.begin_trial(now)
}

// Takes off sending time that the other partners have caught up on.
pub fn Account.forgive(edit self, ms: Int) {
  require ms >= 0
  claim @used_share == max(old @used_share - ms, 0)
  claim identical(self, Account { ..old self, used_share: @used_share })

  @used_share = max(@used_share - ms, 0)
}

// Returns the event to send. The attempt and its whole timeout are counted before the call goes
// out, so that a crash can't erase them. `end_call` or `recover` gives back what wasn't used.
pub fn Account.begin_call(edit self, policy: Policy) -> Event {
  require @is_waiting()

  // Only a call adds to a share, so a debt is at most this lead and one call's timeout.
  proved require @used_share <= policy.timeout_ms(@standing.lane.pool)

  // So until an event is accepted, every call repeats its number.
  claim result.number == @delivered + 1 and result == @backlog.events[0]
  claim identical(self, Account {
    ..old self,
    attempts: old @attempts + 1,
    used_share: old @used_share + given_timeout(old self, policy),
    is_in_call: true,
  })

  @attempts += 1
  @used_share += @timeout_ms(policy)
  @is_in_call = true
  @backlog.first()
}

pub fn Account.end_call(edit self, outcome: Outcome, took_ms: Int, policy: Policy, now: Time) {
  require @is_in_call, 0 <= took_ms <= @timeout_ms(policy)
  claim not @is_in_call and not @was_cut_off
  claim has_counted(old self, self, outcome, took_ms, given_timeout(old self, policy), policy)

  // An event leaves the backlog only when the partner has accepted it.
  claim @stored() == old @stored()
  claim if outcome == :accepted {
    @delivered == old @delivered + 1
      and @attempts == 0
      and every i in 0..@backlog.size { @backlog.events[i] == (old @backlog).events[i + 1] }
  } else {
    identical(@backlog, old @backlog) and @attempts == old @attempts
  }

  // The next wait begins at once, or when the retry is due.
  claim @ready_at == if outcome == :accepted { now } else { now + policy.retry_delay(@attempts) }

  @forgive(@timeout_ms(policy) - took_ms)
  @standing.record(outcome, took_ms, policy, now)
  @is_in_call = false
  @was_cut_off = false
  if outcome == :accepted {
    @backlog.remove_first()
    @delivered += 1
    @attempts = 0
    @ready_at = now
  } else {
    @ready_at = now + policy.retry_delay(@attempts)
  }
}

// Whether a call has been counted once, toward the partner's run, its retries and its share.
pub spec fn has_counted(
  before: Account,
  after: Account,
  outcome: Outcome,
  took_ms: Int,
  timeout_ms: Int,
  policy: Policy,
) -> Bool {
  was_timely = outcome == :accepted and took_ms <= policy.timely_ms
  after.standing.history == before.standing.history + [was_timely]
    and after.attempts == (if outcome == :accepted { 0 } else { before.attempts })
    and after.used_share == max(before.used_share - timeout_ms + took_ms, 0)
}

// Closes the call, if any, that a crash cut off. Its event will be sent again. The call uses none
// of the partner's share, unless the one before was cut off too: a stalled partner could otherwise
// keep a sender for free on a worker that keeps crashing.
pub fn Account.recover(edit self, policy: Policy) {
  claim has_recovered(old self, self, policy)

  if not @is_in_call { return }
  if not @was_cut_off { @forgive(@timeout_ms(policy)) }
  @standing.record_cut_off()
  @is_in_call = false
  @was_cut_off = true
}

// What a crash does to an account. It changes nothing unless a call was open.
pub spec fn has_recovered(before: Account, after: Account, policy: Policy) -> Bool {
  if not before.is_in_call { return identical(after, before) }
  timeout_ms = given_timeout(before, policy)
  used_ms = if before.was_cut_off { timeout_ms } else { 0 }
  after.used_share == max(before.used_share - timeout_ms + used_ms, 0)
    and after.was_cut_off
    and not after.is_in_call
    and identical(after.backlog, before.backlog)
    and after.delivered == before.delivered
    and after.attempts == before.attempts
    and after.ready_at == before.ready_at
    and after.own_timeout_ms == before.own_timeout_ms
    and after.standing.lane == before.standing.lane
    and after.standing.strikes == before.standing.strikes
    and identical(after.standing.since_strike, before.standing.since_strike)
    and after.standing.history == before.standing.history + [false]
}

// Follows a call from its start to a crash, for the claims' sake. The program doesn't run this.
pub fn share_after_cut_off(account: Account, policy: Policy, caught_up_ms: Int) -> Int {
  require account.used_share <= policy.timeout_ms(account.standing.lane.pool)

  // The partner is left as if it hadn't been called, unless its call before was cut off too.
  claim if not account.was_cut_off { result == max(account.used_share - caught_up_ms, 0) }
  claim if account.was_cut_off {
    result == max(account.used_share + given_timeout(account, policy) - caught_up_ms, 0)
  }

  var called = copy account
  _ = called.begin_call(policy)
  called.forgive(caught_up_ms)
  called.recover(policy)
  called.used_share
}
