// The rules that each delivery worker follows, in either pool.
//
// A worker uses no ports. Its host tells it what has happened, and then calls `run_timers` and
// `start_calls`, which it also does at `next_wake`. The host has to save `custodies` and `calls`
// before it carries out any effects. Nothing else survives a crash, and a saved call then only says
// what was cut off.
//
// This file has its state, its timers and the ends of its calls. worker_senders gives out its
// senders, and worker_messages talks to the other nodes.
part worker_messages, worker_senders, worker_terms

import ./accounts { Account, Event }
import ./custody { Custody, Handover }
import ./lanes { Outcome }
import ./policy { Period, Policy, Pool, Time }
import ./postings { Postings, Seat }
import ./protocol { Call, Carried, Effect, Envelope, Message, PartnerId, WorkerId }

pub type Worker {
  pub readonly id: WorkerId,
  pub readonly policy: Policy,
  pub readonly custodies: Map<PartnerId, Custody> = Map(),
  calls: Map<PartnerId, Call> = Map(),      // The open calls, each of which occupies a sender.
  resend_at: Map<PartnerId, Time> = Map(),  // When to repeat each handover.
}
  // A worker holds only partners of its own pool, and calls only those that it holds. So no slow
  // partner ever occupies a fast worker's sender.
  claim every _, custody in @custodies {
    if custody.place is :held(account) { account.standing.lane.pool == @id.pool }
  }
  claim every partner, call in @calls {
    call.partner == partner
      and @custodies.get(partner) is some(custody)
      and custody.place is :held(account)
      and account.is_in_call
      and account.backlog.events.get(0) == call.event
      and account.standing.lane == call.lane
      and call.timeout_ms == accounts.given_timeout(account, @policy)
  }
  claim every _, call in @calls { (@id.pool == :fast) == (call.lane == :fast) }
  claim @calls.size <= if @id.pool == :fast { @policy.fast_senders } else { @policy.slow_senders }
  claim @calls.values().count(call => call.lane == :trial) <= @policy.trial_senders

  // No call is given longer than its partner's own timeout, and no fast one longer than the pool's.
  claim every partner, call in @calls {
    if @custodies.get(partner) is some(custody) and custody.place is :held(account) {
      account.own_timeout_ms == 0 or call.timeout_ms <= account.own_timeout_ms
    }
  }
  claim every _, call in @calls {
    @id.pool == :slow or call.timeout_ms <= @policy.fast_timeout_ms
  }

  // No partner is kept waiting for a call that isn't open.
  claim every partner, custody in @custodies {
    if custody.saved() is some(account) and account.is_in_call { @calls.has(partner) }
  }

  // Until a handover is known to have arrived, it has a time at which it'll be sent again.
  claim every partner, custody in @custodies {
    if custody.place is :leaving(_) { @resend_at.has(partner) }
  }
  claim every method { @id == old @id and @policy == old @policy }

pub fn Worker.new(id: WorkerId, policy: Policy) -> Worker { Worker { id, policy } }

// Makes this worker the partner's home in its pool. A partner starts in the fast one.
pub fn Worker.enroll(edit self, partner: PartnerId, own_timeout_ms: Period?) {
  require not @custodies.has(partner)

  custody = if @id.pool == :fast {
    Custody.holding(Account.new(own_timeout_ms))
  } else {
    Custody.empty()
  }

  @custodies[partner] = custody
}

// Gives up all that's saved about a partner, so that another worker of the pool can adopt it.
// Returns none while a call may still be open. One that's saved as open after its timeout was cut
// off by a crash.
pub fn Worker.release(edit self, partner: PartnerId, now: Time) -> Custody? {
  claim (result is none) == any call: Call {
    call.partner == partner and (old self).is_awaiting(call, now)
  }

  claim if result is some(custody) {
    not @custodies.has(partner)
      and (old @custodies).get(partner) is some(before)
      and is_passed_on(before, custody, @policy)
      and ((old self).is_in_call(partner) or identical(custody, before))
      and @keeps_others(old self, partner)
  } else {
    identical(self, old self)
  }

  if @calls.get(partner) is some(call) and now <= call.deadline() { return none }

  var custody = @custodies.swap_remove(partner) else panic("a worker releases only what it has")
  @calls.swap_remove(partner)
  @resend_at.swap_remove(partner)
  if edit custody.account() is some(account) { account.recover(@policy) }
  custody
}

// Takes a partner from a worker of the same pool, in a takeover or a return. It goes on where that
// one left off, even in the middle of a handover to the other pool.
pub fn Worker.adopt(edit self, partner: PartnerId, take custody: Custody, now: Time) {
  require not @custodies.has(partner)
  require match custody.place {
    :held(account) => account.standing.lane.pool == @id.pool and not account.is_in_call
    :leaving(handover) => not handover.account.is_in_call
    :elsewhere => true
  }

  claim @custodies.get(partner) is some(kept) and identical(kept, old custody)
  claim @keeps_others(old self, partner)
  claim if @is_leaving(partner) { @resend_at[partner] == now }

  if custody.place is :leaving(_) { @resend_at[partner] = now }
  @custodies[partner] = custody
}

// Returns none unless this worker holds the partner.
pub fn Worker.account(self, partner: PartnerId) -> read Account? {
  (try @custodies.get(partner)).account()
}

// Takes a partner's reply. One that comes after its call has timed out or been cut off is ignored.
pub fn Worker.hear_reply(
  edit self,
  call: Call,
  is_accepted: Bool,
  now: Time,
  edit effects: List<Effect>,
) {
  claim @follows(old self) and adds_only_notes(old effects, effects)

  // An event leaves a backlog just when the partner accepts the open call that carries it.
  spec is_delivery = is_accepted and (old self).is_awaiting(call, now)
  claim @keeps_events(old self, if is_delivery { call.partner } else { none })

  // A reply at the very limit uses the whole timeout that the call was charged.
  claim if now == call.started + call.timeout_ms { @keeps_shares(old self) }
  claim if (old self).is_awaiting(call, now) { not @is_in_call(call.partner) }

  // A handover is due as soon as the partner is given up.
  claim @has_scheduled_new_handovers(old self, now)

  if @calls.get(call.partner) != call or now > call.deadline() { return }
  @end_call(call.partner, if is_accepted { :accepted } else { :refused }, now, edit effects)
}

// Ends the calls that have timed out, and sends the handovers that are due.
pub fn Worker.run_timers(edit self, postings: Postings, now: Time, edit effects: List<Effect>) {
  claim (old effects).is_prefix_of(effects)
  claim @follows(old self) and @keeps_events(old self, none)

  // It leaves no call open whose time is up. Each has used the whole timeout that it was charged.
  claim @has_no_overdue_call(now) and @keeps_shares(old self)
  claim every partner, open in @calls { (old @calls).get(partner) == open }

  // Each handover that's new or due is sent, and is due again after `resend_ms`.
  claim every partner: PartnerId {
    if @is_leaving(partner) {
      if (old self).is_leaving(partner) and (old @resend_at)[partner] > now {
        @resend_at[partner] == (old @resend_at)[partner]
      } else {
        @resend_at[partner] == now + @policy.resend_ms
          and sends_about(partner, effects, old effects.size)
      }
    }
  }

  // It sends nothing else, and makes no call.
  claim every i in old effects.size..effects.size {
    match effects[i] {
      :send(envelope) => @is_handing_over(envelope, postings)
      :call(_) => false
      :note(_, _) => true
    }
  }

  overdue = @calls.values().filter(call => call.deadline() <= now)
  for done, call in overdue {
    invariant every _, open in @calls {
      now < open.started + open.timeout_ms or overdue[done..].has(open)
    }

    invariant @follows(old self) and @has_scheduled_new_handovers(old self, now)
    invariant @keeps_events(old self, none) and adds_only_notes(old effects, effects)
    invariant @keeps_shares(old self)
    invariant every partner, open in @calls { (old @calls).get(partner) == open }

    @end_call(call.partner, :timed_out, now, edit effects)
  }

  @send_handovers(postings, now, edit effects)
}

// When there will next be something to do, if nothing arrives first. Ask after `start_calls`.
pub fn Worker.next_wake(self, now: Time) -> Time? {
  // The worker doesn't sleep through a resend, a timeout or a moment when it could make a call.
  claim every _, due in @resend_at { result is some(at) and at <= due }
  claim every _, call in @calls { result is some(at) and at <= call.started + call.timeout_ms }
  claim every partner: PartnerId, later: Time {
    if @could_call(partner, later) and not @could_call(partner, now) {
      result is some(at) and at <= later
    }
  }

  var wake: Time? = none
  for _, call in @calls { wake = protocol.earlier(wake, call.deadline()) }
  for _, at in @resend_at { wake = protocol.earlier(wake, at) }
  if not @has_free_sender() { return wake }

  for _, custody in @custodies {
    if custody.place is :held(account) and account.is_waiting() and account.ready_at > now {
      wake = protocol.earlier(wake, account.ready_at)
    }
  }

  wake
}

// Starts again after a crash, from what was on disk.
pub fn Worker.restart(edit self, now: Time) {
  claim @follows(old self) and @keeps_events(old self, none)
  claim every partner: PartnerId {
    if @is_leaving(partner) { @resend_at[partner] == now }
  }

  // Each account that it holds is recovered, by the timeout that its calls have.
  claim every partner, custody in old @custodies {
    if custody.place is :held(before) {
      @custodies[partner].place is :held(after) and accounts.has_recovered(before, after, @policy)
    }
  }

  @calls.clear()
  @resend_at.clear()
  for partner, edit custody in @custodies {
    invariant every seen, kept in @custodies {
      if not _rest.has(seen) and kept.place is :leaving(_) { @resend_at.get(seen) == now }
    }

    invariant every seen, kept in @custodies {
      if kept.saved() is some(account) and account.is_in_call {
        _rest.has(seen) and kept.place is :held(_)
      }
    }

    invariant every seen, was in old @custodies {
      if not _rest.has(seen) and was.place is :held(before) {
        @custodies[seen].place is :held(after) and accounts.has_recovered(before, after, @policy)
      }
    }

    if edit custody.account() is some(account) { account.recover(@policy) }
    if custody.place is :leaving(_) { @resend_at[partner] = now }
  }
}

// Frees the call's sender. If the partner now belongs in the other pool, it's given up in the same
// step, so that a crash can't leave it here.
fn Worker.end_call(
  edit self,
  partner: PartnerId,
  outcome: Outcome,
  now: Time,
  edit effects: List<Effect>,
) {
  claim @follows(old self) and adds_only_notes(old effects, effects)
  claim @has_scheduled_new_handovers(old self, now)
  claim @keeps_events(old self, if outcome == :accepted { partner } else { none })

  // The call is timed from its start, and counts the same whether the partner stays or is moved.
  claim (old @calls).get(partner) is some(open)
    and (old @custodies)[partner].saved() is some(before)
    and @custodies[partner].saved() is some(after)
    and accounts.has_counted(
      before,
      after,
      outcome,
      min(now - open.started, open.timeout_ms),
      open.timeout_ms,
      @policy,
    )

  call = @calls.swap_remove(partner) else panic("the call is open")
  edit custody = enrolled(edit @custodies, partner)
  edit account = custody.account() else panic("a partner in a call is held")
  old_lane = call.lane
  account.end_call(outcome, min(now, call.deadline()) - call.started, @policy, now)
  effects.push(:note(partner, :ended(call, outcome)))

  lane = account.standing.lane
  if lane != old_lane { effects.push(:note(partner, :entered(lane))) }
  if lane.pool != @id.pool {
    effects.push(:note(partner, :gave_up(carried(account))))
    custody.give_up()
    @resend_at[partner] = now
  }
}

fn enrolled(edit custodies: Map<PartnerId, Custody>, partner: PartnerId) -> edit Custody {
  custodies.get(partner) else panic("the partner is this worker's")
}

fn held(edit custodies: Map<PartnerId, Custody>, partner: PartnerId) -> edit Account {
  enrolled(edit custodies, partner).account() else panic("the partner is held")
}

pub fn carried(account: Account) -> Carried {
  Carried {
    next_event: account.delivered + 1,
    backlog: account.backlog.size,
    attempts: account.attempts,
    used_share_ms: account.used_share,
  }
}
