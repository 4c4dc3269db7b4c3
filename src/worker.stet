// The rules that each delivery worker follows, in either pool.
//
// A worker uses no ports. Its host tells it what has happened and carries out what it returns. The
// host has to save `custodies` before it does so.
import ./accounts { Account, Event }
import ./custody { Custody }
import ./lanes { Lane, Outcome }
import ./policy { Policy, Time }
import ./protocol { Call, PartnerId, WorkerId }

pub type Worker {
  pub readonly id: WorkerId,
  policy: Policy,
  custodies: Map<PartnerId, Custody> = Map(),
  calls: Map<PartnerId, Call> = Map(),  // The open calls, each of which occupies a sender.
}
  // A worker holds only partners of its own pool, and calls only those that it holds. So no slow
  // partner ever occupies a fast worker's sender.
  claim every _, custody in @custodies {
    if custody.place is :held(account) { account.standing.lane.pool == @id.pool }
  }
  claim every partner, call in @calls {
    call.partner == partner
      and @custodies.get(partner) is some(custody)
      and custody.place is :held(account)
      and account.is_in_call
      and account.standing.lane == call.lane
  }
  claim @calls.size <= @policy.senders(@id.pool)
  claim @calls.values().count(call => call.lane == :trial) <= @policy.trial_senders

pub fn Worker.new(id: WorkerId, policy: Policy) -> Worker { Worker { id, policy } }

// Makes this worker the partner's home in its pool. A partner starts in the fast one.
pub fn Worker.enroll(edit self, partner: PartnerId) {
  require not @custodies.has(partner)

  custody = if @id.pool == :fast { Custody.holding(Account.new()) } else { Custody.empty() }
  @custodies[partner] = custody
}

// Returns none unless this worker holds the partner.
pub fn Worker.account(self, partner: PartnerId) -> read Account? {
  (try @custodies.get(partner)).account()
}

// Returns how many of the partner's events are now stored, or none if it isn't held here.
fn Worker.store(edit self, partner: PartnerId, events: [Event]) -> Int? {
  edit account = try (try @custodies.get(partner)).account()
  for event in events { account.store(event) }
  account.stored()
}

fn Worker.has_free_sender(self) -> Bool { @calls.size < @policy.senders(@id.pool) }

fn Worker.has_trial_sender(self) -> Bool {
  claim result == (@calls.values().count(call => call.lane == :trial) < @policy.trial_senders)

  @calls.count((_, call) => call.lane == :trial) < @policy.trial_senders
}

fn is_ready(account: Account, has_trial_sender: Bool, now: Time) -> Bool {
  account.is_waiting()
    and account.ready_at <= now
    and (has_trial_sender or account.standing.lane != :trial)
}

// Returns the ready partner with the least used share. Of several, it's the one that has been ready
// longest.
fn Worker.next_in_line(self, has_trial_sender: Bool, now: Time) -> PartnerId? {
  claim if result is some(partner) {
    @account(partner) is some(chosen) and is_ready(chosen, has_trial_sender, now)
  }

  claim every _, custody in @custodies {
    if custody.place is :held(other) and is_ready(other, has_trial_sender, now) {
      result is some(partner)
        and @account(partner) is some(chosen)
        and chosen.used_share <= other.used_share
    }
  }

  var best: PartnerId? = none, best_rank = (0, 0)
  for partner, custody in @custodies {
    invariant if best is some(leader) {
      @account(leader) is some(chosen)
        and is_ready(chosen, has_trial_sender, now)
        and chosen.used_share == best_rank.0
    }

    invariant every seen, kept in @custodies {
      if not _rest.has(seen) and kept.place is :held(other) {
        if is_ready(other, has_trial_sender, now) {
          best is not none and best_rank.0 <= other.used_share
        }
      }
    }

    if custody.place is :held(account) and is_ready(account, has_trial_sender, now) {
      rank = (account.used_share, account.ready_at)
      if best is none or rank < best_rank {
        best = partner
        best_rank = rank
      }
    }
  }

  best
}

// Gives a free sender to the partner that's next in line, if there are both.
fn Worker.start_call(edit self, now: Time) -> Call? {
  // The call is for the partner's first undelivered event.
  claim if result is some(call) {
    call.lane.pool == @id.pool
      and (old self).account(call.partner) is some(account)
      and call.event.number == account.delivered + 1
      and call.attempt == account.attempts + 1
  }

  if not @has_free_sender() { return none }
  has_trial_sender = @has_trial_sender()
  partner = try @next_in_line(has_trial_sender, now)

  // Used shares are measured from the partner that was served last, which is now this one.
  lead = @account(partner)?.used_share else panic("the next in line is held")
  forgive_all(edit @custodies, lead)

  edit account = held(edit @custodies, partner)
  if has_trial_sender and account.standing.is_due_a_trial(now) { account.begin_trial(now) }
  timeout_ms = @policy.timeout_ms(@id.pool)
  event = account.begin_call(timeout_ms)
  lane = account.standing.lane
  call = Call { partner, event, attempt: account.attempts, lane, started: now, timeout_ms }
  @calls[partner] = call
  call
}

// Frees the call's sender. If the partner now belongs in the other pool, it's given up in the same
// step, so that a crash can't leave it here.
fn Worker.end_call(edit self, partner: PartnerId, outcome: Outcome, now: Time) -> Lane {
  call = @calls.swap_remove(partner) else panic("the call is open")
  edit custody = @custodies.get(partner) else panic("a partner in a call is enrolled")
  edit account = custody.account() else panic("a partner in a call is held")
  account.end_call(outcome, min(now, call.deadline()) - call.started, call.timeout_ms, @policy, now)
  lane = account.standing.lane
  if lane.pool != @id.pool { custody.give_up() }
  lane
}

fn held(edit custodies: Map<PartnerId, Custody>, partner: PartnerId) -> edit Account {
  edit custody = custodies.get(partner) else panic("the partner is enrolled")
  custody.account() else panic("the partner is held")
}

fn forgive_all(edit custodies: Map<PartnerId, Custody>, ms: Int) {
  for _, edit custody in custodies {
    if edit custody.account() is some(account) { account.forgive(ms) }
  }
}
