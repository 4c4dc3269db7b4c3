// How a worker shares its senders. Each free one goes to the ready partner with the least used
// share. As that call starts, all shares are lowered by the time that every busy partner has had.
part of worker

// Gives out the free senders. This lowers used shares, so a partner that's to leave goes first.
pub fn Worker.start_calls(edit self, now: Time, edit effects: List<Effect>) {
  claim (old effects).is_prefix_of(effects)
  claim @follows(old self) and @keeps_events(old self, none)

  // The calls that it makes are the ones that `start_call` chose, so each goes to the next in line.
  claim every i in old effects.size..effects.size {
    if effects[i] is :call(call) {
      any Worker.start_call(_, at, _) returned chosen { at == now and chosen == call }
    }
  }

  claim every Worker.start_call(_, _, _) returned chosen {
    if chosen is some(call) {
      any i in old effects.size..effects.size { effects[i] is :call(made) and made == call }
    }
  }

  claim if (old self).has_no_overdue_call(now) { @has_no_overdue_call(now) }

  // It leaves no sender idle that a partner could use.
  claim every partner: PartnerId { not @could_call(partner, now) }

  // It sends no message, and neither begins a handover nor puts one off.
  claim every i in old effects.size..effects.size { effects[i] is not :send(_) }
  claim identical(@resend_at, old @resend_at)
  claim every partner: PartnerId { @is_leaving(partner) == (old self).is_leaving(partner) }

  loop {
    invariant if (old self).has_no_overdue_call(now) { @has_no_overdue_call(now) }
    invariant @follows(old self) and identical(@resend_at, old @resend_at)
    invariant every partner: PartnerId { @is_leaving(partner) == (old self).is_leaving(partner) }
    invariant @keeps_events(old self, none) and (old effects).is_prefix_of(effects)
    invariant every i in old effects.size..effects.size { effects[i] is not :send(_) }
    invariant every Worker.start_call(_, _, _) returned chosen {
      if chosen is some(call) {
        any i in old effects.size..effects.size { effects[i] is :call(made) and made == call }
      }
    }

    call = @start_call(now, edit effects) else return
    effects.push(:call(call))
  }
}

// Gives a free sender to the partner that's next in line, if there are both.
fn Worker.start_call(edit self, now: Time, edit effects: List<Effect>) -> Call? {
  // The call is for the partner's first undelivered event.
  claim if result is some(call) {
    call.lane.pool == @id.pool
      and (old self).account(call.partner) is some(account)
      and call.event.number == account.delivered + 1
      and call.attempt == account.attempts + 1
  }

  // The partner is charged the call's timeout in advance, and no more.
  claim if result is some(call) {
    (old self).account(call.partner) is some(before)
      and @account(call.partner) is some(after)
      and 0 <= after.used_share - call.timeout_ms <= before.used_share
  }

  // It goes to the next in line, and there's none only if nobody could be called.
  claim if result is some(call) {
    (old self).is_next(call.partner, now)
  } else {
    identical(self, old self) and every partner: PartnerId { not @could_call(partner, now) }
  }

  claim adds_only_notes(old effects, effects)
  claim @follows(old self) and @keeps_events(old self, none)
  claim identical(@resend_at, old @resend_at)
  claim if (old self).has_no_overdue_call(now) { @has_no_overdue_call(now) }
  claim every partner: PartnerId { @is_leaving(partner) == (old self).is_leaving(partner) }

  if not @has_free_sender() { return none }
  has_trial_sender = @has_trial_sender()
  partner = try @next_in_line(has_trial_sender, now)

  caught_up = @new_zero(partner, now)
  forgive_all(edit @custodies, caught_up)

  edit account = held(edit @custodies, partner)
  if has_trial_sender and account.standing.is_due_a_trial(now) {
    account.begin_trial(now)
    effects.push(:note(partner, :entered(:trial)))
  }

  timeout_ms = account.timeout_ms(@policy)
  event = account.begin_call(@policy)
  lane = account.standing.lane
  call = Call { partner, event, attempt: account.attempts, lane, started: now, timeout_ms }
  @calls[partner] = call
  call
}

fn Worker.has_free_sender(self) -> Bool { @calls.size < @policy.senders(@id.pool) }

fn Worker.has_trial_sender(self) -> Bool {
  claim result == (@calls.values().count(call => call.lane == :trial) < @policy.trial_senders)

  @calls.count((_, call) => call.lane == :trial) < @policy.trial_senders
}

fn is_ready(account: Account, has_trial_sender: Bool, now: Time) -> Bool {
  // Nothing holds a partner back but its own open call, its retry's wait or the limit on trials.
  claim if has_trial_sender or account.standing.lane != :trial {
    result == (account.backlog.size > 0 and not account.is_in_call and account.ready_at <= now)
  }

  account.is_waiting()
    and account.ready_at <= now
    and (has_trial_sender or account.standing.lane != :trial)
}

// Returns the ready partner with the least used share. Of several, it's the one that has been ready
// longest, and then the one that's listed first.
fn Worker.next_in_line(self, has_trial_sender: Bool, now: Time) -> PartnerId? {
  claim if result is some(partner) {
    @account(partner) is some(chosen) and is_ready(chosen, has_trial_sender, now)
  }

  claim every rival, custody in @custodies {
    if custody.place is :held(other) and is_ready(other, has_trial_sender, now) {
      result is some(partner)
        and @account(partner) is some(chosen)
        and chosen.used_share <= other.used_share
        and if chosen.used_share == other.used_share {
          chosen.ready_at <= other.ready_at
            and if chosen.ready_at == other.ready_at { partner <= rival }
        }
    }
  }

  var best: PartnerId? = none, best_rank = (0, 0, 0)
  for partner, custody in @custodies {
    invariant if best is some(leader) {
      @account(leader) is some(chosen)
        and is_ready(chosen, has_trial_sender, now)
        and best_rank == (chosen.used_share, chosen.ready_at, leader)
    }

    invariant every seen, kept in @custodies {
      if not _rest.has(seen) and kept.place is :held(other) {
        if is_ready(other, has_trial_sender, now) {
          best is not none and best_rank <= (other.used_share, other.ready_at, seen)
        }
      }
    }

    if custody.place is :held(account) and is_ready(account, has_trial_sender, now) {
      rank = (account.used_share, account.ready_at, partner)
      if best is none or rank < best_rank {
        best = partner
        best_rank = rank
      }
    }
  }

  best
}

// The new zero for all shares, which is the least that any busy partner has used by now. Partners
// in a call count too, or one with short calls would lose its due each time that another went past.
//
// They count as at most one timeout of the pool behind `next`, whatever anyone's own timeout is.
// With no limit, time that they spent idle would add up for as long as their calls overlap.
fn Worker.new_zero(self, next: PartnerId, now: Time) -> Int {
  var least = @used_share(next)
  for partner, call in @calls {
    least = min(least, @used_share(partner) - (call.deadline() - now))
  }

  max(least, max(@used_share(next) - @policy.timeout_ms(@id.pool), 0))
}

fn Worker.used_share(self, partner: PartnerId) -> Int {
  @account(partner)?.used_share else panic("a busy partner is held")
}

fn forgive_all(edit custodies: Map<PartnerId, Custody>, ms: Int) {
  claim every partner: PartnerId { custodies.has(partner) == (old custodies).has(partner) }
  claim every partner, custody in custodies { is_forgiven((old custodies)[partner], custody, ms) }

  for _, edit custody in custodies {
    if edit custody.account() is some(account) { account.forgive(ms) }
  }
}
