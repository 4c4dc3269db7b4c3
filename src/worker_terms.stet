// The terms in which the worker's claims are stated. They use none of the helpers that its code
// does.
part of worker

// Whether the partner is ready, and a sender that it may use is free.
pub spec fn Worker.could_call(self, partner: PartnerId, now: Time) -> Bool {
  senders = if @id.pool == :fast { @policy.fast_senders } else { @policy.slow_senders }
  trials = @calls.values().count(call => call.lane == :trial)
  @custodies.get(partner) is some(custody)
    and custody.place is :held(account)
    and account.backlog.size > 0
    and not account.is_in_call
    and account.ready_at <= now
    and @calls.size < senders
    and (account.standing.lane != :trial or trials < @policy.trial_senders)
}

spec fn Worker.is_next(self, partner: PartnerId, now: Time) -> Bool {
  @could_call(partner, now) and every rival: PartnerId {
    if @could_call(rival, now) {
      @custodies[partner].place is :held(chosen)
        and @custodies[rival].place is :held(other)
        and (chosen.used_share, chosen.ready_at, partner)
          <= (other.used_share, other.ready_at, rival)
    }
  }
}

spec fn is_forgiven(before: Custody, after: Custody, ms: Int) -> Bool {
  :held(was) = before.place else return identical(before, after)
  after.place is :held(account)
    and account.used_share == max(was.used_share - ms, 0)
    and account.delivered == was.delivered
    and identical(account.backlog, was.backlog)
    and account.attempts == was.attempts
    and account.ready_at == was.ready_at
    and account.is_in_call == was.is_in_call
    and account.standing.lane == was.standing.lane
    and account.own_timeout_ms == was.own_timeout_ms
}

spec fn adds_only_notes(before: [Effect], after: [Effect]) -> Bool {
  before.is_prefix_of(after) and every i in before.size..after.size { after[i] is :note(_, _) }
}

// What a step that brings no message may do to a custody: work on the account, and give it up.
pub spec fn is_kept_or_given_up(before: Custody, after: Custody) -> Bool {
  if before.place is not :held(_) { return identical(after, before) }
  match after.place {
    :held(_) => after.last_move == before.last_move
    :leaving(_) => after.last_move == before.last_move + 1
    :elsewhere => false
  }
}

pub spec fn Worker.follows(self, before: Worker) -> Bool {
  every partner: PartnerId {
    @custodies.has(partner) == before.custodies.has(partner)
      and if before.custodies.get(partner) is some(custody) {
        is_kept_or_given_up(custody, @custodies[partner])
      }
  }
}

// Whether this carries the handover that's on disk, to the partner's worker in the other pool.
pub spec fn Worker.is_handing_over(self, envelope: Envelope, postings: Postings) -> Bool {
  (pool, workers) = if @id.pool == :fast {
    (Pool.slow, @policy.slow_workers)
  } else {
    (Pool.fast, @policy.fast_workers)
  }

  posting = postings.latest.get(Seat { partner: envelope.partner, pool })
  envelope.from == :worker(@id)
    and envelope.to is :worker(to)
    and to.pool == pool
    and to.number == (posting?.worker_number else (envelope.partner % workers + 1))
    and envelope.message is :handover(handover)
    and @custodies.get(envelope.partner) is some(custody)
    and custody.place is :leaving(saved)
    and identical(handover, saved)
}

spec fn Worker.is_leaving(self, partner: PartnerId) -> Bool {
  @custodies.get(partner) is some(custody) and custody.place is :leaving(_)
}

spec fn sends_about(partner: PartnerId, effects: [Effect], from: Int) -> Bool {
  any i in 0..effects.size {
    i >= from and effects[i] is :send(envelope) and envelope.partner == partner
  }
}

spec fn Worker.has_scheduled_new_handovers(self, before: Worker, now: Time) -> Bool {
  every partner: PartnerId {
    if @is_leaving(partner) {
      @resend_at.get(partner)
        == if before.is_leaving(partner) { before.resend_at.get(partner) } else { now }
    }
  }
}

// What a message does to the custody of the partner that it's about.
pub spec fn has_received(before: Custody, after: Custody, message: Message) -> Bool {
  match message {
    :events(events) if before.place is :held(was) => {
      after.place is :held(account)
        and has_stored_from(was, account, events)
        and after.last_move == before.last_move
    }
    :handover(handover) if handover.move > before.last_move => {
      after.place is :held(account)
        and identical(account, handover.account.value)
        and after.last_move == handover.move
    }
    :receipt(move) if before.place is :leaving(_) and move == before.last_move => {
      after.place is :elsewhere and after.last_move == move
    }
    else => identical(after, before)
  }
}

// An answer goes back to the sender, and tells it only what's on disk.
pub spec fn Worker.is_answer(self, answer: Envelope, asked: Envelope) -> Bool {
  custody = @custodies.get(asked.partner) else return false
  answer.from == :worker(@id)
    and answer.to == asked.from
    and answer.partner == asked.partner
    and match answer.message {
      :stored(count) => asked.message is :events(_)
        and custody.place is :held(account)
        and count == account.delivered + account.backlog.size
      :receipt(move) =>
        asked.message is :handover(handover) and move == handover.move and move <= custody.last_move
      else => false
    }
}

// Whether `after` has the events of `before`, apart from the first `delivered`, and its timeout.
pub spec fn has_events_of(before: Account, after: Account, delivered: Int) -> Bool {
  delivered >= 0
    and after.own_timeout_ms == before.own_timeout_ms
    and after.delivered == before.delivered + delivered
    and after.backlog.size == before.backlog.size - delivered
    and every i in 0..after.backlog.size {
      after.backlog.events[i] == before.backlog.events[i + delivered]
    }
}

// Whether no backlog has changed, except that `accepter`'s has lost its first event.
pub spec fn Worker.keeps_events(self, before: Worker, accepter: PartnerId?) -> Bool {
  every partner, custody in before.custodies {
    if custody.saved() is some(was) {
      @custodies.get(partner) is some(kept)
        and kept.saved() is some(account)
        and has_events_of(was, account, if accepter == partner { 1 } else { 0 })
    }
  }
}

pub spec fn Worker.keeps_shares(self, before: Worker) -> Bool {
  every partner, custody in before.custodies {
    if custody.saved() is some(was) {
      @custodies.get(partner) is some(kept)
        and kept.saved() is some(account)
        and account.used_share == was.used_share
    }
  }
}

pub spec fn Worker.is_in_call(self, partner: PartnerId) -> Bool { @calls.has(partner) }

// Whether the backlog has only grown, by some of the events that were offered.
pub spec fn has_stored_from(before: Account, after: Account, offered: [Event]) -> Bool {
  after.delivered == before.delivered
    and after.own_timeout_ms == before.own_timeout_ms
    and after.backlog.size >= before.backlog.size
    and every i in 0..after.backlog.size {
      if i < before.backlog.size {
        after.backlog.events[i] == before.backlog.events[i]
      } else {
        offered.has(after.backlog.events[i])
      }
    }
}

// Whether a reply to this call would still count.
pub spec fn Worker.is_awaiting(self, call: Call, now: Time) -> Bool {
  @calls.get(call.partner) == call and now <= call.started + call.timeout_ms
}

pub spec fn Worker.has_no_overdue_call(self, now: Time) -> Bool {
  every _, call in @calls { now < call.started + call.timeout_ms }
}

// What a change of worker does to a custody: nothing, except to close a call that was cut off.
pub spec fn is_passed_on(before: Custody, after: Custody, policy: Policy) -> Bool {
  :held(was) = before.place else return identical(after, before)
  after.last_move == before.last_move
    and after.place is :held(account)
    and accounts.has_recovered(was, account, policy)
}

pub spec fn Worker.keeps_others(self, before: Worker, partner: PartnerId) -> Bool {
  every other: PartnerId {
    if other != partner {
      identical(@custodies.get(other), before.custodies.get(other))
        and @calls.get(other) == before.calls.get(other)
    }
  }
}
