// How a worker stores the outbox's events, and sends and takes handovers between the pools.
part of worker

pub fn Worker.receive(edit self, envelope: Envelope, now: Time, edit effects: List<Effect>) {
  claim every other: PartnerId {
    other == envelope.partner or identical(@custodies.get(other), (old @custodies).get(other))
  }

  claim (old effects).is_prefix_of(effects)
  claim if (old @custodies).get(envelope.partner) is some(before) {
    @custodies.get(envelope.partner) is some(after)
      and has_received(before, after, envelope.message)
  } else {
    identical(self, old self) and effects.size == old effects.size
  }

  // No message puts off a resend or ends a call.
  claim identical(self, Worker { ..old self, custodies: @custodies })

  // It makes no call, and sends nothing but an answer. Every handover for a partner of its own gets
  // one.
  claim every i in old effects.size..effects.size {
    match effects[i] {
      :send(answer) => @is_answer(answer, envelope)
      :call(_) => false
      :note(_, _) => true
    }
  }

  claim if envelope.message is :handover(_) and @custodies.has(envelope.partner) {
    sends_about(envelope.partner, effects, old effects.size)
  }

  // A keeper answers every offer, and stores the event that it needs next if that's in it.
  claim if envelope.message is :events(events)
      and (old @custodies).get(envelope.partner) is some(custody)
      and custody.place is :held(was) {
    sends_about(envelope.partner, effects, old effects.size)
      and @custodies[envelope.partner].place is :held(account)
      and every event in events.value {
        if event.number == was.stored() + 1 { account.stored() >= event.number }
      }
  }

  // The partner may have changed worker since this was sent, or have yet to get here.
  partner = envelope.partner
  if not @custodies.has(partner) { return }

  match envelope.message {
    :events(events) => if @store(partner, events, now) is some(count) {
      effects.push(@id.send(envelope.from, partner, :stored(count)))
    }
    :handover(handover) => {
      if @take_handover(partner, handover) {
        effects.push(:note(partner, :took_handover(carried(held(edit @custodies, partner)))))
      }

      // A repeat gets a receipt too, since the first one may have been lost.
      effects.push(@id.send(envelope.from, partner, :receipt(handover.move)))
    }
    :receipt(move) => enrolled(edit @custodies, partner).take_receipt(move)
    :stored(_) | :obeyed(_) => panic("only the outbox gets these answers")
    :order(_) => panic("an order is carried out on the shared storage")
  }
}

// Returns how many of the partner's events are now stored, or none if it isn't held here.
fn Worker.store(edit self, partner: PartnerId, events: [Event], now: Time) -> Int? {
  edit account = try enrolled(edit @custodies, partner).account()
  spec before = account
  for done, event in events {
    invariant has_stored_from(before, account, events)
    invariant every i in 0..done {
      events[i].number != before.stored() + 1 or account.stored() > before.stored()
    }

    account.store(event, now)
  }

  account.stored()
}

// Returns whether the handover was new.
fn Worker.take_handover(edit self, partner: PartnerId, handover: Handover) -> Bool {
  require handover.account.standing.lane.pool == @id.pool, not handover.account.is_in_call

  edit custody = enrolled(edit @custodies, partner)
  if custody.place is :held(_) and handover.move > custody.last_move {
    panic("a partner has one keeper")
  }

  custody.take_handover(handover)
}

fn Worker.send_handovers(edit self, postings: Postings, now: Time, edit effects: List<Effect>) {
  claim identical(self, Worker { ..old self, resend_at: @resend_at })
  claim (old effects).is_prefix_of(effects)
  claim every i in old effects.size..effects.size {
    effects[i] is :send(envelope) and @is_handing_over(envelope, postings)
  }

  claim every partner, at in old @resend_at {
    if @is_leaving(partner) {
      if at > now {
        @resend_at[partner] == at
      } else {
        @resend_at[partner] == now + @policy.resend_ms
          and sends_about(partner, effects, old effects.size)
      }
    }
  }

  other_pool = if @id.pool == :fast { Pool.slow } else { :fast }
  partners = @resend_at.keys()
  for done, partner in partners {
    invariant every seen, at in old @resend_at {
      if @is_leaving(seen) {
        if at > now or not partners[..done].has(seen) {
          @resend_at[seen] == at
        } else {
          @resend_at[seen] == now + @policy.resend_ms
            and sends_about(seen, effects, old effects.size)
        }
      }
    }

    :leaving(handover) = @custodies[partner].place else {
      @resend_at.swap_remove(partner)
      continue
    }

    if @resend_at[partner] > now { continue }
    other = postings.worker(Seat { partner, pool: other_pool }, @policy)
    effects.push(@id.send(:worker(other), partner, :handover(handover)))
    @resend_at[partner] = now + @policy.resend_ms
  }
}
