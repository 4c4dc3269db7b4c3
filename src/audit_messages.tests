// The audit's rules for what a message tells its receiver, and for counting those that are lost.
import ./audit_model { Auditor, Serving, pool_of }
import ./protocol { Envelope, MessageKind, Node }

pub fn follow_arrival(edit auditor: Auditor, envelope: Envelope) {
  if auditor.loses(envelope) {
    auditor.is_loss_due = true
    auditor.lost_messages += 1
    if envelope.message is :handover(handover) {
      count_lost_handover(edit auditor, envelope.partner, handover.move)
    }

    return
  }

  edit partner = auditor.partners[envelope.partner]
  match envelope.message {
    :events(events) => {
      // No event comes too late to compete for the senders that are given out in its millisecond.
      expect auditor.last_called.get(envelope.to) != auditor.now
      if partner.keeper != envelope.to { return }
      for event in events.value {
        if event.number == partner.stored_at.size + 1 { partner.stored_at.push(auditor.now) }
      }
    }
    :stored(count) => {
      expect count <= partner.stored_at.size
      partner.confirmed = max(partner.confirmed, count)
    }
    :receipt(move) => {
      pool = pool_of(envelope.to)
      if partner.seats[pool].worker != envelope.to or partner.seats[pool].is_shelved { return }
      if partner.unreceipted.get(pool) == move { partner.unreceipted.swap_remove(pool) }
    }
    :handover(_) => {}
    :order(order) => {
      edit seat = partner.seats[pool_of(envelope.to)]
      if order < seat.order { return }

      seat = Serving { ..seat, worker: envelope.to, order, is_shelved: false }
      if pool_of(envelope.to) == partner.lane.pool and partner.cut_off_until is some(until) {
        if auditor.now > until { partner.cut_off_until = none }
      }
    }
    :obeyed(order) => {
      edit seat = partner.seats[pool_of(envelope.from)]
      if seat.unanswered == order { seat.unanswered = none }
    }
  }
}

// The journal logs a loss as the message is sent, or else when it's due, which has been counted.
pub fn follow_loss(edit auditor: Auditor, id: Size, node: Node, kind: MessageKind) {
  if replace(edit auditor.is_loss_due, false) { return }

  auditor.lost_messages += 1
  if kind == :handover {
    count_lost_handover(edit auditor, id, auditor.partners[id].unreceipted[pool_of(node)])
  }
}

// A late repeat of an earlier handover is a lost message, but doesn't hold up the current move.
fn count_lost_handover(edit auditor: Auditor, id: Size, move: Int) {
  edit partner = auditor.partners[id]
  if partner.is_between_pools() and move == partner.moves {
    partner.last_change().lost_handovers += 1
  }
}
