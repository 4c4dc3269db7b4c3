// A proof that a partner has exactly one keeper, under any crash, and any loss, delay or repeat of
// messages.
//
// A Pair is one partner's two workers, running the real Worker code, with every message about it
// that was ever sent. Its methods are all that a host can do to them, at any times and in any
// order. A message stays for good, so it may arrive at any later time, many times or never. The
// program doesn't run this module.
import ./policy { Policy, Pool, Time }
import ./protocol { Call, Effect, Envelope, PartnerId }
import ./worker { Worker }

// Each step happens at `near`, and `turn` swaps the two.
pub type Pair { partner: PartnerId, near: Worker, far: Worker, effects: List<Effect> = [] }
  claim is_home(@near, @far.policy, @partner) and is_home(@far, @near.policy, @partner)
  claim @near.id.pool != @far.id.pool

  // The partner is never served by both workers.
  claim not (holds(@near, @partner) and holds(@far, @partner))

  // It's never dropped: one of them serves it, or is repeating a handover that the other will take.
  claim holds(@near, @partner)
    or holds(@far, @partner)
    or is_passing(@near, @far, @partner)
    or is_passing(@far, @near, @partner)
  claim if holds(@near, @partner) or holds(@far, @partner) {
    @near.custodies[@partner].last_move == @far.custodies[@partner].last_move
  }
  claim every i in 0..@effects.size {
    if @effects[i] is :send(envelope) and envelope.partner == @partner {
      agrees(envelope, @near, @far) and agrees(envelope, @far, @near)
    }
  }

spec fn is_home(side: Worker, policy: Policy, partner: PartnerId) -> Bool {
  side.custodies.has(partner) and side.id == protocol.home(partner, side.id.pool, policy)
}

spec fn holds(side: Worker, partner: PartnerId) -> Bool {
  side.custodies.get(partner) is some(custody) and custody.place is :held(_)
}

spec fn is_passing(giver: Worker, taker: Worker, partner: PartnerId) -> Bool {
  giver.custodies.get(partner) is some(given)
    and taker.custodies.get(partner) is some(taken)
    and given.place is :leaving(_)
    and given.last_move == taken.last_move + 1
}

// Of all the handovers that were ever sent to `side`, it would take only the current one. And it's
// sent a receipt only for a move that the other has taken.
spec fn agrees(envelope: Envelope, side: Worker, other: Worker) -> Bool {
  if envelope.to != :worker(side.id) { return true }
  here = side.custodies.get(envelope.partner) else return false
  there = other.custodies.get(envelope.partner) else return false
  match envelope.message {
    :receipt(move) => move <= there.last_move
    :handover(handover) => envelope.from == :worker(other.id)
      and handover.move <= there.last_move
      and if handover.move > here.last_move {
        there.place is :leaving(current) and identical(current, handover)
      }
    :events(_) | :stored(_) => true
  }
}

fn home_of(partner: PartnerId, pool: Pool, policy: Policy) -> Worker {
  var home = Worker.new(protocol.home(partner, pool, policy), policy)
  home.enroll(partner)
  home
}

pub fn Pair.new(partner: PartnerId, policy: Policy) -> Pair {
  Pair { partner, near: home_of(partner, :fast, policy), far: home_of(partner, :slow, policy) }
}

pub fn Pair.turn(edit self) { swap(edit @near, edit @far) }

pub fn Pair.act(edit self, now: Time) {
  // Whatever it sends about the partner goes to the other worker.
  claim every i in old @effects.size..@effects.size {
    if @effects[i] is :send(envelope) and envelope.partner == @partner {
      envelope.to == :worker(@far.id)
    }
  }

  @near.act(now, edit @effects)
}

pub fn Pair.hear_reply(edit self, call: Call, is_accepted: Bool, now: Time) {
  @near.hear_reply(call, is_accepted, now, edit @effects)
}

pub fn Pair.crash_and_restart(edit self, now: Time) { @near.restart(now) }

pub fn Pair.deliver(edit self, which: Size, now: Time) {
  // An account that's taken over is the very one that the other worker gave up last.
  claim if not holds(old @near, @partner) and @near.custodies[@partner].place is :held(account) {
    @far.custodies[@partner].place is :leaving(current)
      and identical(account, current.account.value)
  }

  // A worker that's serving the partner never has its work replaced.
  claim if holds(old @near, @partner)
      and (old @effects).get(which) is some(:send(envelope))
      and envelope.message is :handover(_) {
    identical(@near.custodies[@partner], (old @near).custodies[@partner])
  }

  some(:send(envelope)) = @effects.get(which) else return
  if envelope.partner == @partner and envelope.to == :worker(@near.id) {
    @near.receive(envelope, now, edit @effects)
  }
}

// The workers have other partners too, about which anything at all may arrive.
pub fn Pair.enroll_another(edit self, other: PartnerId) { @near.enroll(other) }

pub fn Pair.hear_of_another(edit self, envelope: Envelope, now: Time) {
  if envelope.partner != @partner { @near.receive(envelope, now, edit @effects) }
}
