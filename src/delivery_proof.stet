// A proof that a partner has exactly one keeper and loses no event, under any crash, and any loss,
// delay or repeat of messages.
//
// A Route is the outbox and the worker of each pool that has one partner's custody, running their
// real code, with every message that they ever sent. Its methods are all that a host can do to
// them, at any times and in any order. A message stays for good, so it may arrive at any later
// time, many times or never. src/fleet.stet shows that no other worker has the custody. The program
// doesn't run this module.
import ./accounts { Account, Event }
import ./custody { Custody }
import ./outbox { Outbox }
import ./policy { Period, Policy, Pool, Time }
import ./postings { Postings, Seat }
import ./protocol { Call, Effect, Envelope, Message, Node, PartnerId, WorkerId }
import ./worker { Worker }

// A worker's step happens at `near`, and `turn` swaps the two.
pub type Route {
  partner: PartnerId,
  own_timeout_ms: Period?,
  outbox: Outbox,
  near: Worker,
  far: Worker,
  effects: List<Effect> = [],
  published: List<Event> = [],

  // The event of each call that the partner accepted in time.
  accepted: ProofOnly<List<Event>> = proof_only([]),
}
  claim @near.custodies.has(@partner) and @far.custodies.has(@partner)
  claim @near.id.pool != @far.id.pool

  // The partner is never served by both workers.
  claim not (holds(@near, @partner) and holds(@far, @partner))

  // It's never dropped: one of them serves it, or is repeating a handover that the other will take.
  claim holds(@near, @partner)
    or holds(@far, @partner)
    or is_passing(@near, @far, @partner)
    or is_passing(@far, @near, @partner)
  claim if holds(@near, @partner) or holds(@far, @partner) {
    @near.custodies[@partner].last_move == @far.custodies[@partner].last_move
  }
  claim every i in 0..@effects.size {
    if @effects[i] is :send(envelope) and envelope.partner == @partner {
      agrees(envelope, @near, @far) and agrees(envelope, @far, @near)
    }
  }

  // None is lost: each event has been accepted, or else it's in the backlog or still in the outbox.
  // And those that were accepted are the first ones, in order and once each.
  claim current(@near, @far, @partner) is some(account)
    and @outbox.feeds.get(@partner) is some(feed)
    and @accepted.size == account.delivered
    and feed.published == @published.size
    and feed.released() <= stored(account) <= @published.size
    and (every i in 0..@accepted.size { @accepted[i] == @published[i] })
    and (every i in 0..account.backlog.size {
      account.backlog.events[i] == @published[account.delivered + i]
    })
    and every i in 0..feed.unstored.size { feed.unstored[i] == @published[feed.released() + i] }
  claim current(@near, @far, @partner) is some(account) and every i in 0..@effects.size {
    if @effects[i] is :send(envelope) and envelope.partner == @partner {
      is_truthful(envelope.message, @published, stored(account))
    }
  }

  // The partner keeps the timeout that it was enrolled with, wherever it goes.
  claim current(@near, @far, @partner) is some(account)
    and account.own_timeout_ms == (@own_timeout_ms else 0)

// The account that's held, or else the one in the latest handover.
spec fn current(near: Worker, far: Worker, partner: PartnerId) -> Account? {
  keeper = if holds(near, partner) or is_passing(near, far, partner) { near } else { far }
  (try keeper.custodies.get(partner)).saved()
}

spec fn stored(account: Account) -> Int { account.delivered + account.backlog.size }

// However late it comes, a message offers only real events, and calls none stored that isn't.
spec fn is_truthful(message: Message, published: [Event], stored_count: Int) -> Bool {
  match message {
    :events(events) => every event in events.value { published.get(event.number - 1) == event }
    :stored(count) => count <= stored_count
    :handover(_) | :receipt(_) | :order(_) | :obeyed(_) => true
  }
}

spec fn is_in_pool_of(node: Node, side: Worker) -> Bool {
  node is :worker(id) and id.pool == side.id.pool
}

spec fn holds(side: Worker, partner: PartnerId) -> Bool {
  side.custodies.get(partner) is some(custody) and custody.place is :held(_)
}

spec fn is_passing(giver: Worker, taker: Worker, partner: PartnerId) -> Bool {
  giver.custodies.get(partner) is some(given)
    and taker.custodies.get(partner) is some(taken)
    and given.place is :leaving(_)
    and given.last_move == taken.last_move + 1
}

// Of all the handovers that were ever sent to `side`'s pool, it would take only the current one.
// And it's sent a receipt only for a move that the other has taken.
spec fn agrees(envelope: Envelope, side: Worker, other: Worker) -> Bool {
  if not is_in_pool_of(envelope.to, side) { return true }
  here = side.custodies.get(envelope.partner) else return false
  there = other.custodies.get(envelope.partner) else return false
  match envelope.message {
    :receipt(move) => move <= there.last_move
    :handover(handover) => is_in_pool_of(envelope.from, other)
      and handover.move <= there.last_move
      and if handover.move > here.last_move {
        there.place is :leaving(latest) and identical(latest, handover)
      }
    :events(_) | :stored(_) | :order(_) | :obeyed(_) => true
  }
}

fn home_of(partner: PartnerId, own_timeout_ms: Period?, pool: Pool, policy: Policy) -> Worker {
  var home = Worker.new(protocol.home(partner, pool, policy), policy)
  home.enroll(partner, own_timeout_ms)
  home
}

pub fn Route.new(
  partner: PartnerId,
  own_timeout_ms: Period?,
  partners: Size,
  policy: Policy,
) -> Route {
  require partner < partners

  Route {
    partner,
    own_timeout_ms,
    outbox: Outbox.new(partners, policy),
    near: home_of(partner, own_timeout_ms, :fast, policy),
    far: home_of(partner, own_timeout_ms, :slow, policy),
  }
}

pub fn Route.turn(edit self) { swap(edit @near, edit @far) }

pub fn Route.run_timers(edit self, postings: Postings, now: Time) {
  // Whatever it sends about the partner goes to the worker that's posted in the other pool.
  claim every i in old @effects.size..@effects.size {
    if @effects[i] is :send(envelope) and envelope.partner == @partner {
      envelope.to
        == :worker(postings.worker(Seat { partner: @partner, pool: @far.id.pool }, @near.policy))
    }
  }

  @near.run_timers(postings, now, edit @effects)
}

pub fn Route.start_calls(edit self, now: Time) { @near.start_calls(now, edit @effects) }

pub fn Route.hear_reply(edit self, call: Call, is_accepted: Bool, now: Time) {
  @accepted = proof_only(
    if is_accepted and call.partner == @partner and @near.is_awaiting(call, now) {
      @accepted + [call.event]
    } else {
      @accepted
    }
  )
  @near.hear_reply(call, is_accepted, now, edit @effects)
}

pub fn Route.crash_and_restart(edit self, now: Time) { @near.restart(now) }

// A takeover or a return, to any worker of the pool. The custody may lie on the shelf in between.
pub fn Route.change_worker(edit self, take next: Worker, let_go_at: Time, now: Time) {
  require next.id.pool == @near.id.pool, not next.custodies.has(@partner)

  custody = @near.release(@partner, let_go_at) else return
  next.adopt(@partner, custody, now)
  @near = next
}

pub fn Route.deliver(edit self, which: Size, now: Time) {
  // The account that a handover brings is the very one that the other worker gave up last.
  claim if not holds(old @near, @partner) and @near.custodies[@partner].place is :held(account) {
    @far.custodies[@partner].place is :leaving(latest) and identical(account, latest.account.value)
  }

  // A worker that's serving the partner never has its work replaced.
  claim if holds(old @near, @partner)
      and (old @effects).get(which) is some(:send(envelope))
      and envelope.message is :handover(_) {
    identical(@near.custodies[@partner], (old @near).custodies[@partner])
  }

  some(:send(envelope)) = @effects.get(which) else return
  if envelope.partner != @partner or envelope.message is :order(_) { return }
  if envelope.to == :worker(@near.id) { @near.receive(envelope, now, edit @effects) }

  // The last event that's stored was published, so no more are stored than were published.
  prove if @near.custodies[@partner].place is :held(account) and account.backlog.size > 0 {
    account.backlog.events[account.backlog.size - 1].number <= @published.size
  }
}

pub fn Route.publish(edit self, partner: PartnerId, invoice: Str, now: Time) {
  event = @outbox.publish(partner, invoice, now)
  if partner == @partner { @published.push(event) }
}

pub fn Route.offer(edit self, now: Time) { @outbox.act(now, edit @effects) }

pub fn Route.crash_and_restart_outbox(edit self, now: Time) { @outbox.restart(now) }

pub fn Route.hear_sign_of_life(edit self, from: WorkerId, now: Time) {
  @outbox.hear_sign_of_life(from, now)
}

pub fn Route.check_for_silence(edit self, now: Time) { @outbox.check_for_silence(now) }

pub fn Route.answer_order(edit self, from: WorkerId, order: Size, now: Time) {
  answer = Envelope { from: :worker(from), to: :outbox, partner: @partner, message: :obeyed(order) }
  @outbox.receive(answer, now)
}

pub fn Route.deliver_to_outbox(edit self, which: Size, now: Time) {
  if @effects.get(which) is some(:send(envelope)) and envelope.to == :outbox {
    @outbox.receive(envelope, now)
  }
}

// The nodes have other partners too, about which anything at all may arrive.
pub fn Route.enroll_another(edit self, other: PartnerId, own_timeout_ms: Period?) {
  @near.enroll(other, own_timeout_ms)
}

pub fn Route.release_another(edit self, other: PartnerId, now: Time) {
  if other != @partner { _ = @near.release(other, now) }
}

pub fn Route.adopt_another(edit self, other: PartnerId, take custody: Custody, now: Time) {
  @near.adopt(other, custody, now)
}

pub fn Route.hear_of_another(edit self, envelope: Envelope, now: Time) {
  if envelope.partner != @partner { @near.receive(envelope, now, edit @effects) }
}

pub fn Route.tell_outbox_of_another(edit self, envelope: Envelope, now: Time) {
  if envelope.partner != @partner { @outbox.receive(envelope, now) }
}
