// The rules for the marketplace's outbox, which numbers each partner's events and keeps them until
// a worker has them on disk. Its host drives it as it does a worker, and saves `feeds`. Its
// `roster` says which workers serve each partner.
import ./accounts { Event }
import ./policy { Policy, Pool, Time }
import ./postings { Seat }
import ./protocol { Effect, Envelope, PartnerId, WorkerId }
import ./roster { Roster }

// A long queue goes in several messages, so that it isn't copied whole for every resend.
const batch_size = 256

pub type Feed {
  pub readonly published: Size = 0,
  pub readonly unstored: Deque<Event> = Deque(),
  batch: Frozen<List<Event>>? = none,  // The last offer, which its resends share.
}
  // It has every event after those that were let go, in order.
  claim @unstored.size <= @published
  claim every i in 0..@unstored.size { @unstored[i].number == @published - @unstored.size + 1 + i }

  // The last offer starts with an event that has been let go, or else it's still the queue's front.
  claim if @batch is some(batch)
      and batch.size > 0
      and batch[0].number > @published - @unstored.size {
        is_front(batch, @unstored)
      }

// How many events have been let go.
pub spec fn Feed.released(self) -> Int { @published - @unstored.size }

spec fn is_front(events: [Event], queue: Deque<Event>) -> Bool {
  events.size <= queue.size and every i in 0..events.size { events[i] == queue[i] }
}

fn Feed.add(edit self, invoice: Str) -> Event {
  claim result.number == old @published + 1 and result.invoice == invoice
  claim @published == result.number and has_added(old @unstored, @unstored, result)

  @published += 1
  event = Event { number: @published, invoice }
  @unstored.push_back(event)
  event
}

pub spec fn has_added(before: Deque<Event>, after: Deque<Event>, event: Event) -> Bool {
  after.size == before.size + 1
    and after[before.size] == event
    and every i in 0..before.size { after[i] == before[i] }
}

// Lets go of the events up to this number, and keeps the rest.
fn Feed.release(edit self, count: Int) {
  claim has_released(old self, self, count)

  while @unstored.first() is some(event) and event.number <= count {
    invariant @released() <= max(old @released(), count)

    // The prover knows `pop_front` by `items()`, and the queue's claim by its indexes.
    spec before = @unstored.items()
    prove every i in 0..before.size { before[i] == @unstored[i] }
    @unstored.pop_front()
  }
}

pub spec fn has_released(before: Feed, after: Feed, count: Int) -> Bool {
  gone = after.released() - before.released()
  after.published == before.published
    and after.released() == max(before.released(), min(count, before.published))
    and every i in 0..after.unstored.size { after.unstored[i] == before.unstored[gone + i] }
}

fn Feed.next_batch(edit self) -> Frozen<List<Event>> {
  claim result.size == min(@unstored.size, batch_size) and is_front(result, @unstored)
  claim @published == old @published and identical(@unstored, old @unstored)

  size = min(@unstored.size, batch_size)
  if @batch is some(batch) and batch.size == size and batch[0].number == @unstored[0].number {
    return batch
  }

  fresh = Frozen.of(List.filled_by(size, i => @unstored[i]))
  @batch = fresh
  fresh
}

pub type Outbox {
  pub readonly policy: Policy,
  pub readonly feeds: List<Feed>,
  pub readonly send_at: Map<PartnerId, Time> = Map(),
  pub readonly roster: Roster,
}
  // Each partner with unstored events has a time for its next offer, and no other has.
  claim every partner: PartnerId {
    @send_at.has(partner) == (partner < @feeds.size and @feeds[partner].unstored.size > 0)
  }

  // Only a new event or a worker's answer changes what's kept. An offer or a crash doesn't.
  claim every method except [publish, receive] { keeps_all(old @feeds, @feeds) }

pub spec fn keeps_all(before: [Feed], after: [Feed]) -> Bool {
  after.size == before.size and every i in 0..after.size {
    after[i].published == before[i].published and identical(after[i].unstored, before[i].unstored)
  }
}

pub spec fn keeps_others(before: [Feed], after: [Feed], partner: Int) -> Bool {
  after.size == before.size
    and every i in 0..after.size { i == partner or identical(after[i], before[i]) }
}

// Each offer is due when it was, or else at once.
spec fn puts_off_none(
  before: Map<PartnerId, Time>,
  after: Map<PartnerId, Time>,
  now: Time,
) -> Bool {
  every partner, at in after { at == now or before.get(partner) == at }
}

pub fn Outbox.new(partners: Size, policy: Policy) -> Outbox {
  claim result.feeds.size == partners and every feed in result.feeds { feed.published == 0 }

  Outbox { policy, feeds: List.filled(partners, Feed {}), roster: Roster.new(partners, policy) }
}

// Records a change to an invoice. This is the only place where an event gets a number.
pub fn Outbox.publish(edit self, partner: PartnerId, invoice: Str, now: Time) -> Event {
  claim result.number == (old @feeds)[partner].published + 1
  claim @feeds[partner].published == result.number

  // The event joins the end of its partner's queue.
  claim result.invoice == invoice
  claim has_added((old @feeds)[partner].unstored, @feeds[partner].unstored, result)
  claim keeps_others(old @feeds, @feeds, partner)
  claim puts_off_none(old @send_at, @send_at, now)

  event = @feeds[partner].add(invoice)
  if not @send_at.has(partner) { @send_at[partner] = now }
  event
}

pub fn Outbox.receive(edit self, envelope: Envelope, now: Time) {
  // It lets go of just the events that the worker says it has stored.
  claim if envelope.message is :stored(count) {
    has_released((old @feeds)[envelope.partner], @feeds[envelope.partner], count)
  } else {
    identical(@feeds, old @feeds)
  }

  claim keeps_others(old @feeds, @feeds, envelope.partner)
  claim puts_off_none(old @send_at, @send_at, now)

  :worker(from) = envelope.from else panic("only workers write to the outbox")
  @roster.hear(from, now)
  if envelope.message is :obeyed(order) {
    return @roster.take_answer(Seat { partner: envelope.partner, pool: from.pool }, order)
  }

  :stored(count) = envelope.message else panic("the outbox is only sent answers")
  edit feed = @feeds[envelope.partner]
  size_before = feed.unstored.size
  feed.release(count)

  if feed.unstored.is_empty() {
    @send_at.swap_remove(envelope.partner)
  } else if feed.unstored.size < size_before {
    @send_at[envelope.partner] = now
  }
}

pub fn Outbox.hear_sign_of_life(edit self, from: WorkerId, now: Time) {
  @roster.hear_sign_of_life(from, now)
}

pub fn Outbox.check_for_silence(edit self, now: Time) { @roster.check(now) }

// Offers events to both of a partner's workers, and only the one that holds it answers. So the
// outbox needn't follow moves, and a crash in one pool can't hold up a partner that's in the other.
pub fn Outbox.act(edit self, now: Time, edit effects: List<Effect>) {
  // Each offer that's due goes to both pools, and is due again after `resend_ms`.
  claim every partner, at in old @send_at {
    if at > now {
      @send_at.get(partner) == at
    } else {
      @send_at.get(partner) is some(next) and next == now + @policy.resend_ms and every pool: Pool {
        any i in old effects.size..effects.size {
          effects[i] is :send(envelope)
            and envelope.partner == partner
            and envelope.to == :worker(@roster.postings.worker(Seat { partner, pool }, @policy))
        }
      }
    }
  }

  // It sends nothing but orders, and the oldest unstored events of a partner.
  claim (old effects).is_prefix_of(effects)
  claim every i in old effects.size..effects.size {
    is_offer(effects[i], old @feeds) or effects[i] is :send(Envelope { message: :order(_), .. })
  }

  @roster.send_orders(now, edit effects)
  for partner, edit send_at in @send_at {
    if send_at > now { continue }
    send_at = now + @policy.resend_ms

    batch = @feeds[partner].next_batch()
    for pool in Pool.all {
      to = @roster.postings.worker(Seat { partner, pool }, @policy)
      effects.push(:send(Envelope {
        from: :outbox,
        to: :worker(to),
        partner,
        message: :events(batch),
      }))
    }
  }
}

pub spec fn is_offer(effect: Effect, feeds: [Feed]) -> Bool {
  effect is :send(envelope)
    and envelope.from == :outbox
    and envelope.message is :events(events)
    and feeds.get(envelope.partner) is some(feed)
    and events.size > 0
    and is_front(events, feed.unstored)
}

pub fn Outbox.next_wake(self) -> Time? {
  claim every _, at in @send_at { result is some(wake) and wake <= at }
  claim every _, at in @roster.order_at { result is some(wake) and wake <= at }

  var wake = @send_at.values().min()
  for _, at in @roster.order_at { wake = protocol.earlier(wake, at) }
  wake
}

// Starts again after a crash, from what was on disk.
pub fn Outbox.restart(edit self, now: Time) {
  claim every _, at in @send_at { at == now }

  @roster.restart(now)
  @send_at.clear()
  for partner, feed in @feeds {
    if not feed.unstored.is_empty() { @send_at[partner] = now }
  }
}
