// The rules for the marketplace's outbox, which numbers each partner's events and keeps them until
// a worker has them on disk. Its host drives it as it does a worker, and saves `feeds`.
import ./accounts { Event }
import ./policy { Policy, Pool, Time }
import ./protocol { Effect, Envelope, PartnerId }

// A long queue goes in several messages, so that it isn't copied whole for every resend.
const batch_size = 256

type Feed {
  published: Size = 0,
  unstored: Deque<Event> = Deque(),
  batch: Frozen<List<Event>>? = none,  // The last offer, which its resends share.
}

fn Feed.next_batch(edit self) -> Frozen<List<Event>> {
  size = min(@unstored.size, batch_size)
  if @batch is some(batch) and batch.size == size and batch[0].number == @unstored[0].number {
    return batch
  }

  fresh = Frozen.of(List.filled_by(size, i => @unstored[i]))
  @batch = fresh
  fresh
}

pub type Outbox {
  policy: Policy,
  feeds: List<Feed>,
  send_at: Map<PartnerId, Time> = Map(),  // Has the partners with unstored events.
}

pub fn Outbox.new(partners: Size, policy: Policy) -> Outbox {
  Outbox { policy, feeds: List.filled(partners, Feed {}) }
}

// Records a change to an invoice. This is the only place where an event gets a number.
pub fn Outbox.publish(edit self, partner: PartnerId, invoice: Str, now: Time) -> Event {
  claim result.number == (old @feeds)[partner].published + 1
  claim @feeds[partner].published == result.number

  edit feed = @feeds[partner]
  feed.published += 1
  event = Event { number: feed.published, invoice }
  feed.unstored.push_back(event)
  if not @send_at.has(partner) { @send_at[partner] = now }
  event
}

pub fn Outbox.receive(edit self, envelope: Envelope, now: Time) {
  :stored(count) = envelope.message else panic("the outbox is only told what's stored")
  edit unstored = @feeds[envelope.partner].unstored
  size_before = unstored.size
  while unstored.first() is some(event) and event.number <= count { unstored.pop_front() }

  if unstored.is_empty() {
    @send_at.swap_remove(envelope.partner)
  } else if unstored.size < size_before {
    @send_at[envelope.partner] = now
  }
}

// Offers events to both of a partner's workers, and only the one that holds it answers. So the
// outbox needn't follow moves, and a crash in one pool can't hold up a partner that's in the other.
pub fn Outbox.act(edit self, now: Time, edit effects: List<Effect>) {
  for partner, edit send_at in @send_at {
    if send_at > now { continue }
    send_at = now + @policy.resend_ms

    batch = @feeds[partner].next_batch()
    for pool in Pool.all {
      to = protocol.home(partner, pool, @policy)
      effects.push(:send(Envelope {
        from: :outbox,
        to: :worker(to),
        partner,
        message: :events(batch),
      }))
    }
  }
}

pub fn Outbox.next_wake(self) -> Time? { @send_at.values().min() }

// Starts again after a crash, from what was on disk.
pub fn Outbox.restart(edit self, now: Time) {
  @send_at.clear()
  for partner, feed in @feeds {
    if not feed.unstored.is_empty() { @send_at[partner] = now }
  }
}
