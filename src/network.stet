// The simulated network between the nodes, which delays, reorders, repeats and loses messages.
// Calls to partners don't go through it.
import random
import ./policy { Millis, Period, Time }
import ./protocol { Envelope, MessageKind, Node, PartnerId }

pub type Percent = Int where 0 <= it <= 100

// A time for which a node is down or out of reach.
pub data Outage { node: Node, at_ms: Millis, for_ms: Period }

pub fn Outage.end(self) -> Time { @at_ms + @for_ms }

pub data Conditions {
  seed: Int = 1,
  min_delay_ms: Millis = 1,
  max_delay_ms: Millis = 10,
  loss_percent: Percent = 0,
  duplicate_percent: Percent = 0,
  partitions: List<Outage> = [],
} where min_delay_ms <= max_delay_ms, "min_delay_ms is above max_delay_ms"

pub type Network {
  conditions: Conditions,
  rng: random.Rng,
  to_lose: Map<(MessageKind?, PartnerId), Int> = Map(),
}

pub fn Network.new(conditions: Conditions) -> Network {
  Network { conditions, rng: random.new(conditions.seed) }
}

// Loses at least the next `count` messages of this kind about this partner.
pub fn Network.lose_next(edit self, kind: MessageKind, partner: PartnerId, count: Int) {
  edit left = @to_lose.get_or_insert((kind, partner), 0)
  left = max(left, count)
}

// Returns when each copy of a message that's sent now is due. There are none if it's lost at once.
pub fn Network.arrivals(edit self, envelope: Envelope, now: Time) -> List<Time> {
  key = (protocol.kind_of(envelope.message), envelope.partner)
  if edit @to_lose.get(key) is some(left) and left > 0 {
    left -= 1
    return []
  }

  if @is_cut(envelope, now) or @happens(@conditions.loss_percent) { return [] }

  copies = if @happens(@conditions.duplicate_percent) { 2 } else { 1 }
  List.filled_by(
    copies,
    _ => now + @rng.between(@conditions.min_delay_ms, @conditions.max_delay_ms),
  )
}

// Whether a partition stops a message that's sent or due at this time.
pub fn Network.is_cut(self, envelope: Envelope, time: Time) -> Bool {
  @conditions.partitions.any(partition => {
    (partition.node == envelope.from or partition.node == envelope.to)
      and partition.at_ms <= time < partition.end()
  })
}

fn Network.happens(edit self, percent: Percent) -> Bool { @rng.below(100) < percent }
