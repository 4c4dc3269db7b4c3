// The simulated network between the nodes, which delays, reorders, repeats and loses messages.
// Calls to partners don't go through it.
import random
import ./policy { Millis, Period, Time }
import ./protocol { Envelope, MessageKind, Node, PartnerId, WorkerId }

pub type Percent = Int where 0 <= it <= 100

// A time for which a node is down or out of reach.
pub data Outage { node: Node, at_ms: Millis, for_ms: Period }

pub fn Outage.end(self) -> Time { @at_ms + @for_ms }

pub data Conditions {
  seed: Int = 1,
  min_delay_ms: Millis = 1,
  max_delay_ms: Millis = 10,
  loss_percent: Percent = 0,
  duplicate_percent: Percent = 0,
  partitions: List<Outage> = [],
} where min_delay_ms <= max_delay_ms, "min_delay_ms is above max_delay_ms"

// When one node's partitions start, and when they end. Each list is sorted by itself.
type Partitions { starts: List<Time> = [], ends: List<Time> = [] }

// They may overlap, so this asks whether more have started than have ended.
fn Partitions.covers(self, time: Time) -> Bool {
  @starts.partition_point(at => at <= time) > @ends.partition_point(at => at <= time)
}

pub type Network {
  conditions: Conditions,
  partitions: Map<Node, Partitions>,
  rng: random.Rng,
  to_lose: Map<(MessageKind, PartnerId), Int> = Map(),
}

pub fn Network.new(conditions: Conditions) -> Network {
  var partitions = Map<Node, Partitions>()
  for outage in conditions.partitions {
    edit own = partitions.get_or_insert(outage.node, Partitions {})
    own.starts.push(outage.at_ms)
    own.ends.push(outage.end())
  }

  for _, edit own in partitions {
    own.starts.sort()
    own.ends.sort()
  }

  Network { conditions, partitions, rng: random.new(conditions.seed) }
}

// Loses at least the next `count` messages of this kind about this partner.
pub fn Network.lose_next(edit self, kind: MessageKind, partner: PartnerId, count: Int) {
  edit left = @to_lose.get_or_insert((kind, partner), 0)
  left = max(left, count)
}

// Returns when each copy of a message that's sent now is due. There are none if it's lost at once.
pub fn Network.arrivals(edit self, envelope: Envelope, now: Time) -> List<Time> {
  key = (protocol.kind_of(envelope.message), envelope.partner)
  if edit @to_lose.get(key) is some(left) and left > 0 {
    left -= 1
    return []
  }

  if @is_cut(envelope, now) { return [] }
  draw_arrivals(@conditions, now, edit @rng)
}

// The same for a sign of life. Each has its own luck, which leaves that of other messages alone.
pub fn Network.sign_arrivals(self, from: WorkerId, now: Time) -> List<Time> {
  if @parts(:worker(from), :outbox, now) { return [] }
  workers_seed = random.stream(@conditions.seed, 2 * from.number + Int(from.pool)).next()
  var rng = random.stream(workers_seed, now)
  draw_arrivals(@conditions, now, edit rng)
}

fn draw_arrivals(conditions: Conditions, now: Time, edit rng: random.Rng) -> List<Time> {
  if happens(conditions.loss_percent, edit rng) { return [] }

  copies = if happens(conditions.duplicate_percent, edit rng) { 2 } else { 1 }
  List.filled_by(copies, _ => now + rng.between(conditions.min_delay_ms, conditions.max_delay_ms))
}

// Whether a partition stops a message that's sent or due at this time.
pub fn Network.is_cut(self, envelope: Envelope, time: Time) -> Bool {
  @parts(envelope.from, envelope.to, time)
}

pub fn Network.parts(self, from: Node, to: Node, time: Time) -> Bool {
  not @partitions.is_empty() and (@is_partitioned(from, time) or @is_partitioned(to, time))
}

fn Network.is_partitioned(self, node: Node, time: Time) -> Bool {
  @partitions.get(node) is some(own) and own.covers(time)
}

fn happens(percent: Percent, edit rng: random.Rng) -> Bool { rng.below(100) < percent }
