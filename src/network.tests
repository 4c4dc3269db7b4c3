import random
import ./drawn { covers }
import ./protocol { WorkerId }

fn stored(partner: PartnerId) -> Envelope {
  from = WorkerId { pool: :fast, number: 1 }
  Envelope { from: :worker(from), to: :outbox, partner, message: :stored(1) }
}

fn arrivals_of_1000(conditions: Conditions) -> List<Time> {
  var network = Network.new(conditions), times = List<Time>()
  for _ in 0..1_000 { times.append(network.arrivals(stored(0), 100)) }
  times
}

test "delays cover their range, and a seed repeats them" {
  times = arrivals_of_1000(Conditions {})
  expect (times.size, times.min(), times.max()) == (1_000, 101, 110)
  expect arrivals_of_1000(Conditions {}) == times
  expect arrivals_of_1000(Conditions { seed: 2 }) != times
}

test "messages are lost and repeated as often as was asked" {
  expect arrivals_of_1000(Conditions { loss_percent: 100 }).is_empty()
  expect 650 < arrivals_of_1000(Conditions { loss_percent: 30 }).size < 750
  expect arrivals_of_1000(Conditions { duplicate_percent: 100 }).size == 2_000
}

test "a scripted loss takes just the messages that it names" {
  var network = Network.new(Conditions {})
  network.lose_next(:stored, 0, 2)
  network.lose_next(:handover, 1, 2)
  expect [0, 1, 0, 0].map(partner => network.arrivals(stored(partner), 0).size) == [0, 1, 0, 1]
}

test "a partition loses what's sent or would arrive during it" {
  node = each(stored(0).from, stored(0).to)
  partitions = [Outage { node, at_ms: 100, for_ms: 50 }]
  var network = Network.new(Conditions { min_delay_ms: 10, partitions })
  due = [89, 90, 149, 150].flat_map(now => network.arrivals(stored(0), now))
  expect due == [99, 100, 160]
  expect due.map(at => network.is_cut(stored(0), at)) == [false, true, false]
}

test "two nodes are parted just when a partition covers either, however those overlap" (seed: Int) {
  var rng = random.new(seed)
  nodes = [stored(0).from, stored(0).to, Node.worker(WorkerId { pool: :slow, number: 1 })]
  partitions = List.filled_by(rng.below(20), _ => {
    Outage { node: nodes[rng.below(3)], at_ms: rng.below(40), for_ms: rng.between(1, 15) }
  })

  network = Network.new(Conditions { partitions })
  (from, to) = (nodes[rng.below(3)], nodes[rng.below(3)])
  for time in 0..60 {
    expect network.parts(from, to, time)
      == (covers(partitions, from, time) or covers(partitions, to, time))
  }
}
