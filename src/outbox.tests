import ./protocol { WorkerId }

fn with_events(count: Int) -> Outbox {
  var outbox = Outbox.new(1, Policy { resend_ms: 100 })
  for _ in 0..count { _ = outbox.publish(0, "INV-1", 0) }
  outbox
}

// Acts, and describes each offer by its pool and its range of events.
fn Outbox.offers(edit self, now: Time) -> List<Text> {
  var effects = List<Effect>()
  @act(now, edit effects)
  effects.map(effect => {
    :send(Envelope { to: :worker(id), message: :events(events), .. }) = effect else {
      panic("the outbox only offers events")
    }

    "{id.pool.name} {events[0].number}-{events[events.size - 1].number}"
  })
}

fn Outbox.hear_stored(edit self, count: Int, now: Time) {
  from = WorkerId { pool: :fast, number: 1 }
  @receive(Envelope { from: :worker(from), to: :outbox, partner: 0, message: :stored(count) }, now)
}

test "each partner's events are numbered from 1" {
  var outbox = Outbox.new(2, Policy {})
  expect [0, 0, 1, 0].map(partner => outbox.publish(partner, "INV-1", 0).number) == [1, 2, 1, 3]
}

test "events are offered to both pools until one has stored them" {
  var outbox = with_events(2)
  expect outbox.offers(0) == ["fast 1-2", "slow 1-2"]
  expect outbox.offers(99).is_empty() and outbox.next_wake() == 100
  expect outbox.offers(100) == ["fast 1-2", "slow 1-2"]
  outbox.hear_stored(2, 110)
  expect outbox.next_wake() is none
}

test "a long queue goes in batches, and a repeated answer sends nothing" {
  var outbox = with_events(300)
  expect outbox.offers(0) == ["fast 1-256", "slow 1-256"]
  outbox.hear_stored(256, 10)
  expect outbox.offers(10) == ["fast 257-300", "slow 257-300"]
  outbox.hear_stored(256, 20)
  expect outbox.offers(20).is_empty()
}

test "a crash loses no event and reuses no number" {
  var outbox = with_events(2)
  _ = outbox.offers(0)
  outbox.restart(10)
  expect outbox.publish(0, "INV-2", 10).number == 3
  expect outbox.offers(10) == ["fast 1-3", "slow 1-3"]
}

fn Outbox.sends(edit self, now: Time) -> List<Text> {
  var effects = List<Effect>()
  @act(now, edit effects)
  effects.map(effect => {
    :send(envelope) = effect else panic("the outbox only sends messages")
    if envelope.message is :order(order) {
      "order {order} to {envelope.to}"
    } else {
      "{envelope.to}"
    }
  })
}

test "an order is repeated until it's answered, and offers go to the stand-in" {
  stand_in = WorkerId { pool: :fast, number: 2 }
  var outbox = Outbox.new(1, Policy { resend_ms: 100, takeover_ms: 1_000 })
  outbox.hear_sign_of_life(stand_in, 900)
  outbox.check_for_silence(1_000)
  expect outbox.sends(1_000) == ["order 1 to fast-2"] and outbox.next_wake() == 1_100

  _ = outbox.publish(0, "INV-1", 1_100)
  expect outbox.sends(1_100) == ["order 1 to fast-2", "fast-2", "slow-1"]

  answer = Envelope { from: :worker(stand_in), to: :outbox, partner: 0, message: :obeyed(1) }
  outbox.receive(answer, 1_110)
  expect outbox.sends(1_200) == ["fast-2", "slow-1"]
}

test "any message from a worker puts off its silence" {
  var outbox = Outbox.new(1, Policy { takeover_ms: 1_000 })
  outbox.hear_stored(0, 10)
  outbox.hear_sign_of_life(WorkerId { pool: :fast, number: 2 }, 900)
  outbox.check_for_silence(1_009)
  expect outbox.next_wake() is none
  outbox.check_for_silence(1_010)
  expect outbox.next_wake() == 1_010
}
