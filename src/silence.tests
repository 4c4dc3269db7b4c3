// A plain model of who goes silent, who stands in and when partners go home. It goes through every
// millisecond and every sign of life, and reads from the run only the outbox's other messages.
import random
import ./drawn { Delays, covers, random_scenario, rounded, with_delays, with_takeover }
import ./network { Conditions, Network, Outage }
import ./policy { Policy, Pool }
import ./postings { Seat }
import ./protocol { Node, WorkerId }
import ./results { report_of }
import ./scenario { Events, Scenario }
import ./scenes
import ./simulation

type Listener {
  scenario: Scenario,
  takeover_ms: Int,
  workers: List<WorkerId>,
  started: Map<WorkerId, Int> = Map(),
  signs: Set<(WorkerId, Int)> = Set(),  // Each is due at the outbox at that time.
  counting_from: Map<WorkerId, Int> = Map(),
  unheard: Set<WorkerId> = Set(),       // Those that haven't been heard since they went silent.
  back_at: Map<WorkerId, Int> = Map(),  // When each one's latest silence ended.
  serving: Map<Seat, WorkerId> = Map(),
  orders: Set<(Int, Seat, Int)> = Set(),
}

fn Listener.is_starting(self, node: Node, now: Int) -> Bool {
  now == 0 or covers(@scenario.crashes, node, now - 1)
}

fn Listener.send_signs(edit self, network: Network, now: Int) {
  for id in @workers {
    if covers(@scenario.crashes, :worker(id), now) { continue }
    if @is_starting(:worker(id), now) { @started[id] = now }
    if (now - @started[id]) % @scenario.policy.resend_ms != 0 { continue }
    for at in network.sign_arrivals(id, now) { @signs.add((id, at)) }
  }
}

fn Listener.home(self, seat: Seat) -> WorkerId {
  WorkerId { pool: seat.pool, number: seat.partner % @scenario.policy.workers(seat.pool) + 1 }
}

// In the order listed.
fn Listener.seats(self, pool: Pool) -> List<Seat> {
  List.filled_by(@scenario.partners.size, partner => Seat { partner, pool })
}

fn Listener.server(self, seat: Seat) -> WorkerId { @serving.get(seat) else @home(seat) }

fn Listener.order(edit self, seat: Seat, to: WorkerId, now: Int) {
  if @server(seat) != to { @orders.add((now, seat, to.number)) }
  @serving[seat] = to
}

fn Listener.hear(edit self, id: WorkerId, is_sign: Bool, now: Int) {
  partitions = @scenario.network.partitions
  if covers(partitions, :outbox, now) or covers(partitions, :worker(id), now) { return }

  @counting_from[id] = now
  if @unheard.swap_remove(id) { @back_at[id] = now }
  if is_sign and @back_at.get(id) is some(at) and now >= at + @takeover_ms {
    for seat in @seats(id.pool) {
      if @home(seat) == id { @order(seat, id, now) }
    }
  }
}

fn Listener.deal(edit self, now: Int) {
  silent = @workers.filter(id => now - @counting_from[id] >= @takeover_ms)
  for id in silent {
    @unheard.add(id)
    others = @workers.filter(other => other.pool == id.pool and not silent.has(other))
    if others.is_empty() { continue }
    for turn, seat in @seats(id.pool).filter(seat => @server(seat) == id) {
      @order(seat, others[turn % others.size], now)
    }
  }
}

// Work is left at the end, so the signs of life go on until then.
fn check_orders(take scenario: Scenario) {
  until_ms = 15_000
  scenario.until_ms = until_ms
  scenario.events.push(Events { partner: "p0", invoice: "", at_ms: until_ms + 1 })

  var orders = Set<(Int, Seat, Int)>(), messages = Set<(Node, Int)>()
  for step in simulation.run_in_steps(scenario).1 {
    if step is :posted(seat, posting, at) { orders.add((at, seat, posting.worker_number)) }
    if step is :arrived(envelope, at) and envelope.to == :outbox {
      messages.add((envelope.from, at))
    }
  }

  takeover_ms = scenario.policy.takeover_ms else panic("it has the setting")
  workers = Pool.all.flat_map(pool => {
    List.filled_by(scenario.policy.workers(pool), i => WorkerId { pool, number: i + 1 })
  })

  var model = Listener { scenario, takeover_ms, workers }
  network = Network.new(scenario.network)
  for now in 0..=until_ms {
    model.send_signs(network, now)
    if covers(scenario.crashes, :outbox, now) { continue }
    for id in workers {
      if model.is_starting(:outbox, now) { model.counting_from[id] = now }
      is_sign = model.signs.has((id, now))
      if is_sign or messages.has((:worker(id), now)) { model.hear(id, is_sign, now) }
    }

    model.deal(now)
  }

  expect orders == model.orders
}

// With no delay, an answer to the outbox can come after the check of its own millisecond. The model
// has no order within one, so src/audit.tests alone has those networks.
test "the outbox gives just the orders that the model does" (seed: Int) {
  var scenario = random_scenario(seed)
  if each(true, false) { scenario.network.loss_percent = 0 }
  delays = each(Delays.from_default, :from_longer, :fixed)
  check_orders(with_takeover(with_delays(scenario, delays), seed))
}

test "the orders are the model's when many things happen in the same millisecond" (seed: Int) {
  var scenario = with_takeover(rounded(random_scenario(seed), 100), seed)
  scenario.network.loss_percent = each(0, 40, 100)
  for edit crash in scenario.crashes { round(edit crash) }
  for edit partition in scenario.network.partitions { round(edit partition) }
  check_orders(scenario)
}

test "silence counts from the last sign of life to arrive, though later ones overtook it" {
  var scenario = random_scenario(0)
  scenario.policy = Policy { resend_ms: 100, takeover_ms: 600 }
  scenario.events.clear()
  scenario.crashes.clear()
  partitions = List.filled_by(6, i => scenes.outage("fast-1", 2_500 * i + 901, 900))
  scenario.network = Conditions { seed: each(0..20), max_delay_ms: 200, partitions }
  check_orders(scenario)
}

fn round(edit outage: Outage) {
  outage.at_ms = outage.at_ms.round_up(100)
  outage.for_ms = outage.for_ms.round_up(100)
}

test "with one fault, a takeover needs at most two resends and the network's delays" (seed: Int) {
  var rng = random.new(seed)
  var scenario = drawn.quiet_then_rush(seed)
  (policy, delay_ms) = (Policy { ..scenario.policy, fast_workers: 2 }, rng.between(1, 100))
  takeover_ms = 2 * (policy.resend_ms + delay_ms) + rng.below(1_000)
  first = Node.worker(WorkerId { pool: :fast, number: 1 })
  fault = Outage { node: first, at_ms: rng.below(5_000), for_ms: 60_000 }
  is_crash = each(true, false)
  scenario.policy = Policy { ..policy, takeover_ms }
  scenario.crashes = if is_crash { [fault] } else { [] }
  scenario.network = Conditions {
    seed,
    max_delay_ms: delay_ms,
    partitions: if is_crash { [] } else { [fault] },
  }

  // The worker was last heard no later than a message's delay after the fault began.
  silent_at = fault.at_ms + delay_ms + takeover_ms
  limit = silent_at + policy.fast_timeout_ms + 2 * policy.resend_ms + delay_ms
  scenario.until_ms = limit
  for partner in report_of(scenario).partners {
    if partner.lanes[0].worker != first { continue }
    expect partner.lanes.size == 2 and partner.lanes[1].arrival is not none
  }
}
