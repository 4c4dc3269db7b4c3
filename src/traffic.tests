// Works out every message that the nodes have to send in a run, and when each arrives or is lost.
// The network's delay is fixed and it leaves nothing to luck, so there's just one right answer.
import ./drawn { covers, random_scenario, rounded }
import ./network { Conditions }
import ./policy { Pool }
import ./protocol { Envelope, MessageKind, Node }
import ./scenario { Scenario }
import ./simulation { Entry }

// How many messages of a kind, about a partner, reached a node or were lost there at each time.
type Tally = Map<(Int, Node, Size, MessageKind), Int>

type Traffic {
  scenario: Scenario,
  left_to_lose: List<Int>,  // For each of the scenario's losses.
  keepers: List<Node?>,
  published: List<Int>,
  confirmed: List<Int>,
  moves: List<Int>,
  last_moves: Map<(Node, Size), Int> = Map(),  // The move by which a worker last gave a partner up.
  due: Map<(Node, Size), Int> = Map(),  // When a node next sends a partner's offer or handover.
  arrived: Tally = Map(),
  lost: Tally = Map(),
}

fn Traffic.is_cut(self, from: Node, to: Node, time: Int) -> Bool {
  [from, to].any(node => covers(@scenario.network.partitions, node, time))
}

fn Traffic.send(edit self, from: Node, to: Node, partner: Size, kind: MessageKind, now: Int) {
  var is_lost = @is_cut(from, to, now)
  name = @scenario.partners[partner].name
  for i, loss in @scenario.losses {
    if loss.message.kind == kind and loss.partner == name and loss.at_ms <= now {
      if @left_to_lose[i] > 0 { is_lost = true }
      @left_to_lose[i] -= 1
    }
  }

  if is_lost {
    @lost.increment((now, from, partner, kind))
    return
  }

  at = now + @scenario.network.min_delay_ms
  if at > @scenario.deadline() { return }
  for _ in 0..=@scenario.network.duplicate_percent / 100 {
    @arrived.increment((at, to, partner, kind))
    if @is_cut(from, to, at) or covers(@scenario.crashes, to, at) {
      @lost.increment((at, to, partner, kind))
    }
  }
}

// The outbox sends to both of a partner's workers, and a worker to the other.
fn Traffic.send_all_before(edit self, time: Int) {
  for (from, partner) in @due.keys() {
    while @due[(from, partner)] < time {
      now = @due[(from, partner)]
      if covers(@scenario.crashes, from, now) { break }
      @due[(from, partner)] += @scenario.policy.resend_ms
      kind: MessageKind = if from == :outbox { :events } else { :handover }
      for pool in Pool.all {
        to: Node = :worker(protocol.home(partner, pool, @scenario.policy))
        if to != from { @send(from, to, partner, kind, now) }
      }
    }
  }
}

fn Traffic.follow(edit self, entry: Entry) {
  match entry.happening {
    :published(partner, _) => {
      @published[partner] += 1
      _ = @due.get_or_insert((entry.node, partner), entry.at)
    }
    :noted(partner, :gave_up(_)) => {
      @keepers[partner] = none
      @moves[partner] += 1
      @last_moves[(entry.node, partner)] = @moves[partner]
      @due[(entry.node, partner)] = entry.at
    }
    :noted(partner, :took_handover(_)) => {
      @keepers[partner] = entry.node
      @due.swap_remove((entry.node, partner))
    }
    :restarted => for (node, _), edit at in @due {
      if node == entry.node { at = entry.at }
    }
    else => {}
  }
}

fn Traffic.receive(edit self, envelope: Envelope, now: Int) {
  (from, to, partner) = (envelope.from, envelope.to, envelope.partner)
  if @is_cut(from, to, now) or covers(@scenario.crashes, to, now) { return }

  match envelope.message {
    :events(_) => if @keepers[partner] == to { @send(to, from, partner, :stored, now) }
    :handover(_) => @send(to, from, partner, :receipt, now)
    :receipt(move) => if @last_moves[(to, partner)] == move { @due.swap_remove((to, partner)) }
    :order(_) | :obeyed(_) => panic("these scenarios have no takeover_ms")
    :stored(count) => if count > @confirmed[partner] {
      @confirmed[partner] = count
      @due[(to, partner)] = now
      if count == @published[partner] { @due.swap_remove((to, partner)) }
    }
  }
}

fn check_traffic(scenario: Scenario) {
  size = scenario.partners.size
  var expected = Traffic {
    scenario,
    left_to_lose: scenario.losses.map(loss => Int(loss.count)),
    keepers: List.filled_by(size, i => some(Node.worker(protocol.home(i, :fast, scenario.policy)))),
    published: List.filled(size, 0),
    confirmed: List.filled(size, 0),
    moves: List.filled(size, 0),
  }

  var arrived: Tally = Map(), lost: Tally = Map()
  for step in simulation.run_in_steps(scenario).1 {
    expected.send_all_before(step.time())
    match step {
      :logged(entry) => {
        expected.follow(entry)
        if entry.happening is :lost(partner, kind, _) {
          lost.increment((entry.at, entry.node, partner, kind))
        }
      }
      :arrived(envelope, at) => {
        expected.receive(envelope, at)
        arrived.increment((at, envelope.to, envelope.partner, protocol.kind_of(envelope.message)))
      }
      :posted(_, _, _) => panic("these scenarios have no takeover_ms")
    }
  }

  expected.send_all_before(scenario.deadline() + 1)
  expect lost == expected.lost
  expect arrived == expected.arrived
}

test "each message is sent when it's due, and arrives unless the scenario loses it" (seed: Int) {
  var scenario = random_scenario(seed)
  delay_ms = max(scenario.network.max_delay_ms, 1)
  scenario.until_ms = each(5_000, 30_000)
  scenario.network = Conditions {
    ..scenario.network,
    min_delay_ms: delay_ms,
    max_delay_ms: delay_ms,
    loss_percent: 0,
    duplicate_percent: each(0, 100),
  }

  // If both workers send a handover in one millisecond, no rule says which a scripted loss takes.
  scenario.losses.retain(loss => loss.message != :handover)
  check_traffic(scenario)
  check_traffic(rounded(scenario, 100))
}
