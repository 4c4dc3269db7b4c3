// Checks what healthy partners get out of sharing a worker. These tests read only the report, and
// know nothing of how shares are counted, so they can't repeat a mistake in that rule.
import random
import ./drawn { healthy_scenario, quiet_then_rush }
import ./network { Conditions, Outage }
import ./policy { Policy, Pool }
import ./protocol { Node, WorkerId }
import ./results { report_of }
import ./scenario { Events, Scenario }
import ./scenes { app, one_fast_sender, outage, scene }
import ./scripts { Phase, Reply }

test "busy partners get the same sending time, however long their calls take" {
  partners = [
    app("a", [:accept(20)]),
    app("b", [:accept(70)]),
    app("c", [:accept(150)]),
    app("d", [:accept(500)]),
  ]
  senders = each(1, 2, 3)
  policy = Policy { fast_workers: 1, fast_senders: senders }
  scenario = scene(partners, count: 3_000, policy: policy)
  report = report_of(Scenario { ..scenario, network: Conditions {}, until_ms: 60_000 })

  // Each is within one longest call of an equal share.
  for partner in report.partners {
    expect (partner.fast_sending_ms - 60_000 * senders / 4).abs() <= 500
  }
}

test "once stalled partners are moved, a healthy one doesn't wait for them" {
  partners = [app("ann", [:accept(50)])] + ["x", "y", "z"].map(name => app(name, [:stall]))
  var scenario = scene(partners, policy: one_fast_sender, delay_ms: 10)
  scenario.events[0] = Events { ..scenario.events[0], at_ms: 20_000, count: 100, every_ms: 300 }
  scenario.crashes = [outage("slow-1", 30_000, 10_000)]
  expect report_of(scenario).partners[0].events.all(event => event.delay_ms == 60)

  // With no slow lane, it does.
  together = Scenario { ..scenario, policy: Policy { ..scenario.policy, strikes: 1_000_000 } }
  expect report_of(together).partners[0].events.any(event => (event.delay_ms else 0) > 2_000)
}

test "a healthy partner's wait has a limit, however long it has been sending" (seed: Int) {
  scenario = quiet_then_rush(seed)
  policy = scenario.policy
  steady = report_of(scenario).partners[0]
  starts = steady.events.map(event => event.notifications[0].at_ms)

  // Between two of its calls, each of the others gets at most three timeouts of sending time.
  others_ms = (scenario.partners.size - 1) * 3 * policy.fast_timeout_ms
  for i in 1..starts.size {
    expect starts[i] - starts[i - 1] <= policy.fast_timeout_ms + others_ms / policy.fast_senders
  }
}

test "partners that are always busy stay within one call of each other" (seed: Int) {
  var rng = random.new(seed)
  var scenario = healthy_scenario(edit rng)
  scenario.until_ms = rng.between(1_000, 10_000)
  scenario.events = scenario.partners.map(partner => {
    Events { partner: partner.name, invoice: "", count: 1_000 }
  })

  report = report_of(scenario)
  times = report.partners.map(partner => partner.fast_sending_ms).sorted()
  expect times[0] > 0 and times[times.size - 1] - times[0] <= scenario.policy.fast_timeout_ms
}

test "a stalled partner's longer timeout costs the healthy ones nothing" (seed: Int) {
  var rng = random.new(seed)
  var usual = Scenario { ..healthy_scenario(edit rng), until_ms: 60_000 }
  usual.partners[0].script = [Phase { replies: [:stall] }]
  usual.events =
    usual.partners.map(partner => { Events { partner: partner.name, invoice: "", count: 50 } })

  var patient = copy usual
  patient.partners[0].timeout_ms = each(101, 1_000_000_000_000)
  expect report_of(patient).partners[1..] == report_of(usual).partners[1..]
}

test "no app whose calls average more than timely_ms stays among the healthy ones" (seed: Int) {
  var rng = random.new(seed)
  var scenario = healthy_scenario(edit rng)
  scenario.policy = Policy {
    ..scenario.policy,
    fast_timeout_ms: 1_000,
    strikes: rng.between(1, 5),
    timely_run: rng.between(1, 4),
  }

  // It has quick replies in any places, and just enough stalls to put it over.
  var lengths = List.filled_by(rng.between(1, 20), _ => 10 * rng.between(0, 10))
  while lengths.sum() <= 100 * lengths.size { lengths.insert(rng.between(0, lengths.size), 1_000) }
  replies = lengths.map(ms => if ms == 1_000 { Reply.stall } else { Reply.accept(ms) })
  scenario.partners[0].script = [Phase { replies }]
  scenario.events = [Events { partner: "p0", invoice: "", count: 3_000 }]
  app = report_of(scenario).partners[0]
  expect app.lanes.any(change => change.lane == :slow)
}

const rush_ms = 10_000

// Healthy partners with backlogs from `rush_ms`, on one worker whose timeout is far longer than
// their calls. Each has refused an earlier call, which has moved it if they're to be slow.
fn rush_in(pool: Pool, edit rng: random.Rng) -> Scenario {
  var scenario = healthy_scenario(edit rng)
  scenario.policy = Policy {
    ..scenario.policy,
    fast_timeout_ms: 5_000,
    slow_senders: scenario.policy.fast_senders,
    strikes: if pool == :slow { 1 } else { 2 },
    cooldown_ms: 300_000,
  }

  for edit partner in scenario.partners {
    partner.script = [Phase { replies: [:refuse(0)] }, Phase { ..partner.script[0], from_ms: 100 }]
    scenario.events.append([
      Events { partner: partner.name, invoice: "" },
      Events { partner: partner.name, invoice: "", at_ms: rush_ms, count: 200 },
    ])
  }

  scenario
}

// From `rush_ms`, the worker crashes ten times, each after it has been up for 1.5 to 2 seconds.
fn crashes_in(pool: Pool, edit rng: random.Rng) -> List<Outage> {
  node: Node = :worker(WorkerId { pool, number: 1 })
  var crashes = List<Outage>()
  for _ in 0..10 {
    at_ms = (crashes.last()?.end() else rush_ms) + rng.between(1_500, 2_000)
    crashes.push(Outage { node, at_ms, for_ms: [1, 100, 20_000][rng.below(3)] })
  }

  crashes
}

test "a healthy partner whose call was cut off is called within a round of the restart" (
  seed: Int,
) {
  pool = each(Pool.all)
  var rng = random.new(seed)
  scenario = Scenario { ..rush_in(pool, edit rng), crashes: crashes_in(pool, edit rng) }
  events = report_of(scenario).partners.flat_map(partner => partner.events)
  cut_off = events.filter(event => event.notifications[0].ending == :cut_off)
  expect not cut_off.is_empty()
  for event in cut_off {
    again = event.notifications[1]
    crash = scenario.crashes.first_where(crash => crash.at_ms > event.notifications[0].at_ms)
      else panic("a crash cut it off")
    expect again.lane.pool == pool and again.at_ms - crash.end() <= 100 * scenario.partners.size
  }
}

test "stalled partners can't keep the senders of a worker that keeps crashing" (seed: Int) {
  pool = each(Pool.all)
  var rng = random.new(seed)
  var scenario = Scenario { ..rush_in(pool, edit rng), crashes: crashes_in(pool, edit rng) }
  senders = scenario.policy.senders(pool)
  for edit partner in scenario.partners[..senders] {
    partner.script = partner.script + [Phase { from_ms: rush_ms, replies: [:stall] }]
  }

  // No stalled call lasts until its timeout, but the others are served before the third crash.
  scenario.until_ms = scenario.crashes[2].at_ms
  for healthy in report_of(scenario).partners[senders..] {
    expect healthy.events.count(event => event.delay_ms is not none) >= 5
  }
}
