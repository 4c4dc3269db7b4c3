// Draws the random scenarios that are audited.
import random
import ./network { Conditions, Outage }
import ./policy { Policy, Pool }
import ./protocol { Node, WorkerId }
import ./scenario { Events, Losable, Loss, Partner, Scenario }
import ./scripts { Phase, Reply }

fn random_reply(edit rng: random.Rng) -> Reply {
  match rng.below(8) {
    0 => :stall
    1 => :refuse(rng.between(0, 400))
    2 => :accept(100 * rng.between(1, 7))  // These fall exactly on the limits.
    3 => :accept(rng.between(0, 700))
    else => :accept(rng.between(0, 100))
  }
}

fn random_partner(name: Str, edit rng: random.Rng) -> Partner {
  var script = List<Phase>(), from_ms = 0

  // Partners that recover together compete for trials.
  if rng.below(2) == 0 {
    script.push(Phase { replies: [:stall] })
    from_ms = 4_000
  }

  for _ in 0..rng.below(5) {
    script.push(Phase {
      from_ms,
      replies: List.filled_by(rng.between(1, 4), _ => random_reply(edit rng)),
    })

    from_ms += rng.between(1, 4_000)
  }

  script.push(Phase { from_ms, replies: [:accept(rng.between(0, 100))] })
  Partner { name, script }
}

fn random_outages(policy: Policy, edit rng: random.Rng) -> List<Outage> {
  List.filled_by(rng.below(20), _ => {
    pool = Pool.all[rng.below(2)]
    worker = WorkerId { pool, number: rng.between(1, policy.workers(pool)) }
    node: Node = if rng.below(6) == 0 { :outbox } else { :worker(worker) }
    Outage { node, at_ms: rng.below(10_000), for_ms: rng.between(1, 1_000) }
  })
}

pub fn covers(outages: [Outage], node: Node, time: Int) -> Bool {
  outages.any(outage => outage.node == node and 0 <= time - outage.at_ms < outage.for_ms)
}

pub fn random_scenario(seed: Int) -> Scenario {
  var rng = random.new(seed)
  policy = Policy {
    fast_workers: rng.between(1, 2),
    fast_senders: rng.between(1, 3),
    fast_timeout_ms: 300,
    slow_workers: rng.between(1, 2),
    slow_senders: rng.between(1, 3),
    slow_timeout_ms: 600,
    trial_senders: rng.between(1, 2),
    timely_ms: 100,
    strikes: rng.between(1, 3),
    timely_run: rng.between(1, 4),
    cooldown_ms: rng.between(1, 500),
    max_cooldown_ms: 1_500,
    retry_ms: rng.between(1, 50),
    max_retry_ms: 300,
    resend_ms: rng.between(20, 200),
  }

  partners = List.filled_by(rng.between(1, 6), i => random_partner("p{i}", edit rng))
  events = List.filled_by(rng.between(1, 10), i => Events {
    partner: "p{rng.below(partners.size)}",
    invoice: "INV-{i}",
    at_ms: rng.below(5_000),
    count: rng.between(1, 30),
    every_ms: 100 * rng.below(4),
  })

  losses = List.filled_by(rng.below(4), _ => Loss {
    message: Losable.all[rng.below(4)],
    partner: "p{rng.below(partners.size)}",
    at_ms: rng.below(5_000),
    count: rng.between(1, 20),
  })

  network = Conditions {
    seed,
    min_delay_ms: 0,
    max_delay_ms: [0, 10, 200, 3_000][rng.below(4)],  // The longest outlasts a move and a return.
    loss_percent: 20 * rng.below(4),
    duplicate_percent: 50 * rng.below(3),
    partitions: random_outages(policy, edit rng),
  }

  Scenario { partners, events, policy, network, crashes: random_outages(policy, edit rng), losses }
}

// The least delay decides the order in which nodes act, so each scenario is tried with 0, with the
// default and with a longer one. A fixed delay makes many messages arrive together.
pub type Delays = from_zero | from_default | from_longer | fixed

pub fn with_delays(take scenario: Scenario, delays: Delays) -> Scenario {
  longest = scenario.network.max_delay_ms
  (min_delay_ms, max_delay_ms) = match delays {
    :from_zero => (0, longest)
    :from_default => (Conditions {}.min_delay_ms, max(longest, Conditions {}.min_delay_ms))
    :from_longer => (longest / 2 + 2, longest + 2)
    :fixed => (100, 100)
  }

  scenario.network = Conditions { ..scenario.network, min_delay_ms, max_delay_ms }
  scenario
}

// Adds `takeover_ms`, more workers, and outages that may outlast it.
pub fn with_takeover(take scenario: Scenario, seed: Int) -> Scenario {
  var rng = random.stream(seed, 1)
  least = 2 * (scenario.policy.resend_ms + scenario.network.max_delay_ms)
  takeover_ms = least + least * rng.below(3) / 2
  scenario.policy = Policy {
    ..scenario.policy,
    fast_workers: scenario.policy.fast_workers + rng.below(3),
    slow_workers: scenario.policy.slow_workers + rng.below(2),
    takeover_ms,
  }

  span_ms = scenario.crashes.map(crash => crash.end()).max() else 1
  for i, outage in random_outages(scenario.policy, edit rng) {
    long = Outage {
      ..outage,
      at_ms: rng.below(span_ms),
      for_ms: rng.between(takeover_ms / 2, 3 * takeover_ms),
    }

    if i % 2 == 0 { scenario.crashes.push(long) } else { scenario.network.partitions.push(long) }
  }

  scenario
}

// Gives most partners a timeout of their own, which may be below, at or above either pool's.
pub fn with_timeouts(take scenario: Scenario, seed: Int) -> Scenario {
  var rng = random.stream(seed, 2)
  least = max(scenario.policy.timely_ms, 1)
  most = 3 * scenario.policy.slow_timeout_ms
  for edit partner in scenario.partners {
    match rng.below(4) {
      0 => {}
      1 => partner.timeout_ms = rng.between(least, most)
      2 => partner.timeout_ms = least * rng.between(1, 6)  // Replies fall exactly on these.
      else => partner.timeout_ms = least * 7               // So does the longest reply.
    }
  }

  scenario
}

// Rounds times to 100 ms, so that events, replies, retries, resends and crashes often coincide.
pub fn rounded(take scenario: Scenario, delay_ms: Int) -> Scenario {
  scenario.policy = Policy { ..scenario.policy, cooldown_ms: 200, retry_ms: 100, resend_ms: 100 }
  scenario.network = Conditions {
    ..scenario.network,
    min_delay_ms: delay_ms,
    max_delay_ms: delay_ms,
  }

  for edit events in scenario.events { events.at_ms = events.at_ms.round_up(100) }
  for edit crash in scenario.crashes {
    crash.at_ms = crash.at_ms.round_up(100)
    crash.for_ms = crash.for_ms.round_up(100)
  }

  for edit partner in scenario.partners {
    partner.script = partner.script.map(phase => {
      Phase { ..phase, replies: phase.replies.map(reply => rounded_down(reply)) }
    })
  }

  scenario
}

fn rounded_down(reply: Reply) -> Reply {
  match reply {
    :accept(ms) => :accept(ms - ms % 100)
    :refuse(ms) => :refuse(ms - ms % 100)
    :stall => :stall
  }
}

// Puts each setting at or near its least value, and packs the rest into a hundredth of the time.
pub fn shrunk(take scenario: Scenario, edit rng: random.Rng) -> Scenario {
  fast_timeout_ms = rng.between(1, 3)
  scenario.policy = Policy {
    ..scenario.policy,
    fast_timeout_ms,
    slow_timeout_ms: rng.between(fast_timeout_ms, 6),
    timely_ms: rng.between(0, fast_timeout_ms),
    cooldown_ms: 1,
    max_cooldown_ms: rng.between(1, 5),
    retry_ms: 1,
    max_retry_ms: rng.between(1, 5),
    resend_ms: rng.between(1, 3),
  }

  scenario.network = Conditions { ..scenario.network, min_delay_ms: 0, max_delay_ms: rng.below(3) }
  for edit events in scenario.events {
    events = Events { ..events, at_ms: events.at_ms / 100, every_ms: events.every_ms / 100 }
  }

  for edit loss in scenario.losses { loss.at_ms /= 100 }
  for edit crash in scenario.crashes { shrink(edit crash) }
  for edit partition in scenario.network.partitions { shrink(edit partition) }
  for edit partner in scenario.partners {
    partner.script = List.filled_by(partner.script.size, i => Phase {
      from_ms: partner.script[i].from_ms / 100 + i,
      replies: partner.script[i].replies.map(reply => shrunk_reply(reply)),
    })
  }

  scenario
}

fn shrink(edit outage: Outage) {
  outage.at_ms /= 100
  outage.for_ms = outage.for_ms.ceil_div(100)
}

fn shrunk_reply(reply: Reply) -> Reply {
  match reply {
    :accept(ms) => :accept(ms / 100)
    :refuse(ms) => :refuse(ms / 100)
    :stall => :stall
  }
}

// One worker has more partners than senders. Every reply is timely, though it may take the whole
// timeout. There are no events yet.
pub fn healthy_scenario(edit rng: random.Rng) -> Scenario {
  fast_senders = rng.between(1, 4)
  partners = List.filled_by(fast_senders + rng.between(1, 3), i => {
    replies = List.filled_by(rng.between(1, 3), _ => Reply.accept(10 * rng.between(1, 10)))
    Partner { name: "p{i}", script: [Phase { replies }] }
  })

  Scenario {
    partners,
    events: [],
    policy: Policy { fast_workers: 1, fast_senders, fast_timeout_ms: 100, timely_ms: 100 },
    network: Conditions { max_delay_ms: 1 },
  }
}

// The first partner has a backlog from the start. The others have occasional events for half a
// minute, and then get backlogs too.
pub fn quiet_then_rush(seed: Int) -> Scenario {
  var rng = random.new(seed)
  var scenario = healthy_scenario(edit rng)
  rush_ms = 30_000
  scenario.events.push(Events { partner: "p0", invoice: "", count: 1_000 })
  for i in 1..scenario.partners.size {
    every_ms = rng.between(100, 300)
    scenario.events.append([
      Events { partner: "p{i}", invoice: "", count: rush_ms.ceil_div(every_ms), every_ms },
      Events { partner: "p{i}", invoice: "", at_ms: rush_ms, count: 100 },
    ])
  }

  scenario
}
