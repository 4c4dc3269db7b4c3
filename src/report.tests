import ./network { Conditions, Outage }
import ./policy { Policy }
import ./protocol { MessageKind, WorkerId }
import ./scenario { Events, Loss, Partner }
import ./scripts { Phase, Reply }

const fast_1: Node = :worker(WorkerId { pool: :fast, number: 1 })
const slow_1: Node = :worker(WorkerId { pool: :slow, number: 1 })

// One partner has `count` events at time 0, and a message takes 10 ms.
fn scene(replies: [Reply], count: Int) -> Scenario {
  Scenario {
    partners: [Partner { name: "ann", script: [Phase { replies }] }],
    events: [Events { partner: "ann", invoice: "INV-1", count }],
    policy: Policy { strikes: 1, timely_run: 1, cooldown_ms: 1 },
    network: Conditions { min_delay_ms: 10, max_delay_ms: 10 },
  }
}

fn report_of(scenario: Scenario) -> Report { Report(scenario, simulation.run(scenario)) }

test "the lane history has each change, and what each move carried" {
  losses = [Loss { message: :handover, partner: "ann", count: 2 }]
  ann = report_of(Scenario { ..scene([:stall, :refuse(30), :accept(50)], 1), losses }).partners[0]
  expect ann.lanes.map(change => (change.at_ms, change.lane, change.reason)) == [
    (0, :fast, :start),
    (2_010, :slow, :struck_out),
    (2_520, :trial, :cooled_down),
    (2_550, :slow, :failed_trial),
    (2_950, :trial, :cooled_down),
    (3_000, :fast, :passed_trial),
  ]

  carried = Carried { next_event: 1, backlog: 1, attempts: 1, used_share_ms: 2_000 }
  expect ann.lanes[1].arrival == Arrival { at_ms: 2_520, worker: slow_1, carried }
  expect ann.lanes[1].lost_handovers == 2 and ann.lanes[5].lost_handovers == 0
  expect (ann.fast_sending_ms, ann.slow_sending_ms) == (2_000, 80)
  expect ann.events[0].delay_ms == 3_000 and ann.events[0].repeats() == 2
}

// The partner returns at 3,720, and its second handover arrives at 3,730. The fast worker has had
// no receipt for the first, and repeats it every 5 ms.
fn unreceipted_return() -> Scenario {
  base = scene([:stall, :accept(1_510)], 1)
  Scenario {
    ..base,
    policy: Policy { ..base.policy, timely_ms: 2_000, resend_ms: 5 },
    losses: [Loss { message: :receipt, partner: "ann", count: 500 }],
  }
}

test "a lost repeat of an earlier handover isn't counted against a later move" {
  var scenario = unreceipted_return()
  if each(true, false) {
    scenario.losses.push(Loss { message: :handover, partner: "ann", at_ms: 3_721 })
  } else {
    scenario.crashes.push(Outage { node: slow_1, at_ms: 3_721, for_ms: 5 })
  }

  journal = simulation.run(scenario).journal
  expect journal.any(entry => entry.at == 3_725 and entry.happening == :lost(0, :handover, 1))

  back = report_of(scenario).partners[0].lanes[3]
  expect (back.reason, back.at_ms) == (:passed_trial, 3_720) and back.arrival?.at_ms == 3_730
  expect back.lost_handovers == 0
}

test "each lost message is counted once, and a duplicate isn't a loss" {
  var scenario = scene([:stall, :accept(50)], 1)
  scenario.network.duplicate_percent = each(0, 100)
  expect report_of(scenario).lost_messages == 0

  message = each(MessageKind.all)
  scenario.losses.push(Loss { message, partner: "ann", count: 3 })
  report = report_of(scenario)
  expect report.lost_messages == 3
  expect report.partners[0].lanes[1].lost_handovers == if message == :handover { 3 } else { 0 }
}

test "each copy of a message that reaches a worker while it's down is lost" {
  var scenario = scene([:accept(50)], 1)
  scenario.crashes.push(Outage { node: slow_1, at_ms: 0, for_ms: 100 })
  expect report_of(scenario).lost_messages == 1
  scenario.network.duplicate_percent = 100
  expect report_of(scenario).lost_messages == 2
}

test "a call that a crash cut off is reported, and its time counts until the crash" {
  crashes = [Outage { node: fast_1, at_ms: 50, for_ms: 100 }]
  report = report_of(Scenario { ..scene([:accept(100)], 2), crashes })
  ann = report.partners[0]
  expect ann.events[0].notifications.map(sent => sent.ending) == [:cut_off, :accepted]
  expect ann.events.map(event => event.delay_ms) == [250, 350]
  expect report.crashes == 1 and ann.fast_sending_ms == 240
}

test "a run that's stopped reports its open call and its undelivered events" {
  ann = report_of(Scenario { ..scene([:stall], 2), until_ms: 500 }).partners[0]
  expect ann.events[0].notifications.map(sent => sent.ending) == [:open]
  expect ann.events.all(event => event.delay_ms is none) and ann.fast_sending_ms == 490
}

fn always_takes(name: Str, ms: Int) -> Partner {
  Partner { name, script: [Phase { replies: [:accept(ms)] }] }
}

test "busy partners get the same sending time, however long their calls take" {
  partners = [
    always_takes("a", 20),
    always_takes("b", 70),
    always_takes("c", 150),
    always_takes("d", 500),
  ]
  senders = each(1, 2, 3)
  report = report_of(Scenario {
    partners,
    events: partners.map(partner => Events { partner: partner.name, invoice: "", count: 3_000 }),
    policy: Policy { fast_workers: 1, fast_senders: senders },
    until_ms: 60_000,
  })

  // Each is within one longest call of an equal share.
  for partner in report.partners {
    expect (partner.fast_sending_ms - 60_000 * senders / 4).abs() <= 500
  }
}

test "once stalled partners are moved, a healthy one doesn't wait for them" {
  stalled = ["x", "y", "z"].map(name => Partner { name, script: [Phase { replies: [:stall] }] })
  steady = Events { partner: "ann", invoice: "", at_ms: 20_000, count: 100, every_ms: 300 }
  scenario = Scenario {
    partners: [always_takes("ann", 50)] + stalled,
    events: [steady] + stalled.map(partner => Events { partner: partner.name, invoice: "" }),
    policy: Policy { fast_workers: 1, fast_senders: 1 },
    network: Conditions { min_delay_ms: 10, max_delay_ms: 10 },
    crashes: [Outage { node: slow_1, at_ms: 30_000, for_ms: 10_000 }],
  }

  expect report_of(scenario).partners[0].events.all(event => event.delay_ms == 60)

  // With no slow lane, it does.
  together = Scenario { ..scenario, policy: Policy { ..scenario.policy, strikes: 1_000_000 } }
  expect report_of(together).partners[0].events.any(event => (event.delay_ms else 0) > 2_000)
}

test "a message isn't lost to a partition that hasn't begun" {
  var scenario = scene([:accept(50)], 1)
  scenario.network.partitions.push(Outage { node: fast_1, at_ms: 8, for_ms: 100 })
  expect report_of(Scenario { ..scenario, until_ms: 5 }).lost_messages == 0
  expect report_of(Scenario { ..scenario, until_ms: 10 }).lost_messages == 1
}

test "each copy of a message that runs into a partition is lost" {
  var scenario = scene([:stall, :accept(50)], 1)  // The handover is sent at 2,010.
  scenario.network.duplicate_percent = 100
  scenario.network.partitions.push(Outage { node: slow_1, at_ms: 2_015, for_ms: 100 })
  report = report_of(scenario)
  expect (report.lost_messages, report.partners[0].lanes[1].lost_handovers) == (2, 2)
}
