// Whole runs with `takeover_ms`, as their reports show them.
import ./drawn { random_scenario }
import ./network { Conditions }
import ./policy { Policy }
import ./protocol { Carried }
import ./report { Arrival }
import ./results { arrival, calls, history, is_sent, report_of, text_of, trace_of }
import ./scenario { Events, Loss, Scenario }
import ./scenes { app, node, outage, scene, takeover_in_3s }
import ./scripts { Phase, Reply }
import ./show
import ./simulation

fn two_steady_partners(down_ms: Int) -> Scenario {
  partners = [app("a", [:accept(50)]), app("b", [:accept(50)])]
  crashes = [outage("fast-1", 10_500, down_ms)]
  Scenario { ..scene(partners, count: 60, every_ms: 1_000, policy: takeover_in_3s), crashes }
}

test "another worker stands in for one that's down, until it has been back for a while" {
  report = report_of(two_steady_partners(30_000))
  [a, b] = report.partners else panic("there are two")
  expect is_sent(a.events[11].notifications[0], "fast-2", 13_250, 14_250)
  expect history(a) == ["stood_in fast fast-1 fast-2", "went_home fast fast-2 fast-1"]
  expect 43_500 <= arrival(a.lanes[2]).at_ms <= 44_500
  expect calls(a)[45..].all(call => call.worker == node("fast-1"))
  expect calls(b).map(call => call.at_ms) == List.filled_by(60, i => 1_000 * i + 1)
  expect show.report_text(report)
    .starts_with("After 59.051s: 120 of 120 events delivered, with 0 repeated notifications.")
}

test "nobody stands in for a short crash, or without the setting" {
  a = report_of(two_steady_partners(2_000)).partners[0]
  expect history(a).is_empty() and is_sent(calls(a)[11], "fast-1", 12_501, 12_501)

  waiting = report_of(Scenario { ..two_steady_partners(30_000), policy: Policy {} }).partners[0]
  expect history(waiting).is_empty() and is_sent(calls(waiting)[11], "fast-1", 40_501, 40_501)
}

test "a stand-in with no partners of its own goes on with the strikes, attempts and share" {
  var scenario = scene([app("a", [:refuse(100)])], policy: takeover_in_3s)
  scenario.crashes = [outage("fast-1", 500, 60_000)]
  a = report_of(scenario).partners[0]
  expect is_sent(calls(a)[0], "fast-1", 1, 1) and is_sent(calls(a)[1], "fast-1", 301, 301)
  expect is_sent(calls(a)[2], "fast-2", 3_250, 4_250)
  expect history(a)[..2] == ["stood_in fast fast-1 fast-2", "struck_out slow fast-2 slow-1"]

  carried = Carried { next_event: 1, backlog: 1, attempts: 2, used_share_ms: 100 }
  expect arrival(a.lanes[1]).carried == carried
  expect arrival(a.lanes[2]).carried == Carried { ..carried, attempts: 3 }
}

test "a worker that's only cut off goes on calling until it loses the partner" {
  var scenario = scene([app("a", [:accept(400)])], count: 20, policy: takeover_in_3s)
  scenario.network.partitions.push(outage("fast-1", 500, 60_000))
  a = report_of(scenario).partners[0]
  sent = calls(a)
  expect sent.size == 20 and a.events.all(event => event.delay_ms is not none)
  for i in 0..9 { expect is_sent(sent[i], "fast-1", 400 * i + 1, 400 * i + 1) }
  expect sent[9].at_ms <= 6_500 and sent[9..].all(call => call.worker == node("fast-2"))
  for i in 1..20 { expect sent[i].at_ms - sent[i - 1].at_ms >= 400 }
}

test "a takeover waits for the timeout of a call that's saved as open" {
  var scenario = scene([app("a", [:accept(50)])], policy: takeover_in_3s)
  scenario.policy.fast_timeout_ms = 8_000
  scenario.events[0].at_ms = 1_000
  scenario.crashes.push(outage("fast-1", 1_010, 20_000))
  a = report_of(scenario).partners[0]
  expect calls(a).map(call => call.ending) == [:cut_off, :accepted]
  expect is_sent(calls(a)[0], "fast-1", 1_001, 1_001)
  expect is_sent(calls(a)[1], "fast-2", 9_001, 9_750)
  expect arrival(a.lanes[1]).carried
    == Carried { next_event: 1, backlog: 1, attempts: 1, used_share_ms: 0 }
}

test "a stand-in that goes silent has all of its partners dealt out" {
  nine = List.filled_by(9, i => app("p{i + 1}", [:accept(50)]))
  var scenario = scene(nine, count: 30, every_ms: 1_000, policy: takeover_in_3s)
  scenario.policy.fast_workers = 3
  scenario.crashes = [outage("fast-1", 10_500, 60_000), outage("fast-2", 20_500, 60_000)]
  partners = report_of(scenario).partners
  expect partners.map(partner => partner.events[17].notifications[0].worker)
    == [2, 2, 3, 3, 2, 3, 2, 2, 3].map(number => node("fast-{number}"))
  expect partners.all(partner => partner.events[27].notifications[0].worker == node("fast-3"))
}

test "a move to a silent worker ends at its stand-in, or waits if there's none" {
  (slow_workers, to, from_ms) = each((2, "slow-2", 3_000), (1, "slow-1", 100_000))
  var scenario = scene([app("a", [:stall])], policy: takeover_in_3s)
  scenario.policy = Policy { ..scenario.policy, slow_workers, strikes: 1 }
  scenario.crashes.push(outage("slow-1", 0, 100_000))
  a = report_of(scenario).partners[0]
  expect history(a)[0] == "struck_out slow fast-1 {to}" and a.lanes[1].at_ms == 2_001

  moved = arrival(a.lanes[1])
  expect from_ms <= moved.at_ms <= from_ms + 1_000
  expect moved.carried == Carried { next_event: 1, backlog: 1, attempts: 1, used_share_ms: 2_000 }
  expect calls(a)[1..]
    .all(call => call.at_ms >= moved.at_ms and "{call.worker}".starts_with("slow"))
}

test "nobody goes silent for a crash of the outbox" {
  var scenario = scene([app("a", [:accept(400)])], count: 50, policy: takeover_in_3s)
  scenario.crashes = [outage("outbox", 500, 10_000)]
  report = report_of(scenario)
  a = report.partners[0]
  expect history(a).is_empty() and calls(a).size == 50
  for i, call in calls(a) { expect is_sent(call, "fast-1", 400 * i + 1, 400 * i + 1) }
  expect (report.lost_messages, report.ended_ms) == (0, 20_001)
}

test "a stand-in finishes a handover that a silent worker began" {
  var scenario = scene([app("a", [:stall])], policy: takeover_in_3s)
  scenario.policy.strikes = 1
  scenario.losses.push(Loss { message: :handover, partner: "a" })
  scenario.crashes.push(outage("fast-1", 2_100, 60_000))
  a = report_of(scenario).partners[0]
  expect history(a)[..2] == ["struck_out slow fast-1 slow-1", "cooled_down trial slow-1 -"]
  expect a.lanes[1].lost_handovers == 1 and arrival(a.lanes[1]).at_ms == 5_003

  lines = trace_of(scenario)
  expect lines.has("5.002s  fast-2  a: took on the handover that fast-1 was sending")
  expect lines.has("5.003s  slow-1  a: took over 1 event from #1, 1 attempt, 2.000s of used share")
}

test "an order that's lost is counted, traced as a takeover and sent again" {
  var scenario = scene([app("a", [:accept(50)])], count: 2, every_ms: 5_000, policy: takeover_in_3s)
  scenario.crashes.push(outage("fast-1", 100, 60_000))
  scenario.network.partitions.push(outage("fast-2", 3_000, 100))
  expect trace_of(scenario).has("3.002s  outbox  a: lost message (takeover)")
  expect text_of(scenario).lines()[1] == "Faults: 1 crash and 1 lost message."

  a = report_of(scenario).partners[0]
  expect history(a) == ["stood_in fast fast-1 fast-2"] and arrival(a.lanes[1]).at_ms == 3_253
}

test "a run that stops in the middle of a takeover says so" {
  var scenario = scene([app("a", [:accept(400)])], count: 20, policy: takeover_in_3s)
  scenario.network.partitions.push(outage("fast-1", 500, 60_000))
  text = text_of(Scenario { ..scenario, until_ms: 3_700 })
  expect text.contains(" 3.601s  fast  fast-1  left for a stand-in; still being handed over\n")
  expect text.ends_with("  Not delivered: 11 events from #10, which has waited 3.700s\n")
}

test "a partner that passes its trial enters the fast pool at a stand-in, and later goes home" {
  var scenario =
    scene([app("a", [:accept(50)])], count: 40, every_ms: 1_000, policy: takeover_in_3s)
  scenario.policy.strikes = 1
  scenario.partners[0].script = [
    Phase { replies: [:refuse(50)] },
    Phase { from_ms: 100, replies: [:accept(50)] },
  ]
  scenario.crashes.push(outage("fast-1", 1_000, 20_000))
  expect history(report_of(scenario).partners[0]) == [
    "struck_out slow fast-1 slow-1",
    "cooled_down trial slow-1 -",
    "passed_trial fast slow-1 fast-2",
    "went_home fast fast-2 fast-1",
  ]
}

test "a partner that's never idle goes home as its call ends" {
  var scenario = scene([app("a", [:accept(400)])], count: 50, policy: takeover_in_3s)
  scenario.crashes = [outage("fast-1", 500, 10_000)]
  a = report_of(scenario).partners[0]
  last_away = calls(a).last_where(call => call.worker == node("fast-2")) else panic("it stood in")
  expect last_away.at_ms <= 13_502 and a.lanes[2].at_ms == last_away.at_ms + 400
  expect arrival(a.lanes[2]).at_ms == a.lanes[2].at_ms + 1
  expect a.events.sum(event => event.repeats()) == 1  // For the call that the crash cut off.
}

test "a partner that goes home as its call times out carries that call's share" {
  partners = [app("a", [each(Reply.refuse(2_000), :stall)]), app("b", [:accept(400)])]
  var scenario = scene(partners, policy: takeover_in_3s)
  scenario.events = [
    Events { partner: "a", invoice: "INV-1", at_ms: 12_100 },
    Events { partner: "b", invoice: "INV-2", at_ms: 12_000, count: 2 },
  ]
  scenario.policy.fast_senders = 1
  scenario.crashes = [outage("fast-1", 1_000, 9_000)]
  a = report_of(scenario).partners[0]
  expect is_sent(calls(a)[0], "fast-2", 12_401, 12_401)

  carried = Carried { next_event: 1, backlog: 1, attempts: 1, used_share_ms: 2_000 }
  expect arrival(a.lanes[2]) == Arrival { at_ms: 14_402, worker: node("fast-1"), carried }
}

test "a partner whose last strike is a timeout is handed over, though it was due to go home" {
  var scenario = scene([app("a", [:stall])], policy: takeover_in_3s)
  scenario.policy.strikes = 1
  scenario.events[0].at_ms = 12_100
  scenario.crashes = [outage("fast-1", 1_000, 9_000), outage("fast-1", 13_100, 60_000)]
  a = report_of(scenario).partners[0]
  expect history(a)[1] == "struck_out slow fast-2 slow-1" and arrival(a.lanes[2]).at_ms == 14_102
}

test "a partner that's let go, and dealt back before it arrives, has no entry" {
  // The order to go home gets to fast-1 at 13,502, in a call that ends after its second crash.
  var scenario = scene([app("a", [:accept(400)])], count: 50, policy: takeover_in_3s)
  scenario.crashes = [outage("fast-1", 500, 10_000), outage("fast-1", 13_503, 60_000)]
  a = report_of(scenario).partners[0]
  expect history(a) == ["stood_in fast fast-1 fast-2"]
  expect a.events.all(event => event.delay_ms is not none)
}

test "a stand-in is traced as standing in for the home worker, wherever the partner comes from" {
  var scenario = scene([app("a", [:accept(400)])], count: 2, policy: takeover_in_3s)
  scenario.events[0].at_ms = 12_900
  scenario.crashes = [outage("fast-1", 1_000, 9_000), outage("fast-1", 13_100, 60_000)]
  if each(false, true) {
    scenario.policy.fast_workers = 3
    scenario.crashes.push(outage("fast-2", 1_000, 5_000))
  }

  expect trace_of(scenario).has(
    "16.002s  fast-2  a: stood in for fast-1, and took over 1 event from #2, 0 attempts, "
      + "0.400s of used share"
  )
}

test "a home worker that takes back a partner that it let go is traced with no other name" {
  var scenario = scene([app("a", [:accept(400)])], count: 20, policy: takeover_in_3s)
  scenario.network.partitions.push(outage("fast-1", 500, 4_000))
  scenario.crashes = [outage("fast-2", 3_300, 60_000)]
  expect trace_of(scenario)
    .has("6.252s  fast-1  a: went home, with 11 events from #10, 0 attempts, 0.400s of used share")
}

test "signs of life aren't logged, lost or waited for" {
  var scenario = scene([app("a", [:accept(50)])], policy: takeover_in_3s)
  scenario.network.partitions.push(outage("fast-2", 0, 60_000))
  run = simulation.run(scenario)
  expect run.ended_at == 51 and run == simulation.run(Scenario { ..scenario, policy: Policy {} })
}

test "with no faults and a fixed delay, the setting changes nothing" (seed: Int, delay_ms: u8) {
  var plain = Scenario { ..random_scenario(seed), crashes: [], losses: [] }
  plain.network = Conditions { min_delay_ms: Int(delay_ms), max_delay_ms: Int(delay_ms) }
  var watched = copy plain
  watched.policy.takeover_ms = 2 * (plain.policy.resend_ms + Int(delay_ms))
  expect simulation.run(watched) == simulation.run(plain)
}

test "the signs of life in a long quiet time cost nothing, whether they're heard or lost" {
  var scenario =
    scene([app("a", [:accept(50)])], count: 2, every_ms: 1_000_000_000_000, policy: takeover_in_3s)
  scenario.network.partitions.push(outage("fast-1", 1_000, 400_000_000_000))
  scenario.crashes.push(outage("outbox", 500_000_000_000, 400_000_000_000))
  a = report_of(scenario).partners[0]
  expect history(a) == ["stood_in fast fast-1 fast-2", "went_home fast fast-2 fast-1"]
  expect a.lanes[1..].map(change => change.at_ms) == [3_752, 400_000_004_002]
  expect is_sent(calls(a)[1], "fast-1", 1_000_000_000_001, 1_000_000_000_001)
}
