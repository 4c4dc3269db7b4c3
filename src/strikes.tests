// Whole runs with apps that are bad only some of the time, as their reports show them.
import ./network { Conditions }
import ./policy { Policy }
import ./report { PartnerReport }
import ./scenario { Events, Partner, Scenario }
import ./scripts { Phase, Reply }
import ./takeover { calls, history, is_sent, outage, report_of }

// Partner a has 12 events at 0. A message takes 1 ms.
fn scene(replies: List<Reply>) -> Scenario {
  Scenario {
    partners: [Partner { name: "a", script: [Phase { replies }] }],
    events: [Events { partner: "a", invoice: "INV-1", count: 12 }],
    network: Conditions { min_delay_ms: 1, max_delay_ms: 1 },
  }
}

// These replies, and then `count` acceptances after 50 ms.
fn then_timely(replies: List<Reply>, count: Int) -> List<Reply> {
  replies + List.filled(count, Reply.accept(50))
}

fn struck_out_at(partner: PartnerReport) -> Int? {
  partner.lanes.first_where(change => change.reason == :struck_out)?.at_ms
}

test "apps that stall on two calls in five are moved, and stop delaying a healthy one" {
  var scenario = scene([:accept(50)])
  scenario.policy = Policy { fast_workers: 1 }
  scenario.events[0] = Events { ..scenario.events[0], count: 3_000, every_ms: 200 }
  script: List<Phase> = [Phase { replies: then_timely([:stall, :stall], 3) }]
  for i in 0..10 {
    scenario.partners.push(Partner { name: "p{i}", script })
    scenario.events.push(Events { partner: "p{i}", invoice: "", count: 600, every_ms: 1_000 })
  }

  partners = report_of(scenario).partners
  expect partners[1..].all(partner => struck_out_at(partner) is some(at) and at <= 33_000)
  expect partners[0].events.filter_map(event => event.delay_ms).max() == 15_851
}

test "an average just above timely_ms keeps the strikes" {
  expect struck_out_at(report_of(scene(then_timely([:accept(1_851)], 3))).partners[0]) == 5_854
}

test "an average of timely_ms or less clears them, even after a longer run" {
  replies = each(
    then_timely([:accept(1_850)], 3),
    then_timely([:accept(1_851)], 4),
    then_timely([:refuse(100)], 3),
  )
  expect history(report_of(scene(replies)).partners[0]).is_empty()
}

test "a stand-in goes on with the average" {
  var scenario = scene(then_timely([:accept(1_851)], 3))
  later = Phase { from_ms: 5_000, replies: then_timely([:accept(1_850)], 3) }
  scenario.partners[0].script = scenario.partners[0].script + [later]
  scenario.events = [
    Events { partner: "a", invoice: "INV-1", count: 4 },
    Events { partner: "a", invoice: "INV-2", count: 12, at_ms: 10_000 },
  ]
  scenario.policy = Policy { takeover_ms: 3_000 }
  scenario.crashes = [outage("fast-1", 3_000, 60_000)]
  a = report_of(scenario).partners[0]
  expect is_sent(calls(a)[4], "fast-2", 10_001, 10_001) and struck_out_at(a) == 13_851
}

test "the average survives a crash, and leaves out the call that it cut off" {
  // The second call is cut off after 10 ms, and each late reply is followed by three timely ones.
  (late_ms, expected) = each((1_851, 5_874), (1_850, none))
  var scenario = scene(then_timely([:accept(late_ms)], 3))
  first = Phase { replies: [:accept(late_ms), :stall] }
  later = Phase { from_ms: 1_860, replies: then_timely([], 3) + [Reply.accept(late_ms)] }
  scenario.partners[0].script = [first, later]
  scenario.crashes = [outage("fast-1", 1_862, 10)]
  a = report_of(scenario).partners[0]
  expect calls(a)[1].ending == :cut_off and struck_out_at(a) == expected
}
