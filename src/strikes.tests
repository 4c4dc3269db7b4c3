// Whole runs with apps that are bad only some of the time, as their reports show them.
import ./policy { Policy }
import ./report { PartnerReport }
import ./results { calls, history, is_sent, report_of }
import ./scenario { Events, Partner }
import ./scenes { app, outage, scene, takeover_in_3s }
import ./scripts { Phase, Reply }

// These replies, and then `count` acceptances after 50 ms.
fn then_timely(replies: List<Reply>, count: Int) -> List<Reply> {
  replies + List.filled(count, Reply.accept(50))
}

fn struck_out_at(partner: PartnerReport) -> Int? {
  partner.lanes.first_where(change => change.reason == :struck_out)?.at_ms
}

test "apps that stall on two calls in five are moved, and stop delaying a healthy one" {
  policy = Policy { fast_workers: 1 }
  var scenario = scene([app("a", [:accept(50)])], count: 3_000, every_ms: 200, policy: policy)
  for i in 0..10 {
    scenario.partners.push(app("p{i}", then_timely([:stall, :stall], 3)))
    scenario.events.push(Events { partner: "p{i}", invoice: "", count: 600, every_ms: 1_000 })
  }

  partners = report_of(scenario).partners
  expect partners[1..].all(partner => struck_out_at(partner) is some(at) and at <= 33_000)
  expect partners[0].events.filter_map(event => event.delay_ms).max() == 15_851
}

test "an average just above timely_ms keeps the strikes" {
  scenario = scene([app("a", then_timely([:accept(1_851)], 3))], count: 12)
  expect struck_out_at(report_of(scenario).partners[0]) == 5_854
}

test "an average of timely_ms or less clears them, even after a longer run" {
  replies = each(
    then_timely([:accept(1_850)], 3),
    then_timely([:accept(1_851)], 4),
    then_timely([:refuse(100)], 3),
  )
  expect history(report_of(scene([app("a", replies)], count: 12)).partners[0]).is_empty()
}

test "a stand-in goes on with the average" {
  first = Phase { replies: then_timely([:accept(1_851)], 3) }
  later = Phase { from_ms: 5_000, replies: then_timely([:accept(1_850)], 3) }
  var scenario = scene([Partner { name: "a", script: [first, later] }], policy: takeover_in_3s)
  scenario.events = [
    Events { partner: "a", invoice: "INV-1", count: 4 },
    Events { partner: "a", invoice: "INV-2", count: 12, at_ms: 10_000 },
  ]
  scenario.crashes = [outage("fast-1", 3_000, 60_000)]
  a = report_of(scenario).partners[0]
  expect is_sent(calls(a)[4], "fast-2", 10_001, 10_001) and struck_out_at(a) == 13_851
}

test "the average survives a crash, and leaves out the call that it cut off" {
  // The second call is cut off after 10 ms, and each late reply is followed by three timely ones.
  (late_ms, expected) = each((1_851, 5_874), (1_850, none))
  first = Phase { replies: [:accept(late_ms), :stall] }
  later = Phase { from_ms: 1_860, replies: then_timely([], 3) + [Reply.accept(late_ms)] }
  var scenario = scene([Partner { name: "a", script: [first, later] }], count: 12)
  scenario.crashes = [outage("fast-1", 1_862, 10)]
  a = report_of(scenario).partners[0]
  expect calls(a)[1].ending == :cut_off and struck_out_at(a) == expected
}
