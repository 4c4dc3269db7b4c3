// Whole runs in which a partner has its own `timeout_ms`, as their reports show them.
import ./policy { Policy }
import ./protocol { Carried }
import ./report { PartnerReport }
import ./results { arrival, calls, history, is_sent, report_of, text_of }
import ./scenario { Partner, Scenario }
import ./scenes { app, one_strike, outage, scene, starts_badly, takeover_in_3s }

// It needs longer than the slow pool's timeout, and has it.
const slow_app = starts_badly("a", refuse_ms: 100, accept_ms: 12_000, timeout_ms: 15_000)

fn starts(partner: PartnerReport) -> List<Text> {
  calls(partner).map(call => "{call.worker} {call.at_ms}")
}

test "a longer timeout gets a slow app its event" {
  scenario = scene([slow_app], policy: one_strike)
  expect starts(report_of(scenario).partners[0]) == ["fast-1 1", "slow-1 301"]
  expect text_of(scenario).lines()[0]
    == "After 12.301s: 1 of 1 event delivered, with 1 repeated notification."
  expect text_of(scene([Partner { ..slow_app, timeout_ms: none }], policy: one_strike)).lines()[0]
    == "After 3600.000s: 0 of 1 event delivered, with 94 repeated notifications."
}

test "a reply at the very limit of a partner's timeout is in time" {
  at_limit = starts_badly("a", refuse_ms: 100, accept_ms: 15_000, timeout_ms: 15_000)
  in_time = report_of(scene([at_limit], policy: one_strike)).partners[0]
  expect in_time.events[0].delay_ms == 15_301

  over_limit = starts_badly("a", refuse_ms: 100, accept_ms: 15_001, timeout_ms: 15_000)
  scenario = scene([over_limit], policy: one_strike)
  late = report_of(Scenario { ..scenario, until_ms: 15_701 }).partners[0]
  expect starts(late) == ["fast-1 1", "slow-1 301", "slow-1 15701"]
  expect calls(late)[1].ending == :timed_out and late.slow_sending_ms == 15_000
}

test "a longer timeout doesn't help a partner pass a trial" {
  a = report_of(scene([slow_app], count: 3, policy: one_strike)).partners[0]
  expect a.events.map(event => event.delay_ms) == [12_301, 24_301, 36_301]
  expect history(a)[1..] == ["cooled_down trial slow-1 -", "failed_trial slow slow-1 -"]
  expect a.lanes[2..].map(change => change.at_ms) == [12_301, 24_301]
}

test "a shorter timeout applies in both pools" {
  scenario = Scenario { ..scene([app("a", [:stall], timeout_ms: 800)]), until_ms: 5_000 }
  a = report_of(scenario).partners[0]
  expect starts(a) == ["fast-1 1", "fast-1 1001", "fast-1 2201", "slow-1 3801"]
  expect history(a) == ["struck_out slow fast-1 slow-1"] and arrival(a.lanes[1]).at_ms == 3_002
  expect arrival(a.lanes[1]).carried
    == Carried { next_event: 1, backlog: 1, attempts: 3, used_share_ms: 800 }
  expect (a.fast_sending_ms, a.slow_sending_ms) == (2_400, 800)
}

test "a longer timeout doesn't keep a fast sender past the fast timeout" {
  a = report_of(scene([app("a", [:accept(12_000)], timeout_ms: 15_000)])).partners[0]
  expect starts(a) == ["fast-1 1", "fast-1 2201", "fast-1 4601", "slow-1 7401"]
  expect a.fast_sending_ms == 6_000 and a.events[0].delay_ms == 19_401
}

test "a call that outlasts the pool's timeout adds its whole length to the share" {
  policy = Policy { ..one_strike, slow_senders: 1, cooldown_ms: 300_000 }
  partners = [slow_app, starts_badly("b", refuse_ms: 100, accept_ms: 5_000)]
  report = report_of(scene(partners, count: 4, policy: policy))
  [a, b] = report.partners else panic("there are two")
  expect starts(a)[1..] == [301, 27_301, 44_301, 56_301].map(at => "slow-1 {at}")
  expect starts(b)[1..] == [12_301, 17_301, 22_301, 39_301].map(at => "slow-1 {at}")
}

test "a takeover waits for a longer timeout, and the stand-in goes on with it" {
  policy = Policy { ..one_strike, slow_workers: 2, takeover_ms: 3_000 }
  var scenario = scene([slow_app], policy: policy)
  scenario.crashes = [outage("slow-1", 1_000, 60_000)]
  a = report_of(scenario).partners[0]
  expect history(a)[1] == "stood_in slow slow-1 slow-2"
  expect arrival(a.lanes[2]).carried
    == Carried { next_event: 1, backlog: 1, attempts: 2, used_share_ms: 0 }
  expect is_sent(calls(a)[2], "slow-2", 15_301, 15_900)
  expect calls(a).map(call => call.ending) == [:refused, :cut_off, :accepted]
}

test "a second call in a row that's cut off uses the timeout that it was given" {
  (timeout_ms, used_share_ms) = each((800, 800), (15_000, 2_000))
  var scenario = scene([app("a", [:stall], timeout_ms: timeout_ms)], policy: takeover_in_3s)
  scenario.crashes = [outage("fast-1", 100, 100), outage("fast-1", 300, 60_000)]
  a = report_of(scenario).partners[0]
  expect starts(a)[..2] == ["fast-1 1", "fast-1 200"]
  expect history(a)[0] == "stood_in fast fast-1 fast-2"
  expect arrival(a.lanes[1]).carried
    == Carried { next_event: 1, backlog: 1, attempts: 2, used_share_ms }
}

test "the longest timeout can be used in full, and charged for a call that's cut off" {
  longest = 1_000_000_000_000
  partner = starts_badly("a", refuse_ms: 100, accept_ms: longest - 3_000, timeout_ms: longest)
  var scenario = scene([partner], policy: one_strike)
  scenario.crashes = [outage("slow-1", 1_000, 100), outage("slow-1", 2_000, 1_000)]
  scenario.until_ms = longest
  a = report_of(scenario).partners[0]
  expect calls(a).map(call => call.ending) == [:refused, :cut_off, :cut_off, :accepted]
  expect a.events[0].delay_ms == longest
}
