// Checks that the random scenarios reach the cases in which a rule could be broken.
import ./audit { audit }
import ./drawn { Delays, random_scenario, with_delays, with_takeover, with_timeouts }
import ./lanes { Lane }

test "the random scenarios reach the cases that matter, whatever the least delay" {
  delays = each(Delays.all)
  var seen = Set<Text>()
  for seed in 0..500 {
    seen.add_all(audit(with_delays(random_scenario(seed), delays)).seen)
  }

  expect seen.keys().sorted() == [
    "all busy",
    "crash in a fast call",
    "crash in a move",
    "crash in a slow call",
    "crash in a trial call",
    "equal wait",
    "failed trial",
    "fast tie",
    "lead at its limit",
    "lost events",
    "lost handover",
    "lost receipt",
    "lost repeat of an earlier handover",
    "lost stored",
    "move",
    "reply at the limit",
    "return",
    "sender that a trial can't use",
    "slow tie",
    "strikes cleared",
    "strikes kept after a run",
    "two fast calls cut off in a row",
    "two slow calls cut off in a row",
    "wait for a trial sender",
  ]
}

test "the random scenarios reach the takeovers that matter" {
  var seen = Set<Text>()
  for seed in 0..100 {
    seen.add_all(audit(with_takeover(random_scenario(seed), seed)).seen)
  }

  for wanted in [
    "dealt back",
    "handover taken on",
    "late order",
    "lost takeover",
    "move to a stand-in",
    "wait for a call",
    "wait for a timeout",
  ] {
    expect seen.has(wanted)
  }

  for lane in Lane.all {
    expect seen.has("stood_in in the {lane.name} lane")
    expect seen.has("went_home in the {lane.name} lane")
    expect seen.has("timed_out when due to leave a {lane.pool.name} worker")
  }
}

test "the random scenarios reach the cases that matter, with shorter and longer timeouts" {
  var seen = Set<Text>()
  for seed in 0..300 {
    seen.add_all(audit(with_timeouts(random_scenario(seed), seed)).seen)
  }

  // Short calls take a long, quiet time to build up a lead.
  for seed in 0..5 {
    var scenario = drawn.quiet_then_rush(seed)
    scenario.policy.fast_timeout_ms = 150
    scenario.partners[0].timeout_ms = 100
    seen.add_all(audit(scenario).seen)
  }

  for what in [
    "accepted at the limit",
    "crash in a call",
    "fast call",
    "lead at its limit",
    "slow call",
    "timed_out at the limit",
    "trial call",
  ] {
    expect seen.has("{what}, with a shorter timeout")
    expect seen.has("{what}, with a longer timeout")
  }
}
