// Audits random scenarios. Each test tries every timing, with and without stand-ins, and with and
// without partners' own timeouts.
import random
import ./audit { audit }
import ./drawn {
  Delays, random_scenario, rounded, shrunk, with_delays, with_takeover, with_timeouts,
}
import ./scenario { Scenario }
import ./simulation

type Timing =
  | spread_out(Delays)         // Times are as they were drawn.
  | coinciding(delay_ms: Int)  // Many things happen in the same millisecond.
  | shortest                   // Each time is near the least that the settings allow.

const timings: List<Timing> = [
  :spread_out(:from_zero),
  :spread_out(:from_default),
  :spread_out(:from_longer),
  :spread_out(:fixed),
  :coinciding(0),
  :coinciding(100),
  :shortest,
]

type Mix { timing: Timing, has_stand_ins: Bool, has_own_timeouts: Bool }

fn each_mix() -> Mix {
  Mix {
    timing: each(timings),
    has_stand_ins: each(false, true),
    has_own_timeouts: each(false, true),
  }
}

fn Mix.scenario(self, seed: Int) -> Scenario {
  var rng = random.new(seed)
  var scenario = match @timing {
    :spread_out(delays) => with_delays(random_scenario(seed), delays)
    :coinciding(delay_ms) => rounded(random_scenario(seed), delay_ms)
    :shortest => shrunk(random_scenario(seed), edit rng)
  }

  if @has_stand_ins { scenario = with_takeover(scenario, seed) }
  if @has_own_timeouts { scenario = with_timeouts(scenario, seed) }
  scenario
}

// A test gets only so many inputs, so each has several seeds.
test "every rule holds in a whole run" (seeds: [Int; 3]) {
  mix = each_mix()
  for seed in seeds { _ = audit(mix.scenario(seed)) }
}

test "every rule holds in a run that's stopped at or next to a step" (seed: Int, step: u16) {
  scenario = each_mix().scenario(seed)
  journal = simulation.run(scenario).journal
  at = journal[Int(step) % journal.size].at
  for until_ms in max(at - 1, 0)..=at + 1 { _ = audit(Scenario { ..scenario, until_ms }) }
}
