// Checks what healthy partners get out of sharing a worker. These tests read only the report, and
// know nothing of how shares are counted, so they can't repeat a mistake in that rule.
import random
import ./drawn { healthy_scenario, quiet_then_rush }
import ./report { Report }
import ./scenario { Events }
import ./simulation

test "a healthy partner's wait has a limit, however long it has been sending" (seed: Int) {
  scenario = quiet_then_rush(seed)
  policy = scenario.policy
  steady = Report(scenario, simulation.run(scenario)).partners[0]
  starts = steady.events.map(event => event.notifications[0].at_ms)

  // Between two of its calls, each of the others gets at most three timeouts of sending time.
  others_ms = (scenario.partners.size - 1) * 3 * policy.fast_timeout_ms
  for i in 1..starts.size {
    expect starts[i] - starts[i - 1] <= policy.fast_timeout_ms + others_ms / policy.fast_senders
  }
}

test "partners that are always busy stay within one call of each other" (seed: Int) {
  var rng = random.new(seed)
  var scenario = healthy_scenario(edit rng)
  scenario.until_ms = rng.between(1_000, 10_000)
  scenario.events = scenario.partners.map(partner => {
    Events { partner: partner.name, invoice: "", count: 1_000 }
  })

  report = Report(scenario, simulation.run(scenario))
  times = report.partners.map(partner => partner.fast_sending_ms).sorted()
  expect times[0] > 0 and times[times.size - 1] - times[0] <= scenario.policy.fast_timeout_ms
}
