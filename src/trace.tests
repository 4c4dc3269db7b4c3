// Reads the traces of random scenarios, and checks whom they blame.
import ./drawn { Delays, random_scenario, with_delays, with_takeover }
import ./protocol { WorkerId }
import ./simulation { Entry }

// Returns the kinds of arrival that the trace had.
fn check_names(scenario: Scenario) -> Set<Text> {
  run = simulation.run(scenario)
  first_silences = simulation.first_silences(scenario)
  var keepers = Map<PartnerId, WorkerId>(), seen = Set<Text>()
  for i, line in trace_text(scenario, run).lines() {
    Entry { at, node: :worker(id), happening: :noted(partner, _) } = run.journal[i] else continue
    number = partner % scenario.policy.workers(id.pool) + 1
    home = WorkerId { pool: id.pool, number }
    last = keepers.get(partner) else home
    whence = if last == id { "itself" } else if last == home { "home" } else { "a stand-in" }
    if line.contains(": stood in") {
      expect line.contains(": stood in for {Node.worker(home)}, and took over ")
      expect home != id and first_silences[home] <= at
      seen.add("stood in, from {whence}")
    } else if line.contains(": went home") {
      from = if last == id { "" } else { " from {Node.worker(last)}" }
      expect line.contains(": went home{from}, with ") and home == id
      seen.add("went home, from {whence}")
    }

    if line.contains("took over") or line.contains("went home") { keepers[partner] = id }
  }

  seen
}

test "a worker only stands in for another, which is the partner's home and went silent" (
  seed: Int,
  delays: Delays,
) {
  _ = check_names(with_takeover(with_delays(random_scenario(seed), delays), seed))
}

test "the random traces have every kind of arrival" {
  var seen = Set<Text>()
  for seed in 0..100 {
    seen.add_all(check_names(with_takeover(random_scenario(seed), seed)))
  }

  expect seen.keys().sorted() == [
    "stood in, from a stand-in",
    "stood in, from home",
    "stood in, from itself",
    "went home, from a stand-in",
    "went home, from itself",
  ]
}
