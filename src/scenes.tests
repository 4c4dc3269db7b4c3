// Builds the scenarios that tests script by hand. src/drawn.tests draws the random ones.
import ./network { Conditions, Outage }
import ./policy { Period, Policy }
import ./protocol { Node }
import ./scenario { Events, Partner, Scenario }
import ./scripts { Phase, Reply }

// Each partner has `count` events from time 0, and every message takes `delay_ms`. All else is as
// in a scenario that doesn't mention it.
pub fn scene(
  partners: [Partner],
  count: Int = 1,
  every_ms: Int = 0,
  policy: Policy = Policy {},
  delay_ms: Int = 1,
) -> Scenario {
  names = partners.map(partner => partner.name)
  Scenario {
    partners,
    events: names.map(name => Events { partner: name, invoice: "INV-1", count, every_ms }),
    policy,
    network: Conditions { min_delay_ms: delay_ms, max_delay_ms: delay_ms },
  }
}

pub const one_fast_sender = Policy { fast_workers: 1, fast_senders: 1 }
pub const one_strike = Policy { strikes: 1 }
pub const takeover_in_3s = Policy { takeover_ms: 3_000 }

// It gives these replies in turn, for the whole run.
pub fn app(name: Str, replies: [Reply], timeout_ms: Period? = none) -> Partner {
  Partner { name, script: [Phase { replies }], timeout_ms }
}

// It refuses the calls that start in the first 200 ms, and accepts the rest.
pub fn starts_badly(
  name: Str,
  refuse_ms: Int,
  accept_ms: Int,
  timeout_ms: Period? = none,
) -> Partner {
  later = Phase { from_ms: 200, replies: [:accept(accept_ms)] }
  Partner { name, script: [Phase { replies: [:refuse(refuse_ms)] }, later], timeout_ms }
}

pub fn node(name: Str) -> Node { Node.read(name) else panic("it's a node's name") }

pub fn outage(name: Str, at_ms: Int, for_ms: Int) -> Outage {
  Outage { node: node(name), at_ms, for_ms }
}
