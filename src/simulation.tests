import ./network { Conditions, Outage }
import ./policy { Policy }
import ./scenario { Events, Loss, Partner }
import ./scripts { Phase, Reply }

const fast_1: Node = :worker(WorkerId { pool: :fast, number: 1 })
const slow_1: Node = :worker(WorkerId { pool: :slow, number: 1 })

fn always_replies(name: Str, reply: Reply) -> Partner {
  Partner { name, script: [Phase { replies: [reply] }] }
}

// It stalls for the first 8 seconds, and then takes 100 ms.
fn recovers(name: Str) -> Partner {
  Partner {
    name,
    script: [Phase { replies: [:stall] }, Phase { from_ms: 8_000, replies: [:accept(100)] }],
  }
}

// Each partner has `count` events at time 0, there's one fast sender, and a message takes 10 ms.
fn scene(partners: [Partner], count: Int) -> Scenario {
  Scenario {
    partners,
    events: partners.map(partner => Events { partner: partner.name, invoice: "INV-1", count }),
    policy: Policy { fast_workers: 1, fast_senders: 1 },
    network: Conditions { min_delay_ms: 10, max_delay_ms: 10 },
  }
}

fn Run.calls(self) -> List<Call> {
  @journal.filter_map(entry => if entry.happening is :called(call) { call } else { none })
}

// Each call, as its time, its lane, and its event number and attempt.
fn Run.story(self) -> List<Text> {
  @calls().map(call => "{call.started} {call.lane.name} {call.event.number}/{call.attempt}")
}

test "a stalled partner is moved, tried and brought back" {
  expect run(scene([recovers("ann")], 6)).story() == [
    "10 fast 1/1",
    "2210 fast 1/2",
    "4610 fast 1/3",
    "7410 slow 1/4",
    "19010 trial 1/5",
    "19110 trial 2/1",
    "19210 trial 3/1",
    "19320 fast 4/1",
    "19420 fast 5/1",
    "19520 fast 6/1",
  ]
}

test "lost handovers and receipts only delay a move" {
  losses = [
    Loss { message: :handover, partner: "ann", count: 4 },
    Loss { message: :receipt, partner: "ann", count: 1_000 },
  ]
  story = run(Scenario { ..scene([recovers("ann")], 4), losses }).story()
  expect story[3..]
    == ["7620 slow 1/4", "19220 trial 1/5", "19320 trial 2/1", "19420 trial 3/1", "19530 fast 4/1"]
}

test "a move survives a crash of both of its workers" {
  crashes = [
    Outage { node: slow_1, at_ms: 6_000, for_ms: 2_000 },
    Outage { node: fast_1, at_ms: 6_700, for_ms: 2_300 },
  ]
  story = run(Scenario { ..scene([recovers("ann")], 2), crashes }).story()
  expect story[3..] == ["9010 slow 1/4", "9110 slow 2/1"]
}

test "overlapping crashes keep a worker down until the last ends, and then its call is repeated" {
  crashes = [
    Outage { node: fast_1, at_ms: 50, for_ms: 100 },
    Outage { node: fast_1, at_ms: 60, for_ms: 440 },
  ]
  expect run(Scenario { ..scene([always_replies("ann", :accept(100))], 2), crashes }).story()
    == ["10 fast 1/1", "500 fast 1/2", "600 fast 2/1"]
}

test "a reply at the very deadline counts, and one after it doesn't" {
  expect run(scene([always_replies("ann", :accept(2_000))], 1)).story() == ["10 fast 1/1"]
  expect run(scene([always_replies("ann", :accept(2_001))], 1)).calls().size == 4
}

test "a run stops at its deadline if a partner never recovers" {
  expect run(Scenario { ..scene([always_replies("ann", :stall)], 1), until_ms: 9_000 }).ended_at
    == 9_000
  expect run(scene([always_replies("ann", :accept(5))], 1)).ended_at == 15
  expect run(scene([], 1)) == Run { journal: [], ended_at: 0 }
}
