import ./network { Conditions }
import ./policy { Policy }
import ./postings { Posting, Seat }
import ./results { report_of }
import ./scenario { Events, Loss, Partner }
import ./scenes { app, one_fast_sender, outage, scene, starts_badly }
import ./scripts { Phase }

// A journal entry, a message that's due at a node, which may be down or out of reach, or a new
// order that the outbox has decided on.
pub type Step = logged(Entry) | arrived(Envelope, at: Time) | posted(Seat, Posting, at: Time)

pub fn Step.time(self) -> Time {
  match self {
    :logged(entry) => entry.at
    :arrived(_, at) | :posted(_, _, at) => at
  }
}

// Runs a scenario for src/audit.tests, and returns the run with its steps in order.
pub fn run_in_steps(scenario: Scenario) -> (Run, List<Step>) {
  var steps = List<Step>(), logged = 0, posted = Map<Seat, Posting>()
  watched = run_watched(scenario, (world, action) => {
    for entry in world.journal[logged..] { steps.push(:logged(entry)) }
    logged = world.journal.size
    for seat, posting in world.outbox.roster.postings.latest {
      if posted.get(seat) != posting { steps.push(:posted(seat, posting, world.now)) }
      posted[seat] = posting
    }

    if action is :arrive(envelope) { steps.push(:arrived(envelope, world.now)) }
  })

  for entry in watched.journal[logged..] { steps.push(:logged(entry)) }
  (watched, steps)
}

// When the outbox first had each worker down as silent, for src/trace.tests.
pub fn first_silences(scenario: Scenario) -> Map<WorkerId, Time> {
  var times = Map<WorkerId, Time>()
  _ = run_watched(scenario, (world, _) => {
    for id, watch in world.outbox.roster.watches {
      if watch.presence == :silent { _ = times.get_or_insert(id, world.now) }
    }
  })

  times
}

// It stalls for the first 8 seconds, and then takes 100 ms.
fn recovers(name: Str) -> Partner {
  Partner {
    name,
    script: [Phase { replies: [:stall] }, Phase { from_ms: 8_000, replies: [:accept(100)] }],
  }
}

fn Run.calls(self) -> List<Call> {
  @journal.filter_map(entry => if entry.happening is :called(call) { call } else { none })
}

// Each call, as its time, its lane, and its event number and attempt.
fn Run.story(self) -> List<Text> {
  @calls().map(call => "{call.started} {call.lane.name} {call.event.number}/{call.attempt}")
}

test "a stalled partner is moved, tried and brought back" {
  scenario = scene([recovers("ann")], count: 6, policy: one_fast_sender, delay_ms: 10)
  expect run(scenario).story() == [
    "10 fast 1/1",
    "2210 fast 1/2",
    "4610 fast 1/3",
    "7410 slow 1/4",
    "19010 trial 1/5",
    "19110 trial 2/1",
    "19210 trial 3/1",
    "19320 fast 4/1",
    "19420 fast 5/1",
    "19520 fast 6/1",
  ]
}

test "lost handovers and receipts only delay a move" {
  losses = [
    Loss { message: :handover, partner: "ann", count: 4 },
    Loss { message: :receipt, partner: "ann", count: 1_000 },
  ]
  scenario = scene([recovers("ann")], count: 4, policy: one_fast_sender, delay_ms: 10)
  story = run(Scenario { ..scenario, losses }).story()
  expect story[3..]
    == ["7620 slow 1/4", "19220 trial 1/5", "19320 trial 2/1", "19420 trial 3/1", "19530 fast 4/1"]
}

test "a move survives a crash of both of its workers" {
  crashes = [outage("slow-1", 6_000, 2_000), outage("fast-1", 6_700, 2_300)]
  scenario = scene([recovers("ann")], count: 2, policy: one_fast_sender, delay_ms: 10)
  story = run(Scenario { ..scenario, crashes }).story()
  expect story[3..] == ["9010 slow 1/4", "9110 slow 2/1"]
}

test "overlapping crashes keep a worker down until the last ends, and then its call is repeated" {
  crashes = [outage("fast-1", 50, 100), outage("fast-1", 60, 440)]
  scenario = scene([app("ann", [:accept(100)])], count: 2, policy: one_fast_sender, delay_ms: 10)
  expect run(Scenario { ..scenario, crashes }).story()
    == ["10 fast 1/1", "500 fast 1/2", "600 fast 2/1"]
}

test "the outbox offers its events as soon as it's back from a crash" {
  scenario = Scenario {
    ..scene([app("ann", [:accept(100)])], policy: one_fast_sender, delay_ms: 10),
    losses: [Loss { message: :events, partner: "ann" }],
  }

  expect run(scenario).story() == ["260 fast 1/1"]

  crashes = [outage("outbox", 20, 30)]
  expect run(Scenario { ..scenario, crashes }).story() == ["60 fast 1/1"]
}

test "a reply at the very deadline counts, and one after it doesn't" {
  in_time = scene([app("ann", [:accept(2_000)])], policy: one_fast_sender, delay_ms: 10)
  expect run(in_time).story() == ["10 fast 1/1"]

  late = scene([app("ann", [:accept(2_001)])], policy: one_fast_sender, delay_ms: 10)
  expect run(late).calls().size == 4
}

test "a run stops at its deadline if a partner never recovers" {
  stalled = scene([app("ann", [:stall])], policy: one_fast_sender, delay_ms: 10)
  expect run(Scenario { ..stalled, until_ms: 9_000 }).ended_at == 9_000

  healthy = scene([app("ann", [:accept(5)])], policy: one_fast_sender, delay_ms: 10)
  expect run(healthy).ended_at == 15
  expect run(scene([], policy: one_fast_sender, delay_ms: 10)) == Run { journal: [], ended_at: 0 }
}

fn steady(name: Str) -> Partner { app(name, [:accept(400)]) }

const abc: List<Partner> = [steady("a"), steady("b"), steady("c")]

// Each event is a partner's name and a time. There's one fast sender, and a message takes 1 ms.
fn contest(events: [(Text, Int)], partners: [Partner] = abc) -> Scenario {
  Scenario {
    ..scene(partners, policy: one_fast_sender),
    events: events.map(((partner, at_ms)) => Events { partner, invoice: "INV-1", at_ms }),
  }
}

// Whom each call went to, and when.
fn turns(scenario: Scenario) -> Text {
  calls = run(scenario).calls()
  calls.map(call => "{scenario.partners[call.partner].name} {call.started}").join(", ")
}

test "a tie goes to the partner that has been ready longest" {
  expect turns(contest([("a", 0), ("c", 10), ("b", 390)])) == "a 1, c 401, b 801"
}

test "time with nothing to send doesn't count in a tie" {
  expect turns(contest([("b", 0), ("c", 1_000), ("a", 2_000), ("c", 2_010), ("b", 2_390)]))
    == "b 1, c 1001, a 2001, c 2401, b 2801"
}

test "a smaller used share comes before a longer wait" {
  expect turns(contest([("c", 0), ("a", 1_000), ("c", 1_010), ("b", 1_390)]))
    == "c 1, a 1001, b 1401, c 1801"
}

test "a further event doesn't restart a wait" {
  expect turns(contest([("a", 0), ("c", 10), ("b", 390), ("c", 395)]))
    == "a 1, c 401, b 801, c 1201"
}

test "an event that's offered again doesn't restart a wait" {
  losses = [Loss { message: :stored, partner: "c" }]  // So c's event arrives again at 261.
  expect turns(Scenario { ..contest([("a", 0), ("c", 10), ("b", 100)]), losses })
    == "a 1, c 401, b 801"
}

test "partners that became ready together go in the order listed" {
  expect turns(contest([("a", 0), ("c", 10), ("b", 10)])) == "a 1, b 401, c 801"
}

fn refuses_first(name: Str) -> Partner { app(name, [:refuse(400), :accept(400)]) }

test "a retry's wait counts from when it's due" {
  partners = [steady("a"), refuses_first("b"), steady("c")]  // b's retry is due at 1,101.
  expect turns(contest([("c", 0), ("b", 500), ("a", 900), ("c", 1_200)], partners))
    == "c 1, b 501, a 901, b 1301, c 1701"
  expect turns(contest([("c", 0), ("b", 500), ("a", 900), ("c", 1_000)], partners))
    == "c 1, b 501, a 901, c 1301, b 1701"
}

test "a move doesn't restart a wait" {
  // Each is moved for its first reply, and c holds the slow sender until 5,601. The retries of b
  // and a are due at 1,001 and 1,401, but b's handover arrives only at 1,802.
  c = app("c", [:refuse(400), :accept(5_000)])
  scenario = Scenario {
    ..contest([("c", 0), ("b", 10), ("a", 20)], [refuses_first("a"), refuses_first("b"), c]),
    policy: Policy { ..one_fast_sender, slow_senders: 1, strikes: 1 },
    losses: [Loss { message: :handover, partner: "b", count: 4 }],
  }

  expect turns(scenario) == "c 1, b 401, c 601, a 801, b 5601, a 6001"
}

test "waiting for a trial sender doesn't restart a wait" {
  // b is on trial, and is ready again at 306, but c has the trial sender until 701. So d takes the
  // other sender, and a, which is ready at 321, has to wait too. Neither a nor b has used any
  // share.
  partners = [
    starts_badly("a", refuse_ms: 0, accept_ms: 0),
    starts_badly("b", refuse_ms: 0, accept_ms: 0),
    starts_badly("c", refuse_ms: 0, accept_ms: 400),
    starts_badly("d", refuse_ms: 0, accept_ms: 900),
  ]
  scenario = Scenario {
    ..contest([("b", 0), ("c", 100), ("d", 110), ("a", 120), ("b", 305)], partners),
    policy: Policy { strikes: 1, cooldown_ms: 1 },
  }

  expect turns(scenario) == "b 1, c 101, d 111, a 121, b 201, c 301, d 311, b 701, a 701"
}

test "a crash doesn't restart a wait" {
  crashes = [outage("fast-1", 395, 105)]
  expect turns(Scenario { ..contest([("a", 0), ("c", 10), ("b", 390)]), crashes })
    == "a 1, a 500, c 900, b 1300"
}

test "a partner whose call was cut off has been ready since before that call" {
  // a's first call uses the whole timeout, as b's does when it's cut off for the second time.
  partners = [app("a", [:accept(2_000)]), steady("b")]
  crashes = [outage("fast-1", 3_050, 10), outage("fast-1", 3_200, 100)]
  expect turns(Scenario { ..contest([("a", 0), ("b", 3_000), ("a", 3_100)], partners), crashes })
    == "a 1, b 3001, b 3060, b 3300, a 3700"
}

test "a call that's cut off doesn't cost a partner its turn, however long the worker is down" {
  (for_ms, expected) = each((1, [1, 11, 2_511, 5_011]), (5_000, [1, 5_010, 7_510, 10_010]))
  partners = List.filled_by(100, i => app("h{i}", [:accept(50)]))
  scenario = Scenario {
    ..scene(partners, count: 100, policy: Policy { fast_workers: 1 }),
    crashes: [outage("fast-1", 10, for_ms)],
  }

  starts = run(scenario).calls().filter(call => call.partner == 0).map(call => call.started)
  expect starts[..4] == expected
}

test "a second call in a row that's cut off uses its whole timeout" {
  partners = [app("a", [:stall]), app("b", [:accept(50)])]
  crashes = [100, 200].map(at_ms => outage("fast-1", at_ms, 10))
  expect turns(Scenario { ..contest([("a", 0), ("b", 0)], partners), crashes })
    .starts_with("a 1, a 110, b 210, a 260, ")
}

test "a call that's cut off is free again once another has ended" {
  partners = [app("a", [:accept(50)]), app("b", [:accept(50)])]
  scenario = contest([("a", 0), ("a", 0), ("b", 0), ("b", 0)], partners)
  crashes = [10, 130].map(at_ms => outage("fast-1", at_ms, 10))
  expect turns(Scenario { ..scenario, crashes }) == "a 1, a 20, b 70, a 120, a 140, b 190"
}

test "a stream of newcomers doesn't pass over a partner that's waiting" {
  var events = List.filled_by(100, n => ("q{n}", 400 * n))
  events.push(("w", 10))
  scenario = contest(events, events.map(((name, _)) => steady(name)))

  later = List.filled_by(99, i => "q{i + 1} {801 + 400 * i}").join(", ")
  expect turns(scenario) == "q0 1, w 401, {later}"
  expect report_of(scenario).partners[100].events[0].delay_ms == 791
}

test "an event that takes no time to arrive ties with a retry that's due in that millisecond" {
  instant = Conditions { min_delay_ms: 0, max_delay_ms: 0 }
  events: List<(Text, Int)> = [("a", 0), ("b", 400), ("a", 1_000)]  // b's retry is due at 1,000.
  expect turns(Scenario { ..contest(events, [steady("a"), refuses_first("b")]), network: instant })
    == "a 0, b 400, a 1000, b 1400"
  expect turns(Scenario { ..contest(events, [refuses_first("b"), steady("a")]), network: instant })
    == "a 0, b 400, b 1000, a 1400"
}

test "using a sender that nobody else wanted doesn't shut a partner out of a later rush" {
  // For ten minutes there's a sender to spare. a is always in a call, and b makes a short one just
  // as each of a's begins. Then b and c each get a backlog.
  partners = [steady("a"), app("b", [:accept(50)]), app("c", [:accept(50)])]
  scenario = Scenario {
    ..scene(partners, policy: Policy { fast_workers: 1 }),
    events: [
      Events { partner: "a", invoice: "", at_ms: 10, count: 1_600 },
      Events { partner: "b", invoice: "", count: 1_500, every_ms: 400 },
      Events { partner: "b", invoice: "", at_ms: 600_000, count: 12_000 },
      Events { partner: "c", invoice: "", at_ms: 600_000, count: 12_000 },
    ],
  }

  starts = run(scenario).calls().filter(call => call.partner == 0).map(call => call.started)
  expect starts.size == 1_600
  for i in 1..starts.size { expect starts[i] - starts[i - 1] <= 3_000 }
}
