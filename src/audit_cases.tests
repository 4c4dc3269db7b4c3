// Checks that the random scenarios reach the cases in which a rule could be broken.
import ./audit { audit_watched }
import ./audit_calls
import ./audit_model { Auditor, Expected, dealt_to, pool_of }
import ./drawn { Delays, random_scenario, with_delays, with_takeover, with_timeouts }
import ./lanes { Lane, Outcome }
import ./protocol { Call, Envelope, Node, Note }
import ./scenario { Scenario }
import ./simulation { Entry }

type Cases = Set<Text>

// Audits a scenario, and returns the interesting things that its run had.
fn cases_in(scenario: Scenario) -> Cases {
  var seen: Cases = Set(), now = 0
  _ = audit_watched(scenario, (auditor, step) => {
    if auditor.now > now { see_waits(edit seen, auditor) }
    now = auditor.now
    match step {
      :logged(entry) => see_entry(edit seen, auditor, entry)
      :arrived(envelope, _) => see_arrival(edit seen, auditor, envelope)
      :posted(_, _, _) => {}
    }
  })

  seen
}

fn see_waits(edit seen: Cases, auditor: Auditor) {
  for (node, _) in auditor.waiting_before(auditor.now) {
    is_free = auditor.has_free_sender(node)
    seen.add(if is_free { "sender that a trial can't use" } else { "all busy" })
  }
}

fn see_entry(edit seen: Cases, auditor: Auditor, entry: Entry) {
  match entry.happening {
    :called(call) => see_start(edit seen, auditor, entry.node, call)
    :noted(id, note) => see_note(edit seen, auditor, entry.node, id, note)
    :lost(id, kind, move) => {
      seen.add("lost {kind.name}")
      partner = auditor.partners[id]
      if kind == :handover and partner.is_between_pools() and move != partner.moves {
        seen.add("lost repeat of an earlier handover")
      }
    }
    :crashed => see_crash(edit seen, auditor, entry.node)
    :published(_, _) | :restarted => {}
  }
}

fn see_arrival(edit seen: Cases, auditor: Auditor, envelope: Envelope) {
  :order(order) = envelope.message else return
  if auditor.loses(envelope) { return }

  partner = auditor.partners[envelope.partner]
  pool = pool_of(envelope.to)
  if order < partner.seats[pool].order {
    seen.add("late order")
  } else if pool == partner.lane.pool and partner.cut_off_until is some(until) {
    if auditor.now <= until { seen.add("wait for a timeout") }
  }
}

fn see_note(edit seen: Cases, auditor: Auditor, node: Node, id: Size, note: Note) {
  lane = auditor.partners[id].lane
  match note {
    :ended(call, outcome) => see_end(edit seen, auditor, call, outcome)
    :entered(:fast) => seen.add("return")
    :entered(:slow) => seen.add(if pool_of(node) == :fast { "move" } else { "failed trial" })
    :took_handover(_) => if node != dealt_to(id, lane, auditor.policy) {
      seen.add("move to a stand-in")
    }
    :let_go(_) => seen.add("wait for a call")
    :adopted(change) if change.from == change.to => seen.add("dealt back")
    :adopted(_) => seen.add("{auditor.reason_to_go(id, node).name} in the {lane.name} lane")
    :adopted_handover(_) => seen.add("handover taken on")
    :entered(:trial) | :gave_up(_) => {}
  }
}

fn see_start(edit seen: Cases, auditor: Auditor, node: Node, call: Call) {
  usual = auditor.pool_timeout(call.lane)
  if auditor.partners[call.partner].own_timeout is some(own) {
    see_timeout(edit seen, "{call.lane.name} call", own, usual)
  }

  if auditor.lead(node, call.partner) > usual {
    seen.add("lead at its limit")
    see_timeout(edit seen, "lead at its limit", call.timeout_ms, usual)
  }

  has_idle_trial = auditor.partners.any(other => {
    other.keeper == node and other.lane == :trial and other.call is none
  })

  if has_idle_trial and not auditor.has_trial_room(node) { seen.add("wait for a trial sender") }

  for other in auditor.contenders(node) {
    if other.id == call.partner or other.tag != auditor.tag_on(node, call.partner) { continue }
    is_equal = other.ready_from == auditor.partners[call.partner].ready_from()
    seen.add(if is_equal { "equal wait" } else { "{pool_of(node).name} tie" })
  }
}

fn see_end(edit seen: Cases, auditor: Auditor, call: Call, outcome: Outcome) {
  partner = auditor.partners[call.partner]
  if auditor.now == call.deadline() {
    usual = auditor.pool_timeout(call.lane)
    see_timeout(edit seen, "{outcome.name} at the limit", call.timeout_ms, usual)
    if outcome != :timed_out { seen.add("reply at the limit") }
  }

  if partner.keeper != partner.seats[call.lane.pool].worker {
    seen.add("{outcome.name} when due to leave a {call.lane.pool.name} worker")
  }

  if partner.since_strike.is_empty() { return }
  after = after_end(auditor, call, outcome)
  if after.has_full_run(auditor.policy) {
    are_cleared = after.since_strike.is_empty()
    seen.add(if are_cleared { "strikes cleared" } else { "strikes kept after a run" })
  }
}

fn after_end(take auditor: Auditor, call: Call, outcome: Outcome) -> Expected {
  audit_calls.follow_end(edit auditor, call, outcome)
  auditor.partners[call.partner]
}

fn see_crash(edit seen: Cases, auditor: Auditor, node: Node) {
  if auditor.partners.any(partner => partner.keeper is none) { seen.add("crash in a move") }
  for call in auditor.open_calls(node) {
    seen.add("crash in a {call.lane.name} call")
    see_timeout(edit seen, "crash in a call", call.timeout_ms, auditor.pool_timeout(call.lane))
    if auditor.partners[call.partner].was_cut_off() {
      seen.add("two {call.lane.pool.name} calls cut off in a row")
    }
  }
}

fn see_timeout(edit seen: Cases, what: Str, timeout: Int, usual: Int) {
  if timeout < usual { seen.add("{what}, with a shorter timeout") }
  if timeout > usual { seen.add("{what}, with a longer timeout") }
}

test "the random scenarios reach the cases that matter, whatever the least delay" {
  delays = each(Delays.all)
  var seen = Set<Text>()
  for seed in 0..500 {
    seen.add_all(cases_in(with_delays(random_scenario(seed), delays)))
  }

  expect seen.keys().sorted() == [
    "all busy",
    "crash in a fast call",
    "crash in a move",
    "crash in a slow call",
    "crash in a trial call",
    "equal wait",
    "failed trial",
    "fast tie",
    "lead at its limit",
    "lost events",
    "lost handover",
    "lost receipt",
    "lost repeat of an earlier handover",
    "lost stored",
    "move",
    "reply at the limit",
    "return",
    "sender that a trial can't use",
    "slow tie",
    "strikes cleared",
    "strikes kept after a run",
    "two fast calls cut off in a row",
    "two slow calls cut off in a row",
    "wait for a trial sender",
  ]
}

test "the random scenarios reach the takeovers that matter" {
  var seen = Set<Text>()
  for seed in 0..100 {
    seen.add_all(cases_in(with_takeover(random_scenario(seed), seed)))
  }

  for wanted in [
    "dealt back",
    "handover taken on",
    "late order",
    "lost takeover",
    "move to a stand-in",
    "wait for a call",
    "wait for a timeout",
  ] {
    expect seen.has(wanted)
  }

  for lane in Lane.all {
    expect seen.has("stood_in in the {lane.name} lane")
    expect seen.has("went_home in the {lane.name} lane")
    expect seen.has("timed_out when due to leave a {lane.pool.name} worker")
  }
}

test "the random scenarios reach the cases that matter, with shorter and longer timeouts" {
  var seen = Set<Text>()
  for seed in 0..300 {
    seen.add_all(cases_in(with_timeouts(random_scenario(seed), seed)))
  }

  // Short calls take a long, quiet time to build up a lead.
  for seed in 0..5 {
    var scenario = drawn.quiet_then_rush(seed)
    scenario.policy.fast_timeout_ms = 150
    scenario.partners[0].timeout_ms = 100
    seen.add_all(cases_in(scenario))
  }

  for what in [
    "accepted at the limit",
    "crash in a call",
    "fast call",
    "lead at its limit",
    "slow call",
    "timed_out at the limit",
    "trial call",
  ] {
    expect seen.has("{what}, with a shorter timeout")
    expect seen.has("{what}, with a longer timeout")
  }
}
