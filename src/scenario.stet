// What the user provides: partners, events, settings and faults, as JSON.
import json { Json }
import ./network { Conditions, Outage }
import ./policy { Count, Millis, Period, Policy, Time, max_millis }
import ./protocol { MessageKind, Node, PartnerId }
import ./scripts { Script }

const hour_ms = 3_600_000
const max_events = 5_000_000  // In one run, which keeps them all in memory.

pub type Name = Text where not it.is_blank(), "can't be blank"

pub data Partner { name: Name, script: Script, timeout_ms: Period? = none }

// One change to an invoice, or a series of them.
pub data Events {
  partner: Text,
  invoice: Text,
  at_ms: Millis = 0,
  count: Count = 1,
  every_ms: Millis = 0,
}

fn Events.count_due(self, deadline: Time) -> Int {
  claim result == due_from(@at_ms, @count, @every_ms, deadline)

  if @at_ms > deadline { return 0 }
  if @every_ms == 0 { return @count }
  min(@count - 1, (deadline - @at_ms) / @every_ms) + 1
}

// The kinds of message whose loss a scenario can script.
pub table Losable | kind: MessageKind {
  events          | :events
  stored          | :stored
  handover        | :handover
  receipt         | :receipt
}

// From `at_ms`, the next `count` messages of one kind about one partner are lost.
pub data Loss { message: Losable, partner: Text, at_ms: Millis = 0, count: Count = 1 }

pub data Scenario {
  partners: List<Partner>,
  events: List<Events>,
  policy: Policy = Policy {},
  network: Conditions = Conditions {},
  crashes: List<Outage> = [],
  losses: List<Loss> = [],
  until_ms: Millis? = none,
}

pub Scenario is Json

pub data Invalid { message: Text }

pub fn parse(source: [u8]) -> Scenario {
  claim if succeeds { due_events(result.events, result.deadline()) <= 5_000_000 }

  scenario = json.decode_strict<Scenario>(source) catch e { fail Invalid { message: "{e}" } }
  ids = scenario.partner_ids()
  for id, partner in scenario.partners {
    if ids[partner.name] != id { fail invalid("partners[{id}]", "the name is used twice") }
    check_timeout(partner, scenario.policy, "partners[{id}].timeout_ms")
  }

  for i, events in scenario.events { check_partner(ids, events.partner, "events[{i}]") }
  for i, loss in scenario.losses { check_partner(ids, loss.partner, "losses[{i}]") }
  for i, crash in scenario.crashes { check_node(scenario.policy, crash.node, "crashes[{i}]") }
  for i, partition in scenario.network.partitions {
    check_node(scenario.policy, partition.node, "network.partitions[{i}]")
  }

  check_takeover(scenario.policy, scenario.network)

  // With no `until_ms`, the last event sets the deadline, so its time has to be in range.
  if scenario.until_ms is none {
    for i, events in scenario.events { check_end(events, "events[{i}]") }
  }

  check_size(scenario.events, scenario.deadline())
  scenario
}

pub fn Scenario.partner_ids(self) -> Map<Text, PartnerId> {
  var ids = Map<Text, PartnerId>()
  for id, partner in @partners { _ = ids.get_or_insert(partner.name, id) }
  ids
}

// When the run stops even if there's work left, as there is if a partner never recovers.
pub fn Scenario.deadline(self) -> Time {
  if @until_ms is some(time) { return time }

  last_times = @events.map(events => events.at_ms + (events.count - 1) * events.every_ms)
  (last_times.max() else 0) + hour_ms
}

// How many events are due at or before the deadline.
pub spec fn due_events(all: [Events], deadline: Int) -> Int {
  all.sum(events => due_from(events.at_ms, events.count, events.every_ms, deadline))
}

pub spec fn due_from(at_ms: Int, count: Int, every_ms: Int, deadline: Int) -> Int {
  claim 0 <= result <= max(count, 0)
  claim if result > 0 { at_ms + (result - 1) * every_ms <= deadline }
  claim if result < count { at_ms + result * every_ms > deadline }

  if count <= 0 or at_ms > deadline { return 0 }
  1 + due_from(at_ms + every_ms, count - 1, every_ms, deadline)
}

// A call mustn't be given up while its reply could still be timely.
fn check_timeout(partner: Partner, policy: Policy, path: Str) {
  claim fails == (partner.timeout_ms is some(ms) and ms < policy.timely_ms)

  if partner.timeout_ms is some(ms) and ms < policy.timely_ms {
    fail invalid(path, "must be at least {policy.timely_ms}, which is timely_ms")
  }
}

// A worker mustn't go silent for a slow network, or for one lost sign of life.
fn check_takeover(policy: Policy, conditions: Conditions) {
  claim fails
    == (policy.takeover_ms is some(ms) and ms < 2 * policy.resend_ms + 2 * conditions.max_delay_ms)

  least = 2 * (policy.resend_ms + conditions.max_delay_ms)
  if policy.takeover_ms is some(ms) and ms < least {
    why = "twice the sum of resend_ms and max_delay_ms"
    fail invalid("policy.takeover_ms", "must be at least {least}, which is {why}")
  }
}

fn check_end(events: Events, path: Str) {
  if events.count_due(max_millis) == events.count { return }
  also = if events.count > max_events { ", and {over_the_limit()}" } else { "" }
  fail invalid(path, "the series ends too late{also}")
}

fn check_size(all: [Events], deadline: Time) {
  claim fails == (due_events(all, deadline) > 5_000_000)

  var room = max_events
  for done, events in all {
    invariant room >= 0 and room == max_events - due_events(all[..done], deadline)

    room -= events.count_due(deadline)
    if room < 0 { fail invalid("events", over_the_limit()) }
  }
}

fn over_the_limit() -> Text {
  "more than the limit of {max_events.with_commas()} events are due"
}

fn check_partner(ids: Map<Text, PartnerId>, name: Str, path: Str) {
  if not ids.has(name) { fail invalid(path, "no partner is named {json.quote(name)}") }
}

fn check_node(policy: Policy, node: Node, path: Str) {
  if node is :worker(id) and id.number > policy.workers(id.pool) {
    fail invalid(path, "there's no worker {node}")
  }
}

fn invalid(path: Str, problem: Str) -> Invalid { Invalid { message: "\"{path}\": {problem}" } }
