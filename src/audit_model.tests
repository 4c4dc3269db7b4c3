// What the audit expects of each partner and worker at one moment of a run.
import ./accounts { Event }
import ./drawn { covers }
import ./lanes { Lane, Outcome }
import ./network { Outage }
import ./policy { Policy, Pool }
import ./protocol { Call, Carried, Envelope, Node, WorkerId }
import ./report { Ending, LaneChange, Notification, PartnerReport, Reason, Report }
import ./scenario { Scenario }
import ./scripts { Script }

pub data Expected {
  script: Script,
  own_timeout: Int?,
  keeper: Node?,  // None during a move.
  lane: Lane = :fast,
  published: List<Event> = [],
  stored_at: List<Int> = [],  // When each event first reached a keeper.
  delivered: Int = 0,
  attempts: Int = 0,
  retry_at: Int = 0,
  last_call_ended: Int = 0,  // A call that's cut off never ends.
  call: Call? = none,
  called_at: List<Int> = [],
  replies: Text = "",  // Since it entered its lane: + is timely, - is bad and x was cut off.
  since_strike: List<Ended> = [],  // In the fast lane, its calls from the oldest uncleared strike.
  cooldown: Int = 0,
  trial_from: Int = 0,
  carried: Carried? = none,
  moves: Int = 0,
  unreceipted: Map<Pool, Int> = Map(),  // The move whose handover each pool is repeating.
  confirmed: Int = 0,                   // How many events the outbox knows to be stored.
  report: PartnerReport,
  seats: Map<Pool, Serving>,
  cut_off_until: Int? = none,  // The timeout of a call that's cut off, while it's saved as open.
  left: Node? = none,          // The worker that let it go, until another of that pool has it.

  // Shares are modelled as in start-time fair queueing, by tags on each worker's virtual clock.
  start_tag: Int = 0,
  tag: Int = 0,
}

pub data Ended { took: Int, is_strike: Bool }

// Who is to serve a partner in one pool, by the newest order that has arrived.
pub data Serving {
  worker: Node,
  order: Int = 0,
  is_shelved: Bool = false,  // Whether it was let go, and no order has reached that worker since.
  unanswered: Int? = none,   // The outbox's newest order.
}

pub fn pool_of(node: Node) -> Pool {
  :worker(id) = node else panic("it's a worker")
  id.pool
}

// From when the partner has an event, no open call and no retry to wait for, if that's known yet.
pub fn Expected.ready_from(self) -> Int? {
  if @call is not none { return none }
  max(try @stored_at.get(@delivered), max(@last_call_ended, @retry_at))
}

// How and when the script says that the latest call ends, unless a crash cuts it off.
pub fn Expected.scripted_end(self, timeout: Int) -> (Outcome, Int) {
  started = @called_at.last() else panic("it has been called")
  phase = @script.last_where(phase => phase.from_ms <= started) else panic("a script starts at 0")
  turn = @called_at.count(at => at >= phase.from_ms) - 1
  match phase.replies[turn % phase.replies.size] {
    :accept(ms) if ms <= timeout => (:accepted, started + ms)
    :refuse(ms) if ms <= timeout => (:refused, started + ms)
    else => (:timed_out, started + timeout)
  }
}

pub fn Expected.has_full_run(self, policy: Policy) -> Bool {
  @replies.ends_with("+".repeat(policy.timely_run))
}

// Whether a crash cut off the last call that's over.
pub fn Expected.was_cut_off(self) -> Bool {
  @report.events.flat_map(event => event.notifications).last()?.ending == :cut_off
}

pub fn Expected.is_between_pools(self) -> Bool { @keeper is none and @left is none }

pub fn Expected.enter(edit self, lane: Lane, reason: Reason, now: Int) {
  worker = @keeper else panic("only a keeper changes a lane")
  @lane = lane
  @replies = ""
  @since_strike.clear()
  @report.lanes.push(LaneChange { at_ms: now, lane, worker, reason })
}

pub fn Expected.last_change(self) -> edit LaneChange { @report.lanes[@report.lanes.size - 1] }

pub fn Expected.close_call(edit self, ending: Ending, now: Int) {
  call = @call.take() else panic("a call is open")
  :worker(id) =
    (@keeper else panic("a partner in a call is held")) else panic("a keeper is a worker")
  match id.pool {
    :fast => @report.fast_sending_ms += now - call.started
    :slow => @report.slow_sending_ms += now - call.started
  }

  edit event = @report.events[@delivered]
  sent = Notification { at_ms: call.started, worker: :worker(id), lane: @lane, ending }
  event.notifications.push(sent)
  if ending == :accepted { event.delay_ms = now - event.published_ms }
}

pub data Auditor {
  policy: Policy,
  partitions: List<Outage>,
  partners: List<Expected>,
  now: Int = 0,
  clocks: Map<Node, Int> = Map(),
  last_called: Map<Node, Int> = Map(),  // When each worker last gave out a sender.
  down: Set<Node> = Set(),
  crashes: Int = 0,
  lost_messages: Int = 0,
  is_loss_due: Bool = false,  // Whether the journal has yet to log a message that's been counted.
}

pub fn dealt_to(id: Int, lane: Lane, policy: Policy) -> Node {
  if lane == :fast {
    return :worker(WorkerId { pool: :fast, number: id % policy.fast_workers + 1 })
  }

  :worker(WorkerId { pool: :slow, number: id % policy.slow_workers + 1 })
}

pub fn Auditor.new(scenario: Scenario) -> Auditor {
  partners = List.filled_by(scenario.partners.size, i => {
    partner = scenario.partners[i]
    worker = dealt_to(i, :fast, scenario.policy)
    start = LaneChange { at_ms: 0, lane: :fast, worker, reason: :start }
    Expected {
      script: partner.script,
      own_timeout: partner.timeout_ms,
      keeper: worker,
      report: PartnerReport { name: partner.name, lanes: [start] },
      seats: Map.of_pairs([
        (Pool.fast, Serving { worker }),
        (Pool.slow, Serving { worker: dealt_to(i, :slow, scenario.policy) }),
      ]),
    }
  })

  Auditor { policy: scenario.policy, partitions: scenario.network.partitions, partners }
}

pub fn Auditor.open_calls(self, node: Node) -> List<Call> {
  @partners.filter_map(partner => if partner.keeper == node { partner.call } else { none })
}

pub fn Auditor.has_free_sender(self, node: Node) -> Bool {
  is_fast = node is :worker(WorkerId { pool: :fast, .. })
  @open_calls(node).size < if is_fast { @policy.fast_senders } else { @policy.slow_senders }
}

pub fn Auditor.has_trial_room(self, node: Node) -> Bool {
  @open_calls(node).count(call => call.lane == :trial) < @policy.trial_senders
}

// The worker and the lane of each partner that was ready before this time, on a worker that's up.
pub fn Auditor.waiting_before(self, time: Int) -> List<(Node, Lane)> {
  @partners.filter_map(partner => {
    node = try partner.keeper
    ready_from = try partner.ready_from()
    if ready_from < time and not @down.has(node) { (node, partner.lane) } else { none }
  })
}

// A partner that's ready, and could use a free sender.
pub data Contender { id: Size, tag: Int, ready_from: Int }

pub fn Auditor.contenders(self, node: Node) -> List<Contender> {
  has_trial_room = @has_trial_room(node)
  var contenders = List<Contender>()
  for id, partner in @partners {
    ready_from = partner.ready_from() else continue
    if partner.keeper != node or ready_from > @now { continue }
    if partner.lane == :trial and not has_trial_room { continue }
    contenders.push(Contender { id, tag: @tag_on(node, id), ready_from })
  }

  contenders
}

pub fn Auditor.clock(self, node: Node) -> Int { @clocks.get(node) else 0 }

// A partner that has fallen behind the clock counts as level with it.
pub fn Auditor.tag_on(self, node: Node, id: Size) -> Int { max(@partners[id].tag, @clock(node)) }

// How far a partner that's called now is ahead of the clock, once that has caught up with the least
// served of the partners in a call. The clock never goes back.
pub fn Auditor.lead(self, node: Node, id: Size) -> Int {
  tag = @tag_on(node, id)
  busy = @open_calls(node).map(call => @partners[call.partner].start_tag + @now - call.started)
  tag - max(@clock(node), min(tag, busy.min() else tag))
}

// Whether a message that's due now is lost.
pub fn Auditor.loses(self, envelope: Envelope) -> Bool {
  @down.has(envelope.to)
    or [envelope.from, envelope.to].any(node => covers(@partitions, node, @now))
}

pub fn Auditor.pool_timeout(self, lane: Lane) -> Int {
  if lane == :fast { @policy.fast_timeout_ms } else { @policy.slow_timeout_ms }
}

// A partner's own timeout replaces the pool's, but no fast call outlasts the fast timeout.
pub fn Auditor.timeout(self, partner: Expected) -> Int {
  usual = @pool_timeout(partner.lane)
  wanted = partner.own_timeout else usual
  if partner.lane == :fast and wanted > usual { usual } else { wanted }
}

pub fn Auditor.reason_to_go(self, id: Size, to: Node) -> Reason {
  if to == dealt_to(id, @partners[id].lane, @policy) { :went_home } else { :stood_in }
}

pub fn Auditor.is_finished(self, scenario: Scenario) -> Bool {
  @down.is_empty() and @partners.all(partner => {
    name = partner.report.name
    total = scenario.events.filter(events => events.partner == name).sum(events => events.count)
    partner.delivered == total
      and partner.confirmed == total
      and partner.keeper is not none
      and partner.unreceipted.is_empty()
      and partner.seats.all((_, seat) => seat.unanswered is none)
  })
}

pub fn Auditor.report(edit self, ended_ms: Int) -> Report {
  for edit partner in @partners {
    if partner.call is not none { partner.close_call(:open, ended_ms) }
  }

  partners = @partners.map(partner => partner.report)
  Report { ended_ms, crashes: @crashes, lost_messages: @lost_messages, partners }
}
