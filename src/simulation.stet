// Runs a scenario: hosts the nodes, joins them by the simulated network, and keeps a journal.
part simulation_signs, simulation_terms

import ./accounts { Event }
import ./fleet { Fleet }
import ./network { Network }
import ./outbox { Outbox }
import ./policy { Count, Time }
import ./protocol { Call, Effect, Envelope, MessageKind, Node, Note, PartnerId, WorkerId }
import ./scenario { Events, Scenario, due_events, due_from }
import ./scripts { App }

pub type Happening =
  | published(PartnerId, Event)
  | called(Call)
  | noted(PartnerId, Note)
  | lost(PartnerId, MessageKind, move: Size?)  // Logged as it's sent, or where and when it's due.
  | crashed
  | restarted

pub data Entry { at: Time, node: Node, happening: Happening }

pub data Run { journal: List<Entry>, ended_at: Time }

type Action =
  | lose(loss: Size)
  | crash(Node)
  | restart(Node)
  | publish(series: Size, left: Count)
  | arrive(Envelope)
  | reply(WorkerId, Call, is_accepted: Bool)
  | wake(Node)
  | send_sign(WorkerId)
  | hear_sign(WorkerId)
  | check_for_silence

// The order within one millisecond. Faults come first, and nodes act last, on all that has reached
// them. So a reply at the very deadline counts. If messages can take no time, the outbox acts
// before the workers, so that they have that millisecond's events when they give out senders.
table rank(action: Action, min_delay_ms: Int) -> Int {
  :lose(_) or :crash(_)          | _ => 0
  :restart(_)                    | _ => 1
  :publish(_, _)                 | _ => 2
  :arrive(_) or :reply(_, _, _)  | _ => 3
  :send_sign(_) or :hear_sign(_) | _ => 3
  :check_for_silence             | _ => 4
  :wake(:outbox)                 | 0 => 5
  :wake(_)                       | _ => 6
}

type Scheduled { at: Time, rank: Int, order: Int, action: Action }

fn comes_before(a: Scheduled, b: Scheduled) -> Bool {
  (a.at, a.rank, a.order) < (b.at, b.rank, b.order)
}

type World {
  scenario: Scenario,
  ids: Map<Text, PartnerId>,
  outbox: Outbox,
  fleet: Fleet,
  apps: List<App>,
  network: Network,
  outages: Map<Node, Int> = Map(),   // How many crashes each node is in, since they may overlap.
  wake_at: Map<Node, Time> = Map(),  // Any other wake on the agenda is out of date.
  agenda: Heap<Scheduled> = Heap(),
  scheduled_count: Int = 0,
  now: Time = 0,
  journal: List<Entry> = [],
  script_left: Int = 0,  // The series and crashes that have yet to end.
  signs: Signs,
}

// Runs until nothing is left to do, or to the scenario's deadline.
pub fn run(scenario: Scenario) -> Run {
  proved require due_events(scenario.events, scenario.deadline()) <= 5_000_000
  claim events_in(result.journal) <= 5_000_000

  run_watched(scenario, (_, _) => {})
}

// Calls `watch` just before each action, so that tests can see what the journal leaves out.
fn run_watched(scenario: Scenario, watch: fn(World, Action)) -> Run {
  claim events_in(result.journal) <= due_events(scenario.events, scenario.deadline())

  var world = World.new(scenario)
  deadline = scenario.deadline()
  while world.agenda.peek() is some(first) and first.at <= deadline {
    invariant world.events_by(deadline) == due_events(scenario.events, deadline)

    next = world.agenda.pop(comes_before) else panic("it was just seen")
    if world.script_left == 0 and world.wake_at.is_empty() { world.signs.are_on = false }
    world.now = next.at
    watch(world, next.action)
    world.perform(next.action)
  }

  ended_at = if world.has_work_left() { deadline } else { world.journal.last()?.at else 0 }
  Run { journal: take world.journal, ended_at }
}

fn World.new(scenario: Scenario) -> World {
  claim result.events_by(scenario.deadline()) == due_events(scenario.events, scenario.deadline())

  policy = scenario.policy
  deadline = scenario.deadline()
  var world = World {
    scenario,
    ids: scenario.partner_ids(),
    outbox: Outbox.new(scenario.partners.size, policy),
    fleet: Fleet.new(scenario.partners.map(partner => partner.timeout_ms), policy),
    apps: scenario.partners.map(partner => App.new(partner.script)),
    network: Network.new(scenario.network),
    script_left: scenario.events.size + scenario.crashes.count(crash => crash.at_ms <= deadline),
    signs: Signs.new(scenario),
  }

  for i, events in scenario.events { world.schedule(events.at_ms, :publish(i, events.count)) }
  for i, loss in scenario.losses { world.schedule(loss.at_ms, :lose(i)) }
  for crash in scenario.crashes {
    invariant world.events_by(deadline) == due_events(scenario.events, deadline)

    world.schedule(crash.at_ms, :crash(crash.node))
    world.schedule(crash.end(), :restart(crash.node))
  }

  world.start_all_signs()
  world
}

// The agenda alone doesn't say, since it also has stale wakes and replies that nobody waits for.
fn World.has_work_left(self) -> Bool {
  not @wake_at.is_empty()
    or @outages.any((_, count) => count > 0)
    or @agenda.unordered().any(next => next.action is :publish(_, _))
}

fn World.perform(edit self, action: Action) {
  claim @adds(old self, old @now, action)

  match action {
    :lose(i) => {
      loss = @scenario.losses[i]
      @network.lose_next(loss.message.kind, @ids[loss.partner], loss.count)
    }
    :crash(node) => @crash(node)
    :restart(node) => @restart(node)
    :publish(series, left) => @publish(series, left)
    :arrive(envelope) => @deliver(envelope)
    :reply(id, call, is_accepted) => if not @is_down(:worker(id)) {
      var effects = List<Effect>()
      @fleet.hear_reply(id, call, is_accepted, @now, edit effects)
      @carry_out(:worker(id), effects)
      @wake(:worker(id), @now)
    }
    :wake(node) => if @wake_at.get(node) == @now { @act(node) }
    :send_sign(id) => @send_sign(id)
    :hear_sign(id) => @hear_sign(id)
    :check_for_silence => @check_for_silence()
  }
}

fn World.is_down(self, node: Node) -> Bool { @outages.get(node) is some(count) and count > 0 }

fn World.crash(edit self, node: Node) {
  if not @is_down(node) { @log(node, :crashed) }
  @outages.increment(node)
  @wake_at.swap_remove(node)
  match node {
    :outbox => @signs.check_at = none
    :worker(id) => @signs.send_at.swap_remove(id)
  }
}

fn World.restart(edit self, node: Node) {
  @outages[node] -= 1
  @script_left -= 1
  if @is_down(node) { return }

  @log(node, :restarted)
  match node {
    :outbox => {
      @outbox.restart(@now)
      @follow_roster()
    }
    :worker(id) => {
      if not @fleet.workers.has(id) { return }
      var effects = List<Effect>()
      @fleet.restart(id, @now, edit effects)
      @carry_out(node, effects)
      @start_signs(id)
    }
  }

  @wake(node, @now)
}

// An event is saved along with its invoice, so this works even while the outbox's sender is down.
fn World.publish(edit self, series: Size, left: Count) {
  claim @adds(old self, @now, :publish(series, left))

  events = @scenario.events[series]
  partner = @ids[events.partner]
  next_at = @now + events.every_ms
  event = @outbox.publish(partner, events.invoice, @now)
  @log(:outbox, :published(partner, event))
  if left > 1 { @schedule(next_at, :publish(series, left - 1)) } else { @script_left -= 1 }
  if not @is_down(:outbox) { @wake(:outbox, @now) }
}

fn World.deliver(edit self, envelope: Envelope) {
  if @is_down(envelope.to) or @network.is_cut(envelope, @now) {
    return @log_loss(envelope.to, envelope)
  }

  var effects = List<Effect>()
  match envelope.to {
    :outbox => {
      @outbox.receive(envelope, @now)
      @follow_roster()
    }
    :worker(id) => if @fleet.receive(id, envelope, @now, edit effects) is some(loser) {
      if not @is_down(:worker(loser)) { @wake(:worker(loser), @now) }
    }
  }

  @carry_out(envelope.to, effects)
  @wake(envelope.to, @now)
}

fn World.act(edit self, node: Node) {
  var effects = List<Effect>()
  next_wake = match node {
    :outbox => {
      @outbox.act(@now, edit effects)
      @outbox.next_wake()
    }
    :worker(id) => {
      @fleet.act(id, @now, edit effects)
      @fleet.workers[id].next_wake(@now)
    }
  }

  @carry_out(node, effects)
  @wake_at.swap_remove(node)
  if next_wake is some(time) { @wake(node, time) }
}

fn World.carry_out(edit self, node: Node, take effects: List<Effect>) {
  claim @adds_no_events(old self)

  for effect in take effects {
    invariant @adds_no_events(old self)

    match take effect {
      :send(envelope) => {
        arrivals = @network.arrivals(envelope, @now)
        if arrivals.is_empty() { @log_loss(node, envelope) }
        for time in arrivals { @schedule(time, :arrive(envelope)) }
      }
      :call(call) => @place_call(node, call)
      :note(partner, note) => @log(node, :noted(partner, note))
    }
  }
}

// The partner hears a notification the moment that its call starts.
fn World.place_call(edit self, node: Node, call: Call) {
  :worker(id) = node else panic("only workers call partners")
  @log(node, :called(call))
  match @apps[call.partner].answer(@now) {
    :accept(ms) => @schedule(@now + ms, :reply(id, call, true))
    :refuse(ms) => @schedule(@now + ms, :reply(id, call, false))
    :stall => {}
  }
}

fn World.wake(edit self, node: Node, time: Time) {
  if @wake_at.get(node) == time { return }
  @wake_at[node] = time
  @schedule(time, :wake(node))
}

// Events that are due together are published in the order of the scenario's list.
fn World.schedule(edit self, at: Time, take action: Action) {
  claim @adds(old self, at, old action)

  @scheduled_count += 1
  order = if action is :publish(series, _) { series } else { @scheduled_count }
  min_delay_ms = @scenario.network.min_delay_ms
  @agenda.push(Scheduled { at, rank: rank(action, min_delay_ms), order, action }, comes_before)
}

fn World.log(edit self, node: Node, take happening: Happening) {
  @journal.push(Entry { at: @now, node, happening })
}

fn World.log_loss(edit self, node: Node, envelope: Envelope) {
  move: Size? = if envelope.message is :handover(handover) { handover.move } else { none }
  @log(node, :lost(envelope.partner, protocol.kind_of(envelope.message), move))
}
