// Checks the rules of NOTES.md on whole runs of random scenarios. The auditor reads only the
// scenario, the journal, the messages that reach each node and the outbox's orders. It works out
// every lane, attempt, share and wait for itself, and from those what the report has to say.
import ./audit_calls
import ./audit_model { Auditor, Serving, pool_of }
import ./drawn { covers }
import ./protocol { Carried, Envelope, Node, Transfer }
import ./report { Arrival, Delivery, LaneChange, Report }
import ./scenario { Scenario }
import ./simulation { Entry, Run, Step }

// Returns what the report has to say.
pub fn audit(scenario: Scenario) -> Report {
  audit_watched(scenario, (_, _) => {})
}

// Calls `watch` with the model as it is just before each step.
pub fn audit_watched(scenario: Scenario, watch: fn(Auditor, Step)) -> Report {
  // What's audited is the whole of the run that the command makes.
  (run, steps) = simulation.run_in_steps(scenario)
  expect run == simulation.run(scenario)
  expect steps.filter_map(step => if step is :logged(entry) { entry } else { none }) == run.journal

  var auditor = Auditor.new(scenario)
  for step in steps {
    auditor.advance_to(step.time())
    watch(auditor, step)
    match step {
      :logged(entry) => auditor.check(entry)
      :arrived(envelope, _) => auditor.check_arrival(envelope)
      :posted(seat, posting, _) =>
        auditor.partners[seat.partner].seats[seat.pool].unanswered = posting.order
    }
  }

  auditor.advance_to(scenario.deadline() + 1)

  check_events(scenario, run)
  check_crashes(scenario, run)

  // Every partner recovers in the end, so nothing is left over unless the run was stopped.
  is_finished = auditor.is_finished(scenario)
  expect is_finished or scenario.until_ms is not none

  ended_ms = if is_finished { run.journal.last()?.at else 0 } else { scenario.deadline() }
  expected = auditor.report(ended_ms)
  expect Report(scenario, run) == expected
  expected
}

// The scenario's events are published on time, and numbered by time and then in the order listed.
fn check_events(scenario: Scenario, run: Run) {
  due = scenario.events
    .flat_map(series => List.filled_by(series.count, i => {
      (series.at_ms + i * series.every_ms, series.partner, series.invoice)
    }))
    .filter(((at, _, _)) => at <= (scenario.until_ms else at))
    .sorted_by(((at, _, _)) => at)

  var published = List<(Int, Text, Text)>(), counts = Map<Size, Int>()
  for entry in run.journal {
    :published(id, event) = entry.happening else continue
    published.push((entry.at, scenario.partners[id].name, event.invoice))
    counts.increment(id)
    expect event.number == counts[id]
  }

  expect published == due
}

// A node is down just when the scenario says, and does nothing then.
fn check_crashes(scenario: Scenario, run: Run) {
  var due = Set<(Node, Int, Bool)>()
  for crash in scenario.crashes {
    for at in [crash.at_ms, crash.at_ms + crash.for_ms] {
      goes_down = covers(scenario.crashes, crash.node, at)
      if goes_down != covers(scenario.crashes, crash.node, at - 1)
          and at <= (scenario.until_ms else at) {
        due.add((crash.node, at, goes_down))
      }
    }
  }

  for entry in run.journal {
    match entry.happening {
      :crashed => expect due.swap_remove((entry.node, entry.at, true))
      :restarted => expect due.swap_remove((entry.node, entry.at, false))
      :called(_) | :noted(_, _) => expect not covers(scenario.crashes, entry.node, entry.at)
      :published(_, _) | :lost(_, _, _) => {}
    }
  }

  expect due.is_empty()
}

// Nothing happens between the last step and `time`, so nothing may be due before it.
fn Auditor.advance_to(edit self, time: Int) {
  expect time >= @now
  if time == @now { return }

  for partner in @partners {
    // A change of worker waits for nothing but a call that's saved as open, and then an order.
    seat = partner.seats[partner.lane.pool]
    expect partner.left is none or seat.is_shelved
    node = partner.keeper else continue
    expect node == seat.worker or partner.call is not none or partner.cut_off_until is not none
    if partner.call is not none { expect time <= partner.scripted_end(@timeout(partner)).1 }
  }

  // A partner that's ready waits only while every sender that it could use is taken.
  for (node, lane) in @waiting_before(time) {
    expect not @has_free_sender(node) or (lane == :trial and not @has_trial_room(node))
  }

  @now = time
}

fn Auditor.check_arrival(edit self, envelope: Envelope) {
  if @loses(envelope) {
    @is_loss_due = true
    @lost_messages += 1
    if envelope.message is :handover(handover) {
      @count_lost_handover(envelope.partner, handover.move)
    }

    return
  }

  edit partner = @partners[envelope.partner]
  match envelope.message {
    :events(events) => {
      // No event comes too late to compete for the senders that are given out in its millisecond.
      expect @last_called.get(envelope.to) != @now
      if partner.keeper != envelope.to { return }
      for event in events.value {
        if event.number == partner.stored_at.size + 1 { partner.stored_at.push(@now) }
      }
    }
    :stored(count) => {
      expect count <= partner.stored_at.size
      partner.confirmed = max(partner.confirmed, count)
    }
    :receipt(move) => {
      pool = pool_of(envelope.to)
      if partner.seats[pool].worker != envelope.to or partner.seats[pool].is_shelved { return }
      if partner.unreceipted.get(pool) == move { partner.unreceipted.swap_remove(pool) }
    }
    :handover(_) => {}
    :order(order) => {
      edit seat = partner.seats[pool_of(envelope.to)]
      if order < seat.order { return }

      seat = Serving { ..seat, worker: envelope.to, order, is_shelved: false }
      if pool_of(envelope.to) == partner.lane.pool and partner.cut_off_until is some(until) {
        if @now > until { partner.cut_off_until = none }
      }
    }
    :obeyed(order) => {
      edit seat = partner.seats[pool_of(envelope.from)]
      if seat.unanswered == order { seat.unanswered = none }
    }
  }
}

// A late repeat of an earlier handover is a lost message, but doesn't hold up the current move.
fn Auditor.count_lost_handover(edit self, id: Size, move: Int) {
  edit partner = @partners[id]
  if partner.is_between_pools() and move == partner.moves {
    partner.last_change().lost_handovers += 1
  }
}

fn Auditor.check(edit self, entry: Entry) {
  node = entry.node
  match entry.happening {
    :published(id, event) => {
      @partners[id].published.push(event)
      delivery = Delivery { number: event.number, invoice: event.invoice, published_ms: @now }
      @partners[id].report.events.push(delivery)
    }
    :called(call) => audit_calls.follow_start(edit self, node, call)
    :noted(_, :ended(call, outcome)) => audit_calls.follow_end(edit self, call, outcome)
    :noted(id, :entered(:trial)) => {
      edit partner = @partners[id]
      expect partner.lane == :slow and entry.at >= partner.trial_from
      partner.enter(:trial, :cooled_down, @now)
    }
    :noted(id, :entered(lane)) => expect @partners[id].lane == lane
    :noted(id, :gave_up(carried)) => {
      @check_leaving(id, node, carried)
      edit partner = @partners[id]
      partner.moves += 1
      partner.unreceipted[pool_of(node)] = partner.moves
      edit seat = partner.seats[pool_of(node)]
      seat.is_shelved = seat.worker != node
    }
    :noted(id, :took_over(carried)) => {
      edit partner = @partners[id]
      expect partner.left is none
      partner.unreceipted.swap_remove(pool_of(node))
      @check_taking(id, node, carried)
    }
    :noted(id, :let_go(change)) => {
      expect node == :worker(change.from)
      @check_letting_go(id, change)
      @partners[id].seats[pool_of(node)].is_shelved = true
    }
    :noted(id, :adopted(change)) => @check_adoption(id, node, change)
    :noted(id, :adopted_handover(_)) => {
      expect @partners[id].seats[pool_of(node)].worker == node
      expect @partners[id].unreceipted.has(pool_of(node))
    }
    :lost(id, kind, _) => {
      if replace(edit @is_loss_due, false) { return }
      @lost_messages += 1
      if kind == :handover {
        @count_lost_handover(id, @partners[id].unreceipted[pool_of(node)])
      }
    }
    :crashed => {
      @down.add(node)
      @crashes += 1
      for call in @open_calls(node) { audit_calls.follow_cut_off(edit self, call) }
    }
    :restarted => {
      @down.swap_remove(node)
      for edit partner in @partners {
        if partner.keeper == node { partner.cut_off_until = none }
      }
    }
  }
}

// However a partner leaves a worker, it has no call open and takes everything with it.
fn Auditor.check_leaving(edit self, id: Size, node: Node, carried: Carried) {
  clock = @clock(node)
  edit partner = @partners[id]
  expect partner.keeper == node and partner.call is none and partner.cut_off_until is none
  expect carried.next_event == partner.delivered + 1 and carried.attempts == partner.attempts
  expect carried.used_share_ms == max(partner.tag - clock, 0)
  expect partner.delivered + carried.backlog == partner.stored_at.size
  partner.keeper = none
  partner.carried = carried
}

fn Auditor.check_taking(edit self, id: Size, node: Node, carried: Carried) {
  clock = @clock(node)
  edit partner = @partners[id]
  expect partner.keeper is none and partner.carried == carried
  expect node == partner.seats[partner.lane.pool].worker and pool_of(node) == partner.lane.pool
  partner.keeper = node
  partner.last_change().arrival = Arrival { at_ms: @now, worker: node, carried }
  partner.tag = clock + carried.used_share_ms
}

fn Auditor.check_letting_go(edit self, id: Size, change: Transfer) {
  (from, to) = (Node.worker(change.from), Node.worker(change.to))
  @check_leaving(id, from, change.carried)
  reason = @reason_to_go(id, to)
  edit partner = @partners[id]
  expect to == partner.seats[partner.lane.pool].worker and to != from
  partner.left = from
  partner.report.lanes.push(LaneChange { at_ms: @now, lane: partner.lane, worker: from, reason })
}

fn Auditor.check_adoption(edit self, id: Size, node: Node, change: Transfer) {
  if @partners[id].left is none { @check_letting_go(id, change) }
  expect node == :worker(change.to) and @partners[id].left.take() == :worker(change.from)
  @check_taking(id, node, change.carried)

  reason = @reason_to_go(id, node)
  expect change.is_home() == (reason == :went_home)
  edit partner = @partners[id]
  partner.last_change().reason = reason
  if change.from == change.to { partner.report.lanes.pop() }
}
