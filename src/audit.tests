// Checks the rules of NOTES.md on whole runs of random scenarios. The auditor reads only the
// scenario, the journal, the messages that reach each node and the outbox's orders. It works out
// every lane, attempt, share and wait for itself, and from those what the report has to say.
import ./audit_model { Auditor, Ended, Expected, Serving, dealt_to, pool_of }
import ./drawn { covers }
import ./lanes { Lane, Outcome }
import ./protocol { Call, Carried, Envelope, Node, Transfer, WorkerId }
import ./report {
  Arrival, Delivery, Ending, LaneChange, Notification, PartnerReport, Reason, Report,
}
import ./scenario { Scenario }
import ./simulation { Entry, Run }

// What the report has to say, and the interesting things that the run had.
pub data Findings { report: Report, seen: Set<Text> }

pub fn audit(scenario: Scenario) -> Findings {
  // What's audited is the whole of the run that the command makes.
  (run, steps) = simulation.run_in_steps(scenario)
  expect run == simulation.run(scenario)
  expect steps.filter_map(step => if step is :logged(entry) { entry } else { none }) == run.journal

  var auditor = Auditor.new(scenario)
  for step in steps {
    auditor.advance_to(step.time())
    match step {
      :logged(entry) => auditor.check(entry)
      :arrived(envelope, _) => auditor.check_arrival(envelope)
      :posted(seat, posting, _) =>
        auditor.partners[seat.partner].seats[seat.pool].unanswered = posting.order
    }
  }

  auditor.advance_to(scenario.deadline() + 1)

  check_events(scenario, run)
  check_crashes(scenario, run)

  // Every partner recovers in the end, so nothing is left over unless the run was stopped.
  is_finished = auditor.is_finished(scenario)
  expect is_finished or scenario.until_ms is not none

  ended_ms = if is_finished { run.journal.last()?.at else 0 } else { scenario.deadline() }
  expected = auditor.report(ended_ms)
  expect Report(scenario, run) == expected
  Findings { report: expected, seen: auditor.seen }
}

// The scenario's events are published on time, and numbered by time and then in the order listed.
fn check_events(scenario: Scenario, run: Run) {
  due = scenario.events
    .flat_map(series => List.filled_by(series.count, i => {
      (series.at_ms + i * series.every_ms, series.partner, series.invoice)
    }))
    .filter(((at, _, _)) => at <= (scenario.until_ms else at))
    .sorted_by(((at, _, _)) => at)

  var published = List<(Int, Text, Text)>(), counts = Map<Size, Int>()
  for entry in run.journal {
    :published(id, event) = entry.happening else continue
    published.push((entry.at, scenario.partners[id].name, event.invoice))
    counts.increment(id)
    expect event.number == counts[id]
  }

  expect published == due
}

// A node is down just when the scenario says, and does nothing then.
fn check_crashes(scenario: Scenario, run: Run) {
  var due = Set<(Node, Int, Bool)>()
  for crash in scenario.crashes {
    for at in [crash.at_ms, crash.at_ms + crash.for_ms] {
      goes_down = covers(scenario.crashes, crash.node, at)
      if goes_down != covers(scenario.crashes, crash.node, at - 1)
          and at <= (scenario.until_ms else at) {
        due.add((crash.node, at, goes_down))
      }
    }
  }

  for entry in run.journal {
    match entry.happening {
      :crashed => expect due.swap_remove((entry.node, entry.at, true))
      :restarted => expect due.swap_remove((entry.node, entry.at, false))
      :called(_) | :noted(_, _) => expect not covers(scenario.crashes, entry.node, entry.at)
      :published(_, _) | :lost(_, _, _) => {}
    }
  }

  expect due.is_empty()
}

// Nothing happens between the last step and `time`, so nothing may be due before it.
fn Auditor.advance_to(edit self, time: Int) {
  expect time >= @now
  if time == @now { return }

  for partner in @partners {
    // A change of worker waits for nothing but a call that's saved as open, and then an order.
    seat = partner.seats[partner.lane.pool]
    expect partner.left is none or seat.is_shelved
    node = partner.keeper else continue
    expect node == seat.worker or partner.call is not none or partner.cut_off_until is not none
    if partner.call is not none { expect time <= partner.scripted_end(@timeout(partner)).1 }

    ready_from = partner.ready_from() else continue
    if ready_from >= time or @down.has(node) { continue }

    // A partner that's ready waits only while every sender that it could use is taken.
    expect not @has_free_sender(node) or (partner.lane == :trial and not @has_trial_room(node))
    @seen.add(if @has_free_sender(node) { "sender that a trial can't use" } else { "all busy" })
  }

  @now = time
}

fn Auditor.check_arrival(edit self, envelope: Envelope) {
  edit partner = @partners[envelope.partner]
  is_cut = [envelope.from, envelope.to].any(node => covers(@partitions, node, @now))
  if is_cut or @down.has(envelope.to) {
    @is_loss_due = true
    @lost_messages += 1
    if envelope.message is :handover(handover) {
      @count_lost_handover(envelope.partner, handover.move)
    }

    return
  }

  match envelope.message {
    :events(events) => {
      // No event comes too late to compete for the senders that are given out in its millisecond.
      expect @last_called.get(envelope.to) != @now
      if partner.keeper != envelope.to { return }
      for event in events.value {
        if event.number == partner.stored_at.size + 1 { partner.stored_at.push(@now) }
      }
    }
    :stored(count) => {
      expect count <= partner.stored_at.size
      partner.confirmed = max(partner.confirmed, count)
    }
    :receipt(move) => {
      pool = pool_of(envelope.to)
      if partner.seats[pool].worker != envelope.to or partner.seats[pool].is_shelved { return }
      if partner.unreceipted.get(pool) == move { partner.unreceipted.swap_remove(pool) }
    }
    :handover(_) => {}
    :order(order) => {
      edit seat = partner.seats[pool_of(envelope.to)]
      if order < seat.order {
        @seen.add("late order")
        return
      }

      seat = Serving { ..seat, worker: envelope.to, order, is_shelved: false }
      if pool_of(envelope.to) == partner.lane.pool and partner.cut_off_until is some(until) {
        if @now > until { partner.cut_off_until = none } else { @seen.add("wait for a timeout") }
      }
    }
    :obeyed(order) => {
      edit seat = partner.seats[pool_of(envelope.from)]
      if seat.unanswered == order { seat.unanswered = none }
    }
  }
}

// A late repeat of an earlier handover is a lost message, but doesn't hold up the current move.
fn Auditor.count_lost_handover(edit self, id: Size, move: Int) {
  edit partner = @partners[id]
  if partner.keeper is not none or partner.left is not none { return }
  if move == partner.moves {
    partner.last_change().lost_handovers += 1
  } else {
    @seen.add("lost repeat of an earlier handover")
  }
}

fn Auditor.check(edit self, entry: Entry) {
  node = entry.node
  match entry.happening {
    :published(id, event) => {
      @partners[id].published.push(event)
      delivery = Delivery { number: event.number, invoice: event.invoice, published_ms: @now }
      @partners[id].report.events.push(delivery)
    }
    :called(call) => @check_call(node, call)
    :noted(_, :ended(call, outcome)) => @check_end(call, outcome, entry.at)
    :noted(id, :entered(:trial)) => {
      edit partner = @partners[id]
      expect partner.lane == :slow and entry.at >= partner.trial_from
      partner.enter(:trial, :cooled_down, @now)
    }
    :noted(id, :entered(lane)) => expect @partners[id].lane == lane
    :noted(id, :gave_up(carried)) => {
      @check_leaving(id, node, carried)
      edit partner = @partners[id]
      partner.moves += 1
      partner.unreceipted[pool_of(node)] = partner.moves
      edit seat = partner.seats[pool_of(node)]
      seat.is_shelved = seat.worker != node
    }
    :noted(id, :took_over(carried)) => {
      edit partner = @partners[id]
      expect partner.left is none
      partner.unreceipted.swap_remove(pool_of(node))
      if node != dealt_to(id, partner.lane, @policy) { @seen.add("move to a stand-in") }
      @check_taking(id, node, carried)
    }
    :noted(id, :let_go(change)) => {
      @seen.add("wait for a call")
      expect node == :worker(change.from)
      @check_letting_go(id, change)
      @partners[id].seats[pool_of(node)].is_shelved = true
    }
    :noted(id, :adopted(change)) => @check_adoption(id, node, change)
    :noted(id, :adopted_handover(_)) => {
      @seen.add("handover taken on")
      expect @partners[id].seats[pool_of(node)].worker == node
      expect @partners[id].unreceipted.has(pool_of(node))
    }
    :lost(id, kind, _) => {
      @seen.add("lost {kind?.name else "takeover"}")
      if replace(edit @is_loss_due, false) { return }
      @lost_messages += 1
      if kind == :handover {
        @count_lost_handover(id, @partners[id].unreceipted[pool_of(node)])
      }
    }
    :crashed => @check_crash(node)
    :restarted => {
      @down.swap_remove(node)
      for edit partner in @partners {
        if partner.keeper == node { partner.cut_off_until = none }
      }
    }
  }
}

// However a partner leaves a worker, it has no call open and takes everything with it.
fn Auditor.check_leaving(edit self, id: Size, node: Node, carried: Carried) {
  edit partner = @partners[id]
  expect partner.keeper == node and partner.call is none and partner.cut_off_until is none
  expect carried.next_event == partner.delivered + 1 and carried.attempts == partner.attempts
  expect carried.used_share_ms == max(partner.tag - @clocks.get_or_insert(node, 0), 0)
  expect partner.delivered + carried.backlog == partner.stored_at.size
  partner.keeper = none
  partner.carried = carried
}

fn Auditor.check_taking(edit self, id: Size, node: Node, carried: Carried) {
  edit partner = @partners[id]
  expect partner.keeper is none and partner.carried == carried
  expect node == partner.seats[partner.lane.pool].worker and pool_of(node) == partner.lane.pool
  partner.keeper = node
  partner.last_change().arrival = Arrival { at_ms: @now, worker: node, carried }
  partner.tag = @clocks.get_or_insert(node, 0) + carried.used_share_ms
}

fn Auditor.check_letting_go(edit self, id: Size, change: Transfer) {
  (from, to) = (Node.worker(change.from), Node.worker(change.to))
  @check_leaving(id, from, change.carried)
  reason = @reason_to_go(id, to)
  edit partner = @partners[id]
  expect to == partner.seats[partner.lane.pool].worker and to != from
  partner.left = from
  partner.report.lanes.push(LaneChange { at_ms: @now, lane: partner.lane, worker: from, reason })
}

fn Auditor.check_adoption(edit self, id: Size, node: Node, change: Transfer) {
  if @partners[id].left is none { @check_letting_go(id, change) }
  expect node == :worker(change.to) and @partners[id].left.take() == :worker(change.from)
  @check_taking(id, node, change.carried)

  reason = @reason_to_go(id, node)
  expect change.is_home() == (reason == :went_home)
  edit partner = @partners[id]
  partner.last_change().reason = reason
  if change.from == change.to {
    @seen.add("dealt back")
    partner.report.lanes.pop()
  } else {
    @seen.add("{reason.name} in the {partner.lane.name} lane")
  }
}

fn Auditor.see_timeout(edit self, what: Str, timeout: Int, lane: Lane) {
  if timeout < @pool_timeout(lane) { @seen.add("{what}, with a shorter timeout") }
  if timeout > @pool_timeout(lane) { @seen.add("{what}, with a longer timeout") }
}

fn Auditor.check_call(edit self, node: Node, call: Call) {
  :worker(id) = node else panic("only workers call partners")
  partner = copy @partners[call.partner]
  expect not @down.has(node) and partner.keeper == node and partner.call is none
  expect node == partner.seats[id.pool].worker
  expect call.started == @now and call.timeout_ms == @timeout(partner)
  usual = @pool_timeout(partner.lane)
  if partner.own_timeout is some(own) { @see_timeout("{call.lane.name} call", own, call.lane) }

  // Only healthy partners use fast senders, and no worker has more calls than it may.
  expect call.lane == partner.lane and (id.pool == :fast) == (partner.lane == :fast)
  expect @has_free_sender(node)
  has_trial_room = @has_trial_room(node)
  expect call.lane != :trial or has_trial_room
  expect not (call.lane == :slow and has_trial_room and call.started >= partner.trial_from)

  // Any partner that's due to leave this worker has gone, unless it's still in a call.
  for other in @partners {
    if other.keeper == node and other.call is none { expect other.seats[id.pool].worker == node }
  }

  // Events go in order, and a repeat has the same number.
  expect call.event == partner.published[partner.delivered]
  expect call.event.number == partner.delivered + 1 and call.attempt == partner.attempts + 1
  ready_from = partner.ready_from() else panic("the event hasn't reached the worker")
  expect call.started >= ready_from

  // Of the partners that could have been called, this one has used least, then has been ready
  // longest, and then is listed first.
  start_tag = max(partner.tag, @clocks.get_or_insert(node, 0))
  for other_id, other in @partners {
    if other.keeper == node and other.lane == :trial and other.call is none and not has_trial_room {
      @seen.add("wait for a trial sender")
    }

    other_from = other.ready_from() else continue
    if other_id == call.partner or other.keeper != node or other_from > call.started { continue }
    if other.lane == :trial and not has_trial_room { continue }

    other_tag = max(other.tag, @clocks[node])
    expect (start_tag, ready_from, call.partner) < (other_tag, other_from, other_id)
    if other_tag == start_tag {
      @seen.add(if other_from == ready_from { "equal wait" } else { "{id.pool.name} tie" })
    }
  }

  // The clock keeps up with the least served of the partners that are now in a call. It never goes
  // back, and is never more than one timeout of the pool behind a call's start.
  open = @open_calls(node)
  tags = open.map(other => @partners[other.partner].start_tag + call.started - other.started)
  @clocks[node] = max(@clocks[node], min(start_tag, tags.min() else start_tag))
  if start_tag - @clocks[node] > usual {
    @seen.add("lead at its limit")
    @see_timeout("lead at its limit", call.timeout_ms, call.lane)
    @clocks[node] = start_tag - usual
  }

  @last_called[node] = call.started
  @partners[call.partner] = Expected {
    ..partner,
    call,
    called_at: partner.called_at + [@now],
    attempts: call.attempt,
    start_tag,
    tag: start_tag + call.timeout_ms,
  }
}

fn Auditor.check_end(edit self, call: Call, outcome: Outcome, now: Int) {
  timeout = @timeout(@partners[call.partner])
  if now - call.started == timeout {
    @see_timeout("{outcome.name} at the limit", timeout, call.lane)
  }

  edit partner = @partners[call.partner]
  took = now - call.started
  expect partner.call == call and took <= timeout and (outcome != :timed_out or took == timeout)
  expect (outcome, now) == partner.scripted_end(timeout)
  if took == timeout and outcome != :timed_out { @seen.add("reply at the limit") }
  if partner.keeper != partner.seats[call.lane.pool].worker {
    @seen.add("{outcome.name} when due to leave a {call.lane.pool.name} worker")
  }

  partner.close_call(Ending.from_name(outcome.name) else panic("each outcome is an ending"), now)
  partner.last_call_ended = now
  partner.tag = partner.start_tag + took
  if outcome == :accepted {
    partner.delivered += 1
    partner.attempts = 0
  } else {
    delay = @policy.retry_ms * 2.pow(min(partner.attempts - 1, 30))
    partner.retry_at = now + min(delay, @policy.max_retry_ms)
  }

  is_timely = outcome == :accepted and took <= @policy.timely_ms
  partner.replies.add(if is_timely { "+" } else { "-" })
  full_run = "+".repeat(@policy.timely_run)
  if partner.lane == :fast and not (is_timely and partner.since_strike.is_empty()) {
    partner.since_strike.push(Ended { took, is_strike: not is_timely })
    if partner.replies.ends_with(full_run) {
      over_ms = partner.since_strike.sum(ended => ended.took - @policy.timely_ms)
      @seen.add(if over_ms > 0 { "strikes kept after a run" } else { "strikes cleared" })
      if over_ms <= 0 { partner.since_strike.clear() }
    }
  }

  has_struck_out = partner.since_strike.count(ended => ended.is_strike) >= @policy.strikes
  has_failed_trial = partner.lane == :trial and partner.replies.ends_with("-")
  if has_struck_out or has_failed_trial {
    @seen.add(if has_struck_out { "move" } else { "failed trial" })
    doubled = min(partner.cooldown * 2, @policy.max_cooldown_ms)
    partner.cooldown = if has_struck_out { @policy.cooldown_ms } else { doubled }
    partner.trial_from = now + partner.cooldown
    partner.enter(:slow, if has_struck_out { :struck_out } else { :failed_trial }, now)
  } else if partner.lane == :trial and partner.replies.ends_with(full_run) {
    @seen.add("return")
    partner.enter(:fast, :passed_trial, now)
  }
}

fn Auditor.check_crash(edit self, node: Node) {
  @down.add(node)
  @crashes += 1
  for call in @open_calls(node) { @see_timeout("crash in a call", call.timeout_ms, call.lane) }
  for edit partner in @partners {
    if partner.keeper is none { @seen.add("crash in a move") }
    if partner.keeper == node and partner.call is not none {
      @seen.add("crash in a {partner.lane.name} call")
      earlier = partner.report.events.flat_map(event => event.notifications)
      if earlier.last()?.ending == :cut_off {
        @seen.add("two {partner.lane.pool.name} calls cut off in a row")
      } else {
        partner.tag = partner.start_tag
      }

      partner.cut_off_until = partner.call.map(call => call.started + call.timeout_ms)
      partner.close_call(:cut_off, @now)
      partner.replies.add("x")
    }
  }
}
