// The audit's rules for calls, with a function for each. A `check_` function compares the run with
// the model, a `count_` function brings the model up to date, and a `follow_` function does both.
import ./audit_model { Auditor, Ended, Expected, pool_of }
import ./lanes { Lane, Outcome }
import ./policy { Policy }
import ./protocol { Call, Node }
import ./report { Ending, Reason }

pub fn follow_start(edit auditor: Auditor, node: Node, call: Call) {
  check_caller(auditor, node, call)
  check_sender(auditor, node, call)
  check_event(auditor.partners[call.partner], call)
  check_turn(auditor, node, call)
  check_timeout(auditor, call)
  count_share(edit auditor, node, call)

  auditor.last_called[node] = call.started
  edit partner = auditor.partners[call.partner]
  partner.call = call
  partner.called_at.push(call.started)
  partner.attempts = call.attempt
}

pub fn follow_end(edit auditor: Auditor, call: Call, outcome: Outcome) {
  check_ending(auditor, call, outcome)

  (policy, now) = (auditor.policy, auditor.now)
  took = now - call.started
  edit partner = auditor.partners[call.partner]
  partner.close_call(Ending.from_name(outcome.name) else panic("each outcome is an ending"), now)
  partner.last_call_ended = now
  count_time_used(edit partner, took)
  count_attempt(edit partner, outcome, policy, now)

  is_timely = outcome == :accepted and took <= policy.timely_ms
  partner.replies.add(if is_timely { "+" } else { "-" })
  match partner.lane {
    :fast => count_strikes(edit partner, Ended { took, is_strike: not is_timely }, policy, now)
    :trial => count_trial(edit partner, policy, now)
    :slow => {}
  }
}

// A call that's cut off uses none of the share, unless the one before was cut off too.
pub fn follow_cut_off(edit auditor: Auditor, call: Call) {
  edit partner = auditor.partners[call.partner]
  if not partner.was_cut_off() { count_time_used(edit partner, 0) }
  partner.cut_off_until = call.started + call.timeout_ms
  partner.close_call(:cut_off, auditor.now)
  partner.replies.add("x")
}

// A trial waits for its cooldown. Any other change of lane follows from the call that just ended.
pub fn follow_lane(edit auditor: Auditor, id: Size, lane: Lane) {
  edit partner = auditor.partners[id]
  if lane == :trial {
    expect partner.lane == :slow and auditor.now >= partner.trial_from
    partner.enter(:trial, :cooled_down, auditor.now)
  } else {
    expect partner.lane == lane
  }
}

// No call is still open after its reply or its timeout was due.
pub fn check_none_overdue(auditor: Auditor, time: Int) {
  for partner in auditor.partners {
    if partner.call is not none {
      expect time <= partner.scripted_end(auditor.timeout(partner)).1
    }
  }
}

// A partner that's ready waits only while every sender that it could use is taken.
pub fn check_no_idle_sender(auditor: Auditor, time: Int) {
  for (node, lane) in auditor.waiting_before(time) {
    if auditor.has_free_sender(node) { expect lane == :trial and not auditor.has_trial_room(node) }
  }
}

// A partner has one call at a time, from the one worker that's to serve it.
fn check_caller(auditor: Auditor, node: Node, call: Call) {
  partner = auditor.partners[call.partner]
  pool = pool_of(node)
  expect not auditor.down.has(node) and partner.keeper == node and partner.call is none
  expect node == partner.seats[pool].worker

  // Any partner that's due to leave this worker has gone, unless it's still in a call.
  for other in auditor.partners {
    if other.keeper == node and other.call is none { expect other.seats[pool].worker == node }
  }
}

// Only healthy partners use fast senders, and no worker has more calls or trials than it may. A
// trial that's due begins if there's room for it.
fn check_sender(auditor: Auditor, node: Node, call: Call) {
  partner = auditor.partners[call.partner]
  expect call.lane == partner.lane and (pool_of(node) == :fast) == (partner.lane == :fast)
  expect auditor.has_free_sender(node)

  has_trial_room = auditor.has_trial_room(node)
  expect call.lane != :trial or has_trial_room
  expect not (call.lane == :slow and has_trial_room and call.started >= partner.trial_from)
}

// Events go in order, and a repeat has the same number.
fn check_event(partner: Expected, call: Call) {
  expect call.event == partner.published[partner.delivered]
  expect call.event.number == partner.delivered + 1 and call.attempt == partner.attempts + 1
}

// Of the partners that could have been called, this one has used least, then has been ready
// longest, and then is listed first.
fn check_turn(auditor: Auditor, node: Node, call: Call) {
  first = auditor.contenders(node).min_by(one => (one.tag, one.ready_from, one.id))
  expect first?.id == call.partner
}

fn check_timeout(auditor: Auditor, call: Call) {
  expect call.started == auditor.now
  expect call.timeout_ms == auditor.timeout(auditor.partners[call.partner])
}

// A call ends when and how the script says, or else at its timeout.
fn check_ending(auditor: Auditor, call: Call, outcome: Outcome) {
  partner = auditor.partners[call.partner]
  timeout = auditor.timeout(partner)
  took = auditor.now - call.started
  expect partner.call == call and took <= timeout and (outcome != :timed_out or took == timeout)
  expect (outcome, auditor.now) == partner.scripted_end(timeout)
}

// The clock is never more than one timeout of the pool behind a call's start. Until the call ends,
// it counts for its whole timeout.
fn count_share(edit auditor: Auditor, node: Node, call: Call) {
  start_tag = auditor.tag_on(node, call.partner)
  lead = min(auditor.lead(node, call.partner), auditor.pool_timeout(call.lane))
  auditor.clocks[node] = start_tag - lead

  edit partner = auditor.partners[call.partner]
  partner.start_tag = start_tag
  count_time_used(edit partner, call.timeout_ms)
}

fn count_time_used(edit partner: Expected, ms: Int) { partner.tag = partner.start_tag + ms }

// An event is retried until it's accepted, and each wait is twice the last, up to a limit.
fn count_attempt(edit partner: Expected, outcome: Outcome, policy: Policy, now: Int) {
  if outcome == :accepted {
    partner.delivered += 1
    partner.attempts = 0
  } else {
    delay = policy.retry_ms * 2.pow(min(partner.attempts - 1, 30))
    partner.retry_at = now + min(delay, policy.max_retry_ms)
  }
}

// A full run clears the strikes if the calls since the oldest were quick enough on average. The
// last strike moves the partner.
fn count_strikes(edit partner: Expected, call: Ended, policy: Policy, now: Int) {
  if not call.is_strike and partner.since_strike.is_empty() { return }

  partner.since_strike.push(call)
  over_ms = partner.since_strike.sum(ended => ended.took - policy.timely_ms)
  if partner.has_full_run(policy) and over_ms <= 0 { partner.since_strike.clear() }
  if partner.since_strike.count(ended => ended.is_strike) >= policy.strikes {
    cool_down(edit partner, :struck_out, policy.cooldown_ms, now)
  }
}

// One bad reply ends a trial and doubles the cooldown, and a full run passes it.
fn count_trial(edit partner: Expected, policy: Policy, now: Int) {
  if partner.replies.ends_with("-") {
    doubled = min(partner.cooldown * 2, policy.max_cooldown_ms)
    cool_down(edit partner, :failed_trial, doubled, now)
  } else if partner.has_full_run(policy) {
    partner.enter(:fast, :passed_trial, now)
  }
}

fn cool_down(edit partner: Expected, reason: Reason, cooldown: Int, now: Int) {
  partner.cooldown = cooldown
  partner.trial_from = now + cooldown
  partner.enter(:slow, reason, now)
}
