// The rules that move a partner from one lane to another.
import ./call_times { CallTimes }
import ./policy { Millis, Policy, Pool, Time }

// A partner on trial hasn't proved itself yet, so it stays in the slow pool.
pub table Lane | pool: Pool {
  fast         | :fast
  slow         | :slow
  trial        | :slow
}

// How a call ended. Only a partner that accepted the event has had it delivered.
pub type Outcome = accepted | refused | timed_out

pub fn is_timely(outcome: Outcome, took_ms: Int, policy: Policy) -> Bool {
  outcome == :accepted and took_ms <= policy.timely_ms
}

// A partner's lane, and the record that decides its next one.
pub type Standing {
  pub readonly lane: Lane = :fast,
  pub readonly strikes: Size = 0,
  pub readonly run: Size = 0,  // Timely replies in a row, not counting any from before a trial.
  pub readonly cooldown_ms: Millis = 0,
  pub readonly cooldown_ends: Time = 0,

  // Its calls in the fast lane, from the one that earned the oldest uncleared strike.
  pub readonly since_strike: CallTimes = CallTimes.new(),

  // For each call that has ended, whether it brought a timely reply.
  pub readonly history: ProofOnly<List<Bool>> = proof_only([]),
}
  claim ends_in_timely_run(@history, @run)
  claim if @lane == :slow { @run == 0 }
  claim (@strikes == 0) == (@since_strike.each_ms.size == 0)

pub spec fn ends_in_timely_run(history: [Bool], length: Int) -> Bool {
  length <= history.size and every i in 0..history.size { i < history.size - length or history[i] }
}

pub fn Standing.new() -> Standing {
  claim result.lane == :fast

  Standing {}
}

pub fn Standing.is_due_a_trial(self, now: Time) -> Bool { @lane == :slow and now >= @cooldown_ends }

pub fn Standing.begin_trial(edit self, now: Time) {
  require @is_due_a_trial(now)
  claim @lane == :trial and @run == 0 and @history == old @history

  @lane = :trial
}

// Counts a call that has just ended.
pub fn Standing.record(edit self, outcome: Outcome, took_ms: Int, policy: Policy, now: Time) {
  spec was_timely = outcome == :accepted and took_ms <= policy.timely_ms
  claim @history == old @history + [was_timely]

  // A partner returns only from a trial, and only after the required run of timely replies.
  claim if old @lane != :fast and @lane == :fast {
    old @lane == :trial and ends_in_timely_run(@history, policy.timely_run)
  }

  // It does return once it has that run, and one bad reply ends its trial.
  claim if old @lane == :trial {
    (@lane == :fast) == (was_timely and old @run + 1 >= policy.timely_run)
      and (@lane == :slow) == not was_timely
  }

  // A healthy partner is moved by its last strike, and never for a timely reply.
  claim if old @lane == :fast {
    @lane == if not was_timely and old @strikes + 1 >= policy.strikes { :slow } else { :fast }
  }

  // Each bad call in the fast lane is a strike. Only a full run takes any away, and it takes them
  // all just if the calls since the oldest average `timely_ms` or less.
  spec calls = old @since_strike.each_ms + [took_ms]
  claim if old @lane == :fast {
    is_quick = calls.sum() <= calls.size * policy.timely_ms
    is_cleared = was_timely and old @run + 1 >= policy.timely_run and is_quick
    earned = if was_timely { 0 } else { 1 }
    @strikes == (if is_cleared { 0 } else { old @strikes + earned })
      and @run == (if was_timely { old @run + 1 } else { 0 })
      and (@strikes == 0 or @since_strike.each_ms == calls)
  }

  // A return clears them, whatever the average.
  claim if old @lane != :fast and @lane == :fast { @strikes == 0 }

  timely = is_timely(outcome, took_ms, policy)
  @history = proof_only(@history + [timely])
  @run = if timely and @lane != :slow { @run + 1 } else { 0 }
  match @lane {
    :fast => @judge_fast_call(timely, took_ms, policy, now)
    :trial => @judge_trial_call(timely, policy, now)
    :slow => {}
  }
}

// Counts a call that a crash cut off. That isn't the partner's fault, so it's no strike, but the
// reply may have been late, so the run starts again.
pub fn Standing.record_cut_off(edit self) {
  claim @history == old @history + [false]
  claim @lane == old @lane and @strikes == old @strikes
  claim identical(@since_strike, old @since_strike)

  @history = proof_only(@history + [false])
  @run = 0
}

fn Standing.judge_fast_call(edit self, timely: Bool, took_ms: Int, policy: Policy, now: Time) {
  proved require timely or @run == 0

  if timely and @strikes == 0 { return }

  @since_strike.add(took_ms)
  if not timely {
    @strikes += 1
    if @strikes >= policy.strikes { @cool_down(policy.cooldown_ms, now) }
  } else if @run >= policy.timely_run and @since_strike.averages_at_most(policy.timely_ms) {
    @clear_strikes()
  }
}

fn Standing.judge_trial_call(edit self, timely: Bool, policy: Policy, now: Time) {
  proved require timely or @run == 0

  if not timely {
    @cool_down(min(@cooldown_ms * 2, policy.max_cooldown_ms), now)
  } else if @run >= policy.timely_run {
    @lane = :fast
    @clear_strikes()
  }
}

fn Standing.clear_strikes(edit self) {
  @strikes = 0
  @since_strike = CallTimes.new()
}

fn Standing.cool_down(edit self, cooldown_ms: Millis, now: Time) {
  proved require @run == 0

  @lane = :slow
  @cooldown_ms = cooldown_ms
  @cooldown_ends = now + cooldown_ms
}
