// The rules that move a partner from one lane to another.
import ./policy { Millis, Policy, Pool, Time }

// A partner on trial hasn't proved itself yet, so it stays in the slow pool.
pub table Lane | pool: Pool {
  fast         | :fast
  slow         | :slow
  trial        | :slow
}

// How a call ended. Only a partner that accepted the event has had it delivered.
pub type Outcome = accepted | refused | timed_out

pub fn is_timely(outcome: Outcome, took_ms: Int, policy: Policy) -> Bool {
  outcome == :accepted and took_ms <= policy.timely_ms
}

// A partner's lane, and the record that decides its next one.
pub type Standing {
  pub readonly lane: Lane = :fast,
  pub readonly strikes: Size = 0,
  pub readonly run: Size = 0,  // Timely replies in a row, not counting any from before a trial.
  pub readonly cooldown_ms: Millis = 0,
  pub readonly cooldown_ends: Time = 0,

  // The count and the total of `since_strike`, for the average that clears the strikes.
  calls_since_strike: Size = 0,
  ms_since_strike: Int = 0,

  // For each call that has ended, whether it brought a timely reply.
  pub readonly history: ProofOnly<List<Bool>> = proof_only([]),

  // How long each call took in the fast lane, from the one that earned the oldest uncleared strike.
  pub readonly since_strike: ProofOnly<List<Int>> = proof_only([]),
}
  claim ends_in_timely_run(@history, @run)
  claim if @lane == :slow { @run == 0 }
  claim (@strikes == 0) == (@since_strike.size == 0)
  claim @calls_since_strike == @since_strike.size and @ms_since_strike == @since_strike.sum()

pub spec fn ends_in_timely_run(history: [Bool], length: Int) -> Bool {
  length <= history.size and every i in 0..history.size { i < history.size - length or history[i] }
}

pub fn Standing.new() -> Standing {
  claim result.lane == :fast

  Standing {}
}

pub fn Standing.is_due_a_trial(self, now: Time) -> Bool { @lane == :slow and now >= @cooldown_ends }

pub fn Standing.begin_trial(edit self, now: Time) {
  require @is_due_a_trial(now)
  claim @lane == :trial and @run == 0 and @history == old @history

  @lane = :trial
}

// Counts a call that has just ended.
pub fn Standing.record(edit self, outcome: Outcome, took_ms: Int, policy: Policy, now: Time) {
  spec was_timely = outcome == :accepted and took_ms <= policy.timely_ms
  claim @history == old @history + [was_timely]

  // A partner returns only from a trial, and only after the required run of timely replies.
  claim if old @lane != :fast and @lane == :fast {
    old @lane == :trial and ends_in_timely_run(@history, policy.timely_run)
  }

  // It does return once it has that run, and one bad reply ends its trial.
  claim if old @lane == :trial {
    (@lane == :fast) == (was_timely and old @run + 1 >= policy.timely_run)
      and (@lane == :slow) == not was_timely
  }

  // A healthy partner is moved by its last strike, and never for a timely reply.
  claim if old @lane == :fast {
    @lane == if not was_timely and old @strikes + 1 >= policy.strikes { :slow } else { :fast }
  }

  // Each bad call in the fast lane is a strike, and only a full run takes any away.
  claim if old @lane == :fast and not ends_in_timely_run(@history, policy.timely_run) {
    @strikes == old @strikes + if was_timely { 0 } else { 1 }
  }

  // A run takes them all away if the calls since the oldest average `timely_ms` or less, and never
  // if they average more.
  spec calls = old @since_strike + [took_ms]
  claim if old @lane == :fast {
    is_quick = calls.sum() <= calls.size * policy.timely_ms
    is_cleared = was_timely and old @run + 1 >= policy.timely_run and is_quick
    earned = if was_timely { 0 } else { 1 }
    @strikes == (if is_cleared { 0 } else { old @strikes + earned })
      and @run == (if was_timely { old @run + 1 } else { 0 })
      and (@strikes == 0 or @since_strike == calls)
  }

  // A return clears them, whatever the average.
  claim if old @lane != :fast and @lane == :fast { @strikes == 0 }

  timely = is_timely(outcome, took_ms, policy)
  @history = proof_only(@history + [timely])
  if @lane == :slow { return }

  if @lane == :fast and (@strikes > 0 or not timely) {
    @calls_since_strike += 1
    @ms_since_strike += took_ms
    @since_strike = proof_only(@since_strike + [took_ms])
  }

  if timely {
    @run += 1
    is_too_slow = i128(@ms_since_strike) > i128(@calls_since_strike) * i128(policy.timely_ms)
    if @run >= policy.timely_run and (@lane == :trial or not is_too_slow) {
      @lane = :fast
      @strikes = 0
      @calls_since_strike = 0
      @ms_since_strike = 0
      @since_strike = proof_only([])
    }

    return
  }

  @run = 0
  if @lane == :trial {
    @cool_down(min(@cooldown_ms * 2, policy.max_cooldown_ms), now)
  } else {
    @strikes += 1
    if @strikes >= policy.strikes { @cool_down(policy.cooldown_ms, now) }
  }
}

// Counts a call that a crash cut off. That isn't the partner's fault, so it's no strike, but the
// reply may have been late, so the run starts again.
pub fn Standing.record_unheard(edit self) {
  claim @history == old @history + [false]
  claim @lane == old @lane and @strikes == old @strikes and @since_strike == old @since_strike

  @history = proof_only(@history + [false])
  @run = 0
}

fn Standing.cool_down(edit self, cooldown_ms: Millis, now: Time) {
  proved require @run == 0

  @lane = :slow
  @cooldown_ms = cooldown_ms
  @cooldown_ends = now + cooldown_ms
}
