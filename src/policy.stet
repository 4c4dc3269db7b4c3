// The settings that every node shares.

// All times are in milliseconds. The limit, some 31 years, keeps sums of them from overflowing.
pub const max_millis = 1_000_000_000_000

pub type Millis = Int where 0 <= it <= max_millis
pub type Period = Int where 1 <= it <= max_millis
pub type Count = Int where it >= 1

// Milliseconds since the run began.
pub type Time = Int

pub type Pool = fast | slow

pub data Policy {
  fast_workers: Count = 2,
  fast_senders: Count = 2,  // How many calls each fast worker can have open.
  fast_timeout_ms: Period = 2_000,
  slow_workers: Count = 1,
  slow_senders: Count = 2,
  slow_timeout_ms: Period = 10_000,
  trial_senders: Count = 1,  // How many of a slow worker's open calls can be trials.
  timely_ms: Millis = 500,  // The longest that a timely reply takes.
  strikes: Count = 3,  // This many bad calls move a partner to the slow pool.
  timely_run: Count = 3,  // This many timely replies in a row pass a trial, or may clear strikes.
  cooldown_ms: Period = 5_000,  // The wait for a first trial, which each failed one doubles.
  max_cooldown_ms: Period = 300_000,
  retry_ms: Period = 200,  // The wait for a first retry, which each later one doubles.
  max_retry_ms: Period = 30_000,
  resend_ms: Period = 250,      // How long a node waits for another's answer before it asks again.
  takeover_ms: Period? = none,  // How long a worker can go unheard before another stands in.
}
  where cooldown_ms <= max_cooldown_ms, "cooldown_ms is above max_cooldown_ms",
    retry_ms <= max_retry_ms, "retry_ms is above max_retry_ms",
    timely_ms <= fast_timeout_ms, "timely_ms is above fast_timeout_ms",
    fast_timeout_ms <= slow_timeout_ms, "fast_timeout_ms is above slow_timeout_ms",
    takeover_ms is none or max(fast_workers, slow_workers) <= 1_000,
    "takeover_ms allows at most 1,000 workers in each pool"

pub fn Policy.workers(self, pool: Pool) -> Count {
  if pool == :fast { @fast_workers } else { @slow_workers }
}

pub fn Policy.senders(self, pool: Pool) -> Count {
  if pool == :fast { @fast_senders } else { @slow_senders }
}

pub fn Policy.timeout_ms(self, pool: Pool) -> Period {
  if pool == :fast { @fast_timeout_ms } else { @slow_timeout_ms }
}

// The wait before the next attempt at an event that has had this many.
pub fn Policy.retry_delay(self, attempts: Size) -> Period {
  var delay = @retry_ms
  for _ in 1..attempts {
    if delay * 2 >= @max_retry_ms { return @max_retry_ms }
    delay *= 2
  }

  delay
}

test "retries back off, up to a limit" {
  policy = Policy { retry_ms: 100, max_retry_ms: 500 }
  expect [1, 2, 3, 4, 1_000_000].map(n => policy.retry_delay(n)) == [100, 200, 400, 500, 500]
}
