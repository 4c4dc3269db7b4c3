const rules = Policy { strikes: 2, timely_run: 3, cooldown_ms: 1_000, max_cooldown_ms: 3_000 }

// Plays a script at time 0: `+` is a timely reply, `-` a timeout, `r` a quick refusal, `x` a crash
// and `t` a trial's start. Returns the standing at its end.
fn after(script: Str) -> Standing {
  var standing = Standing.new()
  for step in script.bytes {
    match step {
      '+' => standing.record(:accepted, 10, rules, 0)
      '-' => standing.record(:timed_out, 2_000, rules, 0)
      'r' => standing.record(:refused, 10, rules, 0)
      'x' => standing.record_cut_off()
      else => standing.begin_trial(standing.cooldown_ends)
    }
  }

  standing
}

test "only an acceptance within the limit is timely" {
  expect is_timely(:accepted, 500, rules)
  expect not is_timely(:accepted, 501, rules)
  expect not is_timely(each(:refused, :timed_out), 1, rules)
}

test "the last strike moves a partner to the slow lane" {
  expect after("-").lane == :fast
  expect after("--").lane == :slow
}

test "only a full run of timely replies clears the strikes" {
  expect after("r++-").lane == :slow
  expect after("r+++-").lane == :fast
}

test "the run goes on until the calls since the oldest strike average timely_ms or less" {
  expect after("-+++-").lane == :slow
  expect after("-++++-").lane == :fast
  expect after("+++++-+++-").lane == :slow
  expect after("r+++++-+++-").lane == :slow
}

test "a return clears the strikes, and the average starts afresh" {
  expect after("--t+++").strikes == 0
  expect after("--t+++r+++").strikes == 0
}

test "a partner returns after the run, counted from the start of its trial" {
  expect after("--+++++").lane == :slow
  expect after("--+++t++").lane == :trial
  expect after("--t+++").lane == :fast
  expect after("--t++-t++").lane == :trial
  expect after("--t+++-").lane == :fast
}

test "a crash is no strike, but the run starts again" {
  expect after("-xxx").lane == :fast
  expect after("--t++x++").lane == :trial
  expect after("--t++x+++").lane == :fast
}

test "each failed trial doubles the cooldown, up to its limit" {
  expect not after("--").is_due_a_trial(999) and after("--").is_due_a_trial(1_000)
  expect after("--t-").cooldown_ends == 2_000
  expect after("--t-t-").cooldown_ends == 3_000
  expect after("--t-t+++--").cooldown_ends == 1_000
}
