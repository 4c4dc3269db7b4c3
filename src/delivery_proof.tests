// The proof says that nothing bad happens in steps that return. This shows that a Route's steps do
// return, and that they get events through.
import random

// Every reply moves the partner if it can.
const restless = Policy {
  strikes: 1,
  timely_run: 1,
  cooldown_ms: 1,
  max_cooldown_ms: 1,
  max_retry_ms: 200,
}

// Mostly one of the latest effects, and sometimes any.
fn Route.pick(self, edit rng: random.Rng) -> Size {
  reach = if rng.below(4) == 0 { @effects.size } else { 6 }
  rng.between(max(@effects.size - reach, 0), @effects.size)
}

fn Route.take_random_step(edit self, now: Time, edit rng: random.Rng) {
  which = @pick(edit rng)
  if rng.below(2) == 0 { @turn() }
  match rng.below(40) {
    0 => @crash_and_restart(now)
    1 => @crash_and_restart_outbox(now)
    2..=3 => if @published.size < 10 { @publish(@partner, "INV-{now}", now) }
    4..=6 => @offer(now)
    7..=11 => @deliver_to_outbox(which, now)
    12..=19 => @deliver(which, now)
    20..=22 => @run_timers(Postings.new(), now)
    23..=25 => @start_calls(now)
    26 => @change_worker(Worker.new(@near.id, restless), now, now)
    else => if @effects.get(which) is some(:call(call)) {
      @hear_reply(call, rng.below(2) == 0, now)
    }
  }
}

test "a route delivers every event, whatever the order of its steps" (seed: Int) {
  var route = Route.new(1, none, 2, restless), rng = random.new(seed)
  for now in 0..100_000 {
    route.take_random_step(10 * now, edit rng)
    if route.near.account(1)?.delivered == 10 { break }
  }

  expect route.near.account(1)?.delivered == 10 and route.far.account(1) is none
}
