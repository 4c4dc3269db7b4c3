// Sends the workers' signs of life, and has the outbox check for silence. None of this is logged or
// counts as work, and it stops for good once the work is done.
part of simulation

type Signs {
  are_on: Bool,
  turning_points: List<Time>,  // In order: when each fault starts and ends, and the deadline.

  // Each worker's next sign, and the outbox's next check. Any other on the agenda is out of date.
  send_at: Map<WorkerId, Time> = Map(),
  check_at: Time? = none,

  order_count: Size = 0,  // How many orders the outbox has been woken for.
}

fn Signs.new(scenario: Scenario) -> Signs {
  faults = scenario.crashes + scenario.network.partitions
  times = faults.flat_map(fault => [Int(fault.at_ms), fault.end()]) + [scenario.deadline()]
  Signs { are_on: scenario.policy.takeover_ms is not none, turning_points: times.sorted() }
}

fn World.start_all_signs(edit self) {
  claim @adds_no_events(old self)

  for id in @fleet.workers.keys() { @start_signs(id) }

  @follow_roster()
}

fn World.start_signs(edit self, id: WorkerId) {
  if @signs.are_on { @schedule_sign(id, @now) }
}

fn World.schedule_sign(edit self, id: WorkerId, time: Time) {
  claim @adds_no_events(old self)

  @signs.send_at[id] = time
  @schedule(time, :send_sign(id))
}

fn World.send_sign(edit self, id: WorkerId) {
  if not @signs.are_on or @signs.send_at.get(id) != @now { return }
  for time in @network.sign_arrivals(id, @now) { @schedule(time, :hear_sign(id)) }
  @schedule_sign(id, @skip_signs(id) else (@now + @scenario.policy.resend_ms))
}

// A quiet run would spend all its time on signs of life. So if they're sure to be all lost or all
// heard for a while, to no effect, this returns the time of one near the end of that.
fn World.skip_signs(edit self, id: WorkerId) -> Time? {
  conditions = @scenario.network
  resend_ms = @scenario.policy.resend_ms
  takeover_ms = @scenario.policy.takeover_ms else panic("signs are sent only with takeover_ms")
  points = @signs.turning_points
  var until = try points.get(points.partition_point(at => at <= @now))
  are_heard = conditions.loss_percent < 100 and @is_in_touch(id)
  if are_heard {
    watch = @outbox.roster.watches[id]
    may_go_silent = watch.heard_at + takeover_ms < @now + conditions.max_delay_ms
    if conditions.loss_percent > 0 or may_go_silent { return none }
    match watch.presence {
      :present => {}
      :back(since) => until = min(until, since + takeover_ms)
      :silent | :unheard => return none
    }
  }

  // Signs overtake each other, so this leaves time for one to be heard after all that are skipped.
  count = (until - 1 - 2 * conditions.max_delay_ms - @now) / resend_ms
  if count < 2 { return none }
  next = @now + count * resend_ms
  if are_heard { @outbox.hear_sign_of_life(id, next) }  // Ahead of time, for all those before it.
  next
}

fn World.is_in_touch(self, id: WorkerId) -> Bool {
  not @is_down(:outbox) and not @network.parts(:worker(id), :outbox, @now)
}

fn World.hear_sign(edit self, id: WorkerId) {
  if not @signs.are_on or not @is_in_touch(id) { return }
  @outbox.hear_sign_of_life(id, @now)
  @follow_roster()
}

fn World.check_for_silence(edit self) {
  if not @signs.are_on or @signs.check_at != @now { return }
  @signs.check_at = none
  @outbox.check_for_silence(@now)
  @follow_roster()
}

// Schedules the outbox's next check. It's woken only for a new order, so that signs of life don't
// change the order in which the nodes act.
fn World.follow_roster(edit self) {
  claim @adds_no_events(old self)

  if @outbox.roster.check_at is some(time) and @signs.check_at != time {
    @signs.check_at = time
    @schedule(time, :check_for_silence)
  }

  if @outbox.roster.order_count > @signs.order_count {
    @signs.order_count = @outbox.roster.order_count
    @wake(:outbox, @now)
  }
}
