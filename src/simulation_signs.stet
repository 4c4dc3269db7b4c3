// Sends the workers' signs of life, and has the outbox check for silence. None of this is logged or
// counts as work, and it stops for good once the work is done.
part of simulation

fn World.start_signs(edit self, id: WorkerId) {
  if @are_signs_on { @schedule_sign(id, @now) }
}

fn World.schedule_sign(edit self, id: WorkerId, time: Time) {
  @sign_at[id] = time
  @schedule(time, :send_sign(id))
}

fn World.send_sign(edit self, id: WorkerId) {
  if not @are_signs_on or @sign_at.get(id) != @now { return }
  for time in @network.sign_arrivals(id, @now) { @schedule(time, :hear_sign(id)) }
  @schedule_sign(id, @now + @scenario.policy.resend_ms)
}

fn World.hear_sign(edit self, id: WorkerId) {
  if not @are_signs_on or @is_down(:outbox) or @network.parts(:worker(id), :outbox, @now) { return }
  @outbox.hear_sign_of_life(id, @now)
  @follow_roster()
}

fn World.check_for_silence(edit self) {
  if not @are_signs_on or @check_at != @now { return }
  @check_at = none
  @outbox.check_for_silence(@now)
  @follow_roster()
}

// Schedules the outbox's next check. It's woken only for a new order, so that signs of life don't
// change the order in which the nodes act.
fn World.follow_roster(edit self) {
  if @outbox.roster.check_at is some(time) and @check_at != time {
    @check_at = time
    @schedule(time, :check_for_silence)
  }

  if @outbox.roster.order_count > @order_count {
    @order_count = @outbox.roster.order_count
    @wake(:outbox, @now)
  }
}
