// All the workers, and the storage that they share, by which a partner changes worker in a pool.
//
// A worker that gets an order records it there, and takes the partner's whole custody from the
// worker that has it. Nothing is left behind, so that one can't serve from an old copy. If a call
// is open, the order waits. The step that closes the call then puts the custody on a shelf, before
// another call can start.
//
// No rule here asks whether another worker is up. Each method is one step of one worker.
import ./custody { Custody }
import ./policy { Period, Policy, Pool, Time }
import ./postings { Postings, Seat }
import ./protocol { Call, Effect, Envelope, PartnerId, Transfer, WorkerId }
import ./worker { Worker }

// A custody that has yet to reach its posted worker. It's with `from` until it's shelved.
pub data Pending { from: WorkerId, shelved: Custody? = none }

pub type Fleet {
  pub readonly policy: Policy,
  pub readonly workers: Map<WorkerId, Worker> = Map(),  // Leaves out any that can't get a partner.
  pub readonly postings: Postings = Postings.new(),     // The latest orders that have arrived.
  pub readonly pending: Map<Seat, Pending> = Map(),
}
  claim every id, member in @workers { member.id == id and member.policy == @policy }
  claim every seat, waiting in @pending { waiting.from.pool == seat.pool }

  // In each pool, at most one worker has a partner's custody, and none has while it's on the shelf.
  claim every id, member in @workers {
    every partner: PartnerId {
      if member.custodies.has(partner) { @keeper(Seat { partner, pool: id.pool }) == id }
    }
  }

  // No custody is ever dropped.
  claim every method {
    every seat: Seat {
      if (old self).custody(seat) is not none { @custody(seat) is not none }
    }
  }

spec fn Fleet.keeper(self, seat: Seat) -> WorkerId? {
  waiting = @pending.get(seat) else return @postings.worker(seat, @policy)
  if waiting.shelved is none { waiting.from } else { none }
}

spec fn Fleet.custody(self, seat: Seat) -> Custody? {
  id = @keeper(seat) else return @pending.get(seat)?.shelved
  (try @workers.get(id)).custodies.get(seat.partner)
}

spec fn Fleet.may_be_in_call(self, seat: Seat, now: Time) -> Bool {
  @keeper(seat) is some(id) and @workers.get(id) is some(member) and any call: Call {
    call.partner == seat.partner and member.is_awaiting(call, now)
  }
}

// Whether each custody is as it was, wherever it now is, but for a call that a crash cut off.
spec fn Fleet.has_passed_on(self, before: Fleet) -> Bool {
  every seat: Seat {
    if before.custody(seat) is some(was) {
      @custody(seat) is some(kept)
        and (identical(kept, was) or worker.is_passed_on(was, kept, @policy))
    }
  }
}

// Whether a partner that's due to leave this worker has a call there whose timeout is just now.
spec fn Fleet.is_at_last_moment(self, id: WorkerId, call: Call, now: Time) -> Bool {
  @pending.has(Seat { partner: call.partner, pool: id.pool })
    and @keeper(Seat { partner: call.partner, pool: id.pool }) == id
    and @workers.get(id) is some(member)
    and member.is_awaiting(call, now)
    and now == call.started + call.timeout_ms
}

spec fn Fleet.is_free_to_leave(self, id: WorkerId, seat: Seat) -> Bool {
  @pending.has(seat)
    and @keeper(seat) == id
    and @workers.get(id) is some(member)
    and not member.is_in_call(seat.partner)
}

spec fn Fleet.has_shelved(self, before: Fleet, seat: Seat) -> Bool {
  @pending.get(seat)?.shelved is some(custody)
    and before.custody(seat) is some(was)
    and identical(custody, was)
}

spec fn Fleet.has_no_overdue_call(self, id: WorkerId, now: Time) -> Bool {
  @workers.get(id) is some(member) and member.has_no_overdue_call(now)
}

// Whether the partner is on the shelf with the used share that it had, which counts all of the
// timeout of a call that was open.
spec fn Fleet.has_shelved_share(self, before: Fleet, seat: Seat) -> Bool {
  @pending.get(seat)?.shelved is some(custody)
    and custody.saved() is some(account)
    and before.custody(seat) is some(held)
    and held.saved() is some(was)
    and account.used_share == was.used_share
}

// `own_timeouts` has an entry for each partner.
pub fn Fleet.new(own_timeouts: [Period?], policy: Policy) -> Fleet {
  partners = own_timeouts.size
  var workers = Map<WorkerId, Worker>()
  for pool in Pool.all {
    invariant are_at_home(workers, policy)

    count = policy.workers(pool)
    for number in 1..=if policy.takeover_ms is none { min(count, partners) } else { count } {
      id = WorkerId { pool, number }
      workers[id] = Worker.new(id, policy)
    }

    for partner, own_timeout_ms in own_timeouts {
      workers[protocol.home(partner, pool, policy)].enroll(partner, own_timeout_ms)
    }
  }

  Fleet { policy, workers }
}

spec fn are_at_home(workers: Map<WorkerId, Worker>, policy: Policy) -> Bool {
  every id, member in workers {
    member.id == id and member.policy == policy and every partner: PartnerId {
      if member.custodies.has(partner) { protocol.home(partner, id.pool, policy) == id }
    }
  }
}

// Returns any other worker that has lost a partner by this, and so has fewer timers.
pub fn Fleet.receive(
  edit self,
  id: WorkerId,
  envelope: Envelope,
  now: Time,
  edit effects: List<Effect>,
) -> WorkerId? {
  if envelope.message is :order(order) {
    return @obey(id, envelope.partner, order, now, edit effects)
  }

  @workers[id].receive(envelope, now, edit effects)
  none
}

pub fn Fleet.hear_reply(
  edit self,
  id: WorkerId,
  call: Call,
  is_accepted: Bool,
  now: Time,
  edit effects: List<Effect>,
) {
  // A partner whose last reply comes at the very limit takes that call's whole share with it.
  claim if (old self).is_at_last_moment(id, call, now) {
    @has_shelved_share(old self, Seat { partner: call.partner, pool: id.pool })
  }

  @workers[id].hear_reply(call, is_accepted, now, edit effects)
  @shelve(id, now, edit effects)
}

// Does everything that's due at a worker.
pub fn Fleet.act(edit self, id: WorkerId, now: Time, edit effects: List<Effect>) {
  // A partner whose last call times out takes the same share as if it had been refused just then.
  claim every call: Call {
    if (old self).is_at_last_moment(id, call, now) {
      @has_shelved_share(old self, Seat { partner: call.partner, pool: id.pool })
    }
  }

  // It leaves no call open whose time is up, and no sender idle that a partner could use.
  claim @has_no_overdue_call(id, now)
  claim every partner: PartnerId { not @workers[id].could_call(partner, now) }

  @workers[id].run_timers(@postings, now, edit effects)
  @shelve(id, now, edit effects)
  @workers[id].start_calls(now, edit effects)
}

pub fn Fleet.restart(edit self, id: WorkerId, now: Time, edit effects: List<Effect>) {
  @workers[id].restart(now)
  @shelve(id, now, edit effects)
}

// An order is answered only once the custody is here, so the outbox's repeats are the retries.
fn Fleet.obey(
  edit self,
  id: WorkerId,
  partner: PartnerId,
  order: Size,
  now: Time,
  edit effects: List<Effect>,
) -> WorkerId? {
  claim @has_passed_on(old self)

  // Only a newer order or a call that may be open stops the worker from getting the custody.
  claim (old self).may_be_in_call(Seat { partner, pool: id.pool }, now)
    or order < (old @postings).order(Seat { partner, pool: id.pool })
    or @keeper(Seat { partner, pool: id.pool }) == id

  seat = Seat { partner, pool: id.pool }
  if order < @postings.order(seat) { return none }

  @record_order(seat, id.number, order)

  // The custody is on the shelf, with another worker, or here already.
  var loser: WorkerId? = none
  from = @pending[seat].from
  if @pending[seat].shelved.take() is some(custody) {
    adopt_and_log(edit @workers[id], seat, custody, from, now, edit effects)
  } else if from != id {
    custody = try @workers[from].release(partner, now)
    adopt_and_log(edit @workers[id], seat, custody, from, now, edit effects)
    loser = from
  }

  @pending.swap_remove(seat)
  effects.push(id.send(:outbox, partner, :obeyed(order)))
  loser
}

// Posts a worker to the seat. The custody stays where it is, and is pending until that one has it.
fn Fleet.record_order(edit self, seat: Seat, worker_number: Int, order: Size) {
  if not @pending.has(seat) {
    @pending[seat] = Pending { from: @postings.worker(seat, @policy) }
  }

  @postings.post(seat, worker_number, order)
}

fn adopt_and_log(
  edit member: Worker,
  seat: Seat,
  take custody: Custody,
  from: WorkerId,
  now: Time,
  edit effects: List<Effect>,
) {
  if transfer(seat, custody, from, member.id, member.policy) is some(change) {
    effects.push(:note(seat.partner, :adopted(change)))
  } else if custody.place is :leaving(_) and from != member.id {
    effects.push(:note(seat.partner, :adopted_handover(from)))
  }

  member.adopt(seat.partner, custody, now)
}

// Lets go of each partner that another worker is waiting for, unless its call is still open. That
// worker is reminded of its order, so that it needn't wait for the outbox's next repeat.
fn Fleet.shelve(edit self, id: WorkerId, now: Time, edit effects: List<Effect>) {
  claim @has_passed_on(old self)

  // Each partner that's due to leave and has no open call is let go as it is.
  claim every seat: Seat {
    if (old self).is_free_to_leave(id, seat) { @has_shelved(old self, seat) }
  }

  claim if (old self).has_no_overdue_call(id, now) { @has_no_overdue_call(id, now) }

  seats = @pending.keys()
  for done, seat in seats {
    invariant @has_passed_on(old self)
    invariant if (old self).has_no_overdue_call(id, now) { @has_no_overdue_call(id, now) }
    invariant every other: Seat {
      if (old self).is_free_to_leave(id, other) {
        if seats[..done].has(other) {
          @has_shelved(old self, other)
        } else {
          @is_free_to_leave(id, other) and identical(@custody(other), (old self).custody(other))
        }
      }
    }

    if @pending[seat].from != id or @pending[seat].shelved is not none { continue }
    custody = @workers[id].release(seat.partner, now) else continue
    to = @postings.worker(seat, @policy)
    if transfer(seat, custody, id, to, @policy) is some(change) {
      effects.push(:note(seat.partner, :let_go(change)))
    }

    @pending[seat].shelved = custody
    effects.push(id.send(:worker(to), seat.partner, :order(@postings.order(seat))))
  }
}

// Returns none if the partner is in the other pool or on its way there.
fn transfer(
  seat: Seat,
  custody: Custody,
  from: WorkerId,
  to: WorkerId,
  policy: Policy,
) -> Transfer? {
  home = protocol.home(seat.partner, seat.pool, policy)
  Transfer { from, to, home, carried: worker.carried(try custody.account()) }
}
