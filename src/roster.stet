// The outbox's rules for silent workers: it listens for signs of life, and decides who stands in
// and when partners go home. Without `takeover_ms` it watches nobody, and so decides nothing.
//
// The host saves `postings`, each worker's presence and which orders are unanswered. It calls
// `check` at `check_at`, after all of that millisecond's messages.
import ./policy { Policy, Pool, Time }
import ./postings { Postings, Seat }
import ./protocol { Effect, Envelope, WorkerId }

pub type Presence =
  | present  // It has never gone silent, or its partners have been sent home since.
  | silent
  | unheard            // It was silent when the outbox crashed, and hasn't been heard since.
  | back(since: Time)  // Its silence is over, and its partners have yet to return.

pub data Watch { heard_at: Time = 0, presence: Presence = :present }

pub type Roster {
  pub readonly policy: Policy,
  pub readonly partners: Size,
  pub readonly watches: Map<WorkerId, Watch> = Map(),
  pub readonly postings: Postings = Postings.new(),
  pub readonly order_at: Map<Seat, Time> = Map(),  // When to send each order that's unanswered.
  pub readonly order_count: Size = 0,              // How many orders it has given in all.
  pub readonly check_at: Time? = none,

  // On a lossy network, checks and silences are frequent, and most move nobody. These two save
  // going through all the partners to find that out.
  emptied: Set<WorkerId> = Set(),   // Their partners were dealt out, and they've had none since.
  replaced: Set<WorkerId> = Set(),  // Their own partners were dealt out, and have yet to go home.
}
  // A partner is away from home only if that worker went silent, and hasn't had its partners back.
  claim every seat, posting in @postings.latest { @may_post(seat, posting.worker_number) }

  // Neither of those sets hides a partner that has to be moved.
  claim every seat, posting in @postings.latest {
    home = protocol.home(seat.partner, seat.pool, @policy)
    posting.worker_number == home.number or @replaced.has(home)
  }

  claim every seat: Seat {
    seat.partner >= @partners or not @emptied.has(@postings.worker(seat, @policy))
  }

  // Only a check finds a worker silent.
  claim every method except [check] {
    every id, watch in @watches {
      (old @watches).get(id) is some(was)
        and (if was.presence == :present { watch.presence == :present })
        and if watch.presence == :silent { was.presence == :silent }
    }
  }

spec fn Roster.may_post(self, seat: Seat, worker_number: Int) -> Bool {
  home = protocol.home(seat.partner, seat.pool, @policy)
  seat.partner < @partners
    and if worker_number != home.number {
      @watches.get(home) is some(watch) and watch.presence != :present
    }
}

pub fn Roster.new(partners: Size, policy: Policy) -> Roster {
  var watches = Map<WorkerId, Watch>()
  if policy.takeover_ms is not none {
    for pool in Pool.all {
      for number in 1..=policy.workers(pool) { watches[WorkerId { pool, number }] = Watch {} }
    }
  }

  Roster { policy, partners, watches, check_at: policy.takeover_ms }
}

// Any message from a worker ends its silence. The host may tell of one that's sure to come.
pub fn Roster.hear(edit self, id: WorkerId, now: Time) {
  edit watch = @watches.get(id) else return
  watch.heard_at = max(watch.heard_at, now)
  if watch.presence is :silent | :unheard {
    watch.presence = :back(now)
    @check_at = now  // Partners may be waiting for a worker that isn't silent.
  }
}

pub fn Roster.hear_sign_of_life(edit self, id: WorkerId, now: Time) {
  // The worker's own partners are sent home just when it has been back for `takeover_ms`.
  claim every seat: Seat {
    is_due = (old @watches).get(id)?.presence is some(:back(since))
      and @policy.takeover_ms is some(ms)
      and now >= since + ms
    is_own = protocol.home(seat.partner, seat.pool, @policy) == id
    @postings.worker(seat, @policy)
      == if is_due and is_own { id } else { (old @postings).worker(seat, @policy) }
  }

  takeover_ms = @policy.takeover_ms else panic("signs of life are sent only with takeover_ms")
  @hear(id, now)
  :back(since) = @watches[id].presence else return
  if now - since < takeover_ms { return }

  if @replaced.has(id) { @send_home(id, now) }
  @watches[id].presence = :present
}

fn Roster.send_home(edit self, id: WorkerId, now: Time) {
  claim identical(@watches, old @watches) and @policy == old @policy and @partners == old @partners
  claim every seat: Seat {
    is_own = protocol.home(seat.partner, seat.pool, @policy) == id
    @postings.worker(seat, @policy)
      == if is_own { id } else { (old @postings).worker(seat, @policy) }
  }

  for partner in 0..@partners {
    invariant every seat: Seat {
      is_done = seat.partner < partner and protocol.home(seat.partner, seat.pool, @policy) == id
      @postings.worker(seat, @policy)
        == if is_done { id } else { (old @postings).worker(seat, @policy) }
    }

    seat = Seat { partner, pool: id.pool }
    if protocol.home(partner, id.pool, @policy) != id { continue }
    if @postings.worker(seat, @policy) != id { @post(seat, id.number, now) }
  }

  @replaced.swap_remove(id)
}

// Finds the workers that have gone silent, and deals out the partners of all that are.
pub fn Roster.check(edit self, now: Time) {
  // A worker goes silent just when it hasn't been heard for `takeover_ms`.
  claim every id, was in old @watches {
    is_overdue = @policy.takeover_ms is some(ms) and now >= was.heard_at + ms
    @watches.get(id) is some(watch)
      and watch.presence == if is_overdue { :silent } else { was.presence }
  }

  // A partner is only taken from a worker that's silent, and given to one that isn't.
  claim @has_dealt(old @postings)

  // None is left with a silent worker while another of that pool isn't silent.
  claim if @policy.takeover_ms is not none { @is_dealt(:fast) and @is_dealt(:slow) }

  takeover_ms = @policy.takeover_ms else return
  @check_at = none
  for _, edit watch in @watches {
    if now - watch.heard_at >= takeover_ms {
      watch.presence = :silent
    } else {
      @check_at = protocol.earlier(@check_at, watch.heard_at + takeover_ms)
    }
  }

  @deal(:fast, now)
  @deal(:slow, now)
}

spec fn Roster.has_dealt(self, before: Postings) -> Bool {
  every seat: Seat {
    (from, to) = (before.worker(seat, @policy), @postings.worker(seat, @policy))
    from == to or (@is_silent(from) and not @is_silent(to) and to.pool == from.pool)
  }
}

// Whether no partner's worker is silent, or else all of the pool's are.
spec fn Roster.is_dealt(self, pool: Pool) -> Bool {
  (every number in 1..=@policy.workers(pool) { @is_silent(WorkerId { pool, number }) })
    or every partner in 0..@partners {
      not @is_silent(@postings.worker(Seat { partner, pool }, @policy))
    }
}

fn Roster.is_silent(self, id: WorkerId) -> Bool { @watches.get(id)?.presence == :silent }

fn Roster.deal(edit self, pool: Pool, now: Time) {
  claim @has_dealt(old @postings) and @is_dealt(pool)
  claim identical(@watches, old @watches) and @policy == old @policy and @partners == old @partners

  to_empty =
    @watches.keys().filter(id => id.pool == pool and @is_silent(id) and not @emptied.has(id))
  if to_empty.is_empty() { return }

  var stand_ins = List<Int>()
  for number in 1..=@policy.workers(pool) {
    if not @is_silent(WorkerId { pool, number }) { stand_ins.push(number) }
  }

  if stand_ins.is_empty() { return }

  var dealt = Map<WorkerId, Size>()  // How many of each silent worker's partners.
  for partner in 0..@partners {
    invariant every number in stand_ins { not @is_silent(WorkerId { pool, number }) }
    invariant @has_dealt(old @postings)
    invariant every done in 0..partner {
      not @is_silent(@postings.worker(Seat { partner: done, pool }, @policy))
    }

    seat = Seat { partner, pool }
    from = @postings.worker(seat, @policy)
    if not @is_silent(from) { continue }
    turn = dealt.get(from) else 0
    dealt[from] = turn + 1
    @post(seat, stand_ins[turn % stand_ins.size], now)
  }

  @emptied.extend(to_empty)
}

fn Roster.post(edit self, seat: Seat, worker_number: Int, now: Time) {
  proved require @may_post(seat, worker_number)
  claim identical(@watches, old @watches) and @policy == old @policy and @partners == old @partners
  claim every other: Seat {
    @postings.worker(other, @policy)
      == if other == seat {
        WorkerId { pool: seat.pool, number: worker_number }
      } else {
        (old @postings).worker(other, @policy)
      }
  }

  @postings.post(seat, worker_number, @postings.order(seat) + 1)
  @emptied.swap_remove(WorkerId { pool: seat.pool, number: worker_number })
  home = protocol.home(seat.partner, seat.pool, @policy)
  if worker_number != home.number { @replaced.add(home) }
  @order_at[seat] = now
  @order_count += 1
}

// Each order is repeated until it's answered, since its worker may have to wait for an open call.
pub fn Roster.send_orders(edit self, now: Time, edit effects: List<Effect>) {
  for seat, edit at in @order_at {
    if at > now { continue }
    at = now + @policy.resend_ms
    effects.push(:send(Envelope {
      from: :outbox,
      to: :worker(@postings.worker(seat, @policy)),
      partner: seat.partner,
      message: :order(@postings.order(seat)),
    }))
  }
}

pub fn Roster.take_answer(edit self, seat: Seat, order: Size) {
  if order == @postings.order(seat) { @order_at.swap_remove(seat) }
}

// Starts again after a crash of the outbox, which has heard nothing while it was down.
pub fn Roster.restart(edit self, now: Time) {
  for _, edit watch in @watches {
    watch.heard_at = now
    if watch.presence == :silent { watch.presence = :unheard }
  }

  for _, edit at in @order_at { at = now }
  @check_at = @policy.takeover_ms.map(ms => now + ms)
}
