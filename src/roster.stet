// The outbox's rules for silent workers: it listens for signs of life, and decides who stands in
// and when partners go home. Without `takeover_ms` it watches nobody, and so decides nothing.
//
// The host saves `postings`, each worker's presence and which orders are unanswered. It calls
// `check` at `check_at`, after all of that millisecond's messages.
import ./policy { Policy, Pool, Time }
import ./postings { Postings, Seat }
import ./protocol { Effect, Envelope, WorkerId }

pub type Presence =
  | present  // It has never gone silent, or its partners have been sent home since.
  | silent
  | unheard            // It was silent when the outbox crashed, and hasn't been heard since.
  | back(since: Time)  // Its silence is over, and its partners have yet to return.

pub data Watch { heard_at: Time = 0, presence: Presence = :present }

pub type Roster {
  pub readonly policy: Policy,
  pub readonly partners: Size,
  pub readonly watches: Map<WorkerId, Watch> = Map(),
  pub readonly postings: Postings = Postings.new(),
  pub readonly order_at: Map<Seat, Time> = Map(),  // When to send each order that's unanswered.
  pub readonly order_count: Size = 0,              // How many orders it has given in all.
  pub readonly check_at: Time? = none,
}

pub fn Roster.new(partners: Size, policy: Policy) -> Roster {
  var watches = Map<WorkerId, Watch>()
  if policy.takeover_ms is not none {
    for pool in Pool.all {
      for number in 1..=policy.workers(pool) { watches[WorkerId { pool, number }] = Watch {} }
    }
  }

  Roster { policy, partners, watches, check_at: policy.takeover_ms }
}

// Any message from a worker ends its silence. The host may tell of one that's sure to come.
pub fn Roster.hear(edit self, id: WorkerId, now: Time) {
  edit watch = @watches.get(id) else return
  watch.heard_at = max(watch.heard_at, now)
  if watch.presence is :silent | :unheard {
    watch.presence = :back(now)
    @check_at = now  // Partners may be waiting for a worker that isn't silent.
  }
}

pub fn Roster.hear_sign_of_life(edit self, id: WorkerId, now: Time) {
  takeover_ms = @policy.takeover_ms else panic("signs of life are sent only with takeover_ms")
  @hear(id, now)
  :back(since) = @watches[id].presence else return
  if now - since < takeover_ms { return }

  for partner in id.number - 1..@partners by @policy.workers(id.pool) {
    seat = Seat { partner, pool: id.pool }
    if @postings.worker(seat, @policy) != id { @post(seat, id.number, now) }
  }

  @watches[id].presence = :present
}

// Finds the workers that have gone silent, and deals out the partners of all that are.
pub fn Roster.check(edit self, now: Time) {
  takeover_ms = @policy.takeover_ms else return
  @check_at = none
  for _, edit watch in @watches {
    if now - watch.heard_at >= takeover_ms {
      watch.presence = :silent
    } else {
      @check_at = protocol.earlier(@check_at, watch.heard_at + takeover_ms)
    }
  }

  for pool in Pool.all { @deal(pool, now) }
}

fn Roster.is_silent(self, id: WorkerId) -> Bool { @watches.get(id)?.presence == :silent }

fn Roster.deal(edit self, pool: Pool, now: Time) {
  var stand_ins = List<Int>()
  for number in 1..=@policy.workers(pool) {
    if not @is_silent(WorkerId { pool, number }) { stand_ins.push(number) }
  }

  if stand_ins.is_empty() or stand_ins.size == @policy.workers(pool) { return }

  var dealt = Map<WorkerId, Size>()  // How many of each silent worker's partners.
  for partner in 0..@partners {
    seat = Seat { partner, pool }
    from = @postings.worker(seat, @policy)
    if not @is_silent(from) { continue }
    turn = dealt.get(from) else 0
    dealt[from] = turn + 1
    @post(seat, stand_ins[turn % stand_ins.size], now)
  }
}

fn Roster.post(edit self, seat: Seat, worker_number: Int, now: Time) {
  @postings.post(seat, worker_number, @postings.order(seat) + 1)
  @order_at[seat] = now
  @order_count += 1
}

// Each order is repeated until it's answered, since its worker may have to wait for an open call.
pub fn Roster.send_orders(edit self, now: Time, edit effects: List<Effect>) {
  for seat, edit at in @order_at {
    if at > now { continue }
    at = now + @policy.resend_ms
    effects.push(:send(Envelope {
      from: :outbox,
      to: :worker(@postings.worker(seat, @policy)),
      partner: seat.partner,
      message: :order(@postings.order(seat)),
    }))
  }
}

pub fn Roster.take_answer(edit self, seat: Seat, order: Size) {
  if order == @postings.order(seat) { @order_at.swap_remove(seat) }
}

// Starts again after a crash of the outbox, which has heard nothing while it was down.
pub fn Roster.restart(edit self, now: Time) {
  for _, edit watch in @watches {
    watch.heard_at = now
    if watch.presence == :silent { watch.presence = :unheard }
  }

  for _, edit at in @order_at { at = now }
  @check_at = @policy.takeover_ms.map(ms => now + ms)
}
