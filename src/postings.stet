// Which worker is to serve each partner in each pool.
import ./policy { Policy, Pool }
import ./protocol { PartnerId, WorkerId }

// A partner's place in one pool, which it has even while it's in the other.
pub data Seat { partner: PartnerId, pool: Pool }

// The outbox numbers each seat's orders from 1, so that a late one can't undo a newer one.
pub data Posting { worker_number: Int, order: Size }

// A seat that has had no order is at its home.
pub type Postings { pub readonly latest: Map<Seat, Posting> = Map() }

pub fn Postings.new() -> Postings { Postings {} }

pub fn Postings.worker(self, seat: Seat, policy: Policy) -> WorkerId {
  claim result.pool == seat.pool

  posting = @latest.get(seat) else return protocol.home(seat.partner, seat.pool, policy)
  WorkerId { pool: seat.pool, number: posting.worker_number }
}

pub fn Postings.order(self, seat: Seat) -> Size { @latest.get(seat)?.order else 0 }

pub fn Postings.post(edit self, seat: Seat, worker_number: Int, order: Size) {
  @latest[seat] = Posting { worker_number, order }
}
