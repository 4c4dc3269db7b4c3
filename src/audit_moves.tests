// The audit's rules for a partner's changes of worker, between the pools and within one.
import ./audit_model { Auditor, pool_of }
import ./protocol { Carried, Node, Transfer }
import ./report { Arrival, LaneChange }

pub fn follow_handover_sent(edit auditor: Auditor, id: Size, node: Node, carried: Carried) {
  follow_leaving(edit auditor, id, node, carried)
  edit partner = auditor.partners[id]
  partner.moves += 1
  partner.unreceipted[pool_of(node)] = partner.moves
  edit seat = partner.seats[pool_of(node)]
  seat.is_shelved = seat.worker != node
}

pub fn follow_handover_taken(edit auditor: Auditor, id: Size, node: Node, carried: Carried) {
  edit partner = auditor.partners[id]
  expect partner.left is none
  partner.unreceipted.swap_remove(pool_of(node))
  follow_taking(edit auditor, id, node, carried)
}

pub fn follow_shelving(edit auditor: Auditor, id: Size, node: Node, change: Transfer) {
  expect node == :worker(change.from)
  follow_letting_go(edit auditor, id, change)
  auditor.partners[id].seats[pool_of(node)].is_shelved = true
}

pub fn follow_adoption(edit auditor: Auditor, id: Size, node: Node, change: Transfer) {
  if auditor.partners[id].left is none { follow_letting_go(edit auditor, id, change) }
  expect node == :worker(change.to) and auditor.partners[id].left.take() == :worker(change.from)
  follow_taking(edit auditor, id, node, change.carried)

  reason = auditor.reason_to_go(id, node)
  expect change.is_home() == (reason == :went_home)
  edit partner = auditor.partners[id]
  partner.last_change().reason = reason
  if change.from == change.to { partner.report.lanes.pop() }
}

// Only the worker that's to serve a partner takes on its handover, and only before the receipt.
pub fn check_adopted_handover(auditor: Auditor, id: Size, node: Node) {
  partner = auditor.partners[id]
  expect partner.seats[pool_of(node)].worker == node and partner.unreceipted.has(pool_of(node))
}

// A change of worker waits for nothing but a call that's saved as open, and then an order.
pub fn check_none_held_up(auditor: Auditor) {
  for partner in auditor.partners {
    seat = partner.seats[partner.lane.pool]
    expect partner.left is none or seat.is_shelved
    node = partner.keeper else continue
    expect node == seat.worker or partner.call is not none or partner.cut_off_until is not none
  }
}

// However a partner leaves a worker, it has no call open and takes everything with it.
fn follow_leaving(edit auditor: Auditor, id: Size, node: Node, carried: Carried) {
  clock = auditor.clock(node)
  edit partner = auditor.partners[id]
  expect partner.keeper == node and partner.call is none and partner.cut_off_until is none
  expect carried.next_event == partner.delivered + 1 and carried.attempts == partner.attempts
  expect carried.used_share_ms == max(partner.tag - clock, 0)
  expect partner.delivered + carried.backlog == partner.stored_at.size
  partner.keeper = none
  partner.carried = carried
}

fn follow_taking(edit auditor: Auditor, id: Size, node: Node, carried: Carried) {
  clock = auditor.clock(node)
  edit partner = auditor.partners[id]
  expect partner.keeper is none and partner.carried == carried
  expect node == partner.seats[partner.lane.pool].worker and pool_of(node) == partner.lane.pool
  partner.keeper = node
  partner.last_change().arrival = Arrival { at_ms: auditor.now, worker: node, carried }
  partner.tag = clock + carried.used_share_ms
}

fn follow_letting_go(edit auditor: Auditor, id: Size, change: Transfer) {
  (from, to) = (Node.worker(change.from), Node.worker(change.to))
  follow_leaving(edit auditor, id, from, change.carried)
  reason = auditor.reason_to_go(id, to)
  edit partner = auditor.partners[id]
  expect to == partner.seats[partner.lane.pool].worker and to != from
  partner.left = from
  partner.report.lanes.push(LaneChange {
    at_ms: auditor.now,
    lane: partner.lane,
    worker: from,
    reason,
  })
}
