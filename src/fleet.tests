import ./accounts { Event }
import ./protocol { Message }

fn fast(number: Int) -> WorkerId { WorkerId { pool: :fast, number } }

fn Fleet.tell(edit self, number: Int, message: Message, now: Time) -> List<Text> {
  var effects = List<Effect>()
  envelope = Envelope { from: :outbox, to: :worker(fast(number)), partner: 0, message }
  _ = @receive(fast(number), envelope, now, edit effects)
  described(effects)
}

fn described(effects: [Effect]) -> List<Text> {
  effects.map(effect => match effect {
    :send(Envelope { message: :order(order), to, .. }) => "order {order} to {to}"
    :send(Envelope { message: :obeyed(order), .. }) => "obeyed {order}"
    :note(_, :let_go(change)) => "let go for {change.to.number}"
    :note(_, :adopted(change)) => "from {change.from.number}, {change.carried.used_share_ms} used"
    else => "other"
  })
}

// The fast workers that have the partner.
fn Fleet.keepers(self) -> List<Int> {
  [1, 2, 3].filter(number => @workers[fast(number)].custodies.has(0))
}

const two_events: List<Event> = [Event { number: 1, invoice: "" }, Event { number: 2, invoice: "" }]

// fast-1 has one partner, with two events.
fn three_workers() -> Fleet {
  var fleet = Fleet.new([none], Policy { fast_workers: 3, takeover_ms: 1_000 })
  _ = fleet.tell(1, :events(Frozen.of(two_events)), 0)
  fleet
}

// The call's timeout is at 2,000.
fn Fleet.open_call(edit self) -> Call {
  var effects = List<Effect>()
  @act(fast(1), 0, edit effects)
  [:call(call)] = effects else panic("the partner is ready")
  call
}

test "an order takes the partner from its worker, which then ignores it" {
  var fleet = three_workers()
  expect fleet.tell(2, :order(1), 10) == ["from 1, 0 used", "obeyed 1"]
  expect fleet.keepers() == [2] and fleet.workers[fast(2)].account(0)?.stored() == 2
  expect fleet.tell(1, :events(Frozen.of(two_events)), 20).is_empty()
}

test "a repeated order is only answered, and a late one is ignored" {
  var fleet = three_workers()
  _ = fleet.tell(3, :order(2), 10)
  expect fleet.tell(3, :order(2), 20) == ["obeyed 2"]
  expect fleet.tell(2, :order(1), 30).is_empty() and fleet.keepers() == [3]
}

test "an order waits for an open call, and the partner is let go as that ends" {
  var fleet = three_workers(), effects = List<Effect>()
  call = fleet.open_call()
  expect fleet.tell(2, :order(1), 10).is_empty() and fleet.keepers() == [1]

  fleet.hear_reply(fast(1), call, true, 50, edit effects)
  fleet.act(fast(1), 50, edit effects)
  expect described(effects) == ["other", "let go for 2", "order 1 to fast-2"]
  expect fleet.keepers().is_empty()
  expect fleet.tell(2, :order(1), 60) == ["from 1, 50 used", "obeyed 1"]
}

test "a call that a crash cut off counts once, whether or not its worker is back first" {
  var fleet = three_workers(), effects = List<Effect>()
  _ = fleet.open_call()
  expect fleet.tell(2, :order(1), 2_000).is_empty()
  if each(true, false) { fleet.restart(fast(1), 2_001, edit effects) }
  expect fleet.tell(2, :order(1), 2_001) == ["from 1, 0 used", "obeyed 1"]

  fleet.restart(fast(1), 3_000, edit effects)
  account = fleet.workers[fast(2)].account(0) else panic("it was taken over")
  expect fleet.keepers() == [2] and (account.attempts, account.was_cut_off) == (1, true)
}

test "a newer order can leave a partner where it is" {
  var fleet = three_workers(), effects = List<Effect>()
  call = fleet.open_call()
  _ = fleet.tell(2, :order(1), 10)
  expect fleet.tell(1, :order(2), 20) == ["obeyed 2"]
  fleet.hear_reply(fast(1), call, true, 50, edit effects)
  expect fleet.keepers() == [1]
}
