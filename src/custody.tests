import ./accounts { Event }
import ./policy { Policy }

fn holding_one_event() -> Custody {
  var account = Account.new(none)
  account.store(Event { number: 1, invoice: "INV-1" }, 0)
  Custody.holding(account)
}

fn Custody.depart(edit self) -> Handover {
  @give_up()
  :leaving(handover) = @place else panic("it was just given up")
  handover
}

test "a handover is kept until its own receipt comes" {
  var fast = holding_one_event()
  handover = fast.depart()
  expect fast.account() is none
  fast.take_receipt(handover.move - 1)
  expect fast.place is :leaving(_)
  fast.take_receipt(handover.move)
  expect fast.place is :elsewhere
}

test "a repeated handover doesn't undo the work done since" {
  var fast = holding_one_event(), slow = Custody.empty()
  handover = fast.depart()
  expect slow.take_handover(handover)
  if edit slow.account() is some(account) { _ = account.begin_call(Policy {}) }
  expect not slow.take_handover(handover)
  expect slow.account()?.attempts == 1
}

test "a partner can return though its receipt was lost, and the old messages do no harm" {
  var fast = holding_one_event(), slow = Custody.empty()
  out = fast.depart()
  expect slow.take_handover(out)
  expect fast.take_handover(slow.depart())

  expect not slow.take_handover(out)
  fast.take_receipt(out.move)
  expect fast.account()?.stored() == 1 and slow.account() is none
}
