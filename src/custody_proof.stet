// A proof that a partner has exactly one keeper, under any loss, delay or repeat of messages.
//
// A Pair is one partner's two workers, running the real Custody code, with every message that was
// ever sent to each. Its methods are all that can happen to them. A message stays for good, so it
// may arrive at any later time, many times or never. A crash changes nothing, since a Custody is on
// disk. The program doesn't run this module.
import ./accounts { Account }
import ./custody { Custody, Handover }

type Side { custody: Custody, handovers: List<Handover> = [], receipts: List<Size> = [] }

// Each step happens at `near`, and `turn` swaps the two.
pub type Pair { near: Side, far: Side }
  // The partner is never served by both workers.
  claim not (holds(@near) and holds(@far))

  // It's never dropped: one of them serves it, or is repeating a handover that the other will take.
  claim holds(@near) or holds(@far) or is_passing(@near, @far) or is_passing(@far, @near)
  claim agrees(@near, @far) and agrees(@far, @near)

spec fn holds(side: Side) -> Bool { side.custody.place is :held(_) }

spec fn is_passing(giver: Side, taker: Side) -> Bool {
  giver.custody.place is :leaving(_) and giver.custody.last_move == taker.custody.last_move + 1
}

// Of all the handovers that were ever sent to `side`, it would take only the current one.
spec fn agrees(side: Side, other: Side) -> Bool {
  (if holds(side) { side.custody.last_move == other.custody.last_move })
    and (every move in side.receipts { move <= other.custody.last_move })
    and every handover in side.handovers {
      handover.move <= other.custody.last_move
        and if handover.move > side.custody.last_move {
          other.custody.place is :leaving(current) and identical(current, handover)
        }
    }
}

pub fn Pair.new() -> Pair {
  Pair {
    near: Side { custody: Custody.holding(Account.new()) },
    far: Side { custody: Custody.empty() },
  }
}

pub fn Pair.turn(edit self) { swap(edit @near, edit @far) }

// Stands for any work on the account.
pub fn Pair.serve(edit self, take changed: Account) {
  if edit @near.custody.account() is some(account) { account = changed }
}

pub fn Pair.give_up(edit self) {
  if @near.custody.place is :held(_) { @near.custody.give_up() }
}

pub fn Pair.send_handover(edit self) {
  if @near.custody.place is :leaving(handover) { @far.handovers.push(handover) }
}

pub fn Pair.deliver_handover(edit self, which: Size) {
  // An account that's taken over is the very one that the other worker gave up last.
  claim if not holds(old @near) and @near.custody.place is :held(account) {
    @far.custody.place is :leaving(current) and identical(account, current.account.value)
  }

  // A worker that's serving the partner never has its work replaced.
  claim if holds(old @near) { identical(@near, old @near) }

  handover = @near.handovers.get(which) else return
  _ = @near.custody.take_over(handover)
  @far.receipts.push(handover.move)
}

pub fn Pair.deliver_receipt(edit self, which: Size) {
  @near.custody.take_receipt(@near.receipts.get(which) else return)
}
