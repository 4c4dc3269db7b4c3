// How a partner's account passes between its fast worker and its slow one.
//
// The worker that gives it up stops serving it, and repeats a numbered handover until it gets a
// receipt. The other takes each number at most once. src/delivery_proof.stet shows that this is
// safe whatever the network does.
import ./accounts { Account }

// The account is frozen so that a repeat doesn't copy the backlog.
pub data Handover { move: Size, account: Frozen<Account> }

pub type Place = held(Account) | leaving(Handover) | elsewhere

// What one worker has on disk for one partner.
pub type Custody {
  pub readonly place: Place,
  pub readonly last_move: Size = 0,  // The latest move that this worker made or took.
}
  claim if @place is :leaving(handover) { handover.move == @last_move }

pub fn Custody.holding(take account: Account) -> Custody { Custody { place: :held(account) } }

pub fn Custody.empty() -> Custody { Custody { place: :elsewhere } }

// Returns none unless this worker may serve the partner.
pub fn Custody.account(self) -> edit Account? {
  if edit @place is :held(account) { account } else { none }
}

// The account that's on disk here, whether it's held or in a handover.
pub spec fn Custody.saved(self) -> Account? {
  match @place {
    :held(account) => account
    :leaving(handover) => handover.account.value
    :elsewhere => none
  }
}

pub fn Custody.give_up(edit self) {
  require @place is :held(_)

  // The handover carries the account exactly as it was.
  claim @place is :leaving(handover)
    and old @place is :held(account)
    and identical(handover.account.value, account)
  claim @last_move == old @last_move + 1

  :held(account) = replace(edit @place, :elsewhere) else panic("the account is held")
  @last_move += 1
  @place = :leaving(Handover { move: @last_move, account: Frozen.of(account) })
}

// Returns false for a repeat or a stale handover. A new one also stands for the receipt of this
// worker's own last handover, since the account couldn't come back without having arrived.
pub fn Custody.take_handover(edit self, handover: Handover) -> Bool {
  claim result == (handover.move > old @last_move)
  claim if result {
    @place is :held(account)
      and identical(account, handover.account.value)
      and @last_move == handover.move
  } else {
    identical(self, old self)
  }

  if handover.move <= @last_move { return false }
  @place = :held(handover.account.value)
  @last_move = handover.move
  true
}

pub fn Custody.take_receipt(edit self, move: Size) {
  if @place is :leaving(_) and move == @last_move { @place = :elsewhere }
}
