// The nodes, and what they say to each other and to partners.
import ./accounts { Event }
import ./custody { Handover }
import ./lanes { Lane, Outcome }
import ./policy { Count, Millis, Policy, Pool, Time }

// A partner's position in the scenario.
pub type PartnerId = Size

// Each pool's workers are numbered from 1.
pub data WorkerId { pool: Pool, number: Int }

pub type Node = outbox | worker(WorkerId)

pub Node is Shown, FromText {
  misfit = "must be outbox, or a worker such as fast-1 or slow-2"

  fn text(self) -> Text {
    if self is :worker(id) { "{id.pool.name}-{id.number}" } else { "outbox" }
  }

  fn read(text: Str) -> Node? {
    if text == "outbox" { return :outbox }
    (pool, digits) = text.cut('-')
    number = try Count.of(try (try digits).parse_digits(10))
    :worker(WorkerId { pool: try Pool.from_name(pool), number })
  }
}

// The worker that a partner is first dealt to in this pool, and returns to after a takeover. It may
// be with a stand-in, so ask `Postings.worker` who serves it.
pub fn home(partner: PartnerId, pool: Pool, policy: Policy) -> WorkerId {
  claim result.pool == pool
  claim result.number - 1
    == partner % if pool == :fast { policy.fast_workers } else { policy.slow_workers }

  WorkerId { pool, number: partner % policy.workers(pool) + 1 }
}

// One attempt to notify a partner of an event.
pub data Call {
  partner: PartnerId,
  event: Event,
  attempt: Size,
  lane: Lane,
  started: Time,
  timeout_ms: Millis,
}

pub fn Call.deadline(self) -> Time { @started + @timeout_ms }

pub type Message =
  | events(Frozen<List<Event>>)  // From the outbox to a worker.
  | stored(Int)                  // Its answer: the events up to this number are on disk.
  | handover(Handover)           // From one of a partner's workers to the other.
  | receipt(Size)                // Its answer: this move is on disk.
  | order(Size)                  // To a worker, which is to serve the partner in its pool.
  | obeyed(Size)                 // Its answer to the outbox: it has carried out this order.

// An order and its answer are both of the kind `takeover`, even if they're for a return.
pub type MessageKind = events | stored | handover | receipt | takeover

pub table kind_of(message: Message) -> MessageKind {
  :events(_)              => :events
  :stored(_)              => :stored
  :handover(_)            => :handover
  :receipt(_)             => :receipt
  :order(_) or :obeyed(_) => :takeover
}

// Every message is about one partner.
pub data Envelope { from: Node, to: Node, partner: PartnerId, message: Message }

// The state of an account as it leaves a worker or reaches one.
pub data Carried { next_event: Int, backlog: Size, attempts: Size, used_share_ms: Int }

// A partner's change of worker within a pool. A worker may take back one that it let go itself.
pub data Transfer { from: WorkerId, to: WorkerId, home: WorkerId, carried: Carried }

pub fn Transfer.is_home(self) -> Bool { @to == @home }

// What a worker tells its log about a partner.
pub type Note =
  | ended(Call, Outcome)
  | entered(Lane)
  | gave_up(Carried)
  | took_handover(Carried)
  | let_go(Transfer)  // Only if the new worker had to wait for a call.
  | adopted(Transfer)
  | adopted_handover(from: WorkerId)

// What a node asks its host to do.
pub type Effect = send(Envelope) | call(Call) | note(PartnerId, Note)

pub fn WorkerId.send(self, to: Node, partner: PartnerId, take message: Message) -> Effect {
  :send(Envelope { from: :worker(self), to, partner, message })
}

pub fn earlier(time: Time?, other: Time) -> Time { min(time else other, other) }

test "a node's name reads back" {
  name = each("outbox", "fast-1", "slow-12")
  expect Node.read(name)?.text() == name
  expect Node.read(each("", "fast", "fast-0", "fast--1", "trial-1")) is none
}
