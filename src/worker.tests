import ./lanes { Lane }
import ./protocol { Note }

const rules = Policy { fast_workers: 1, fast_senders: 1, strikes: 2, retry_ms: 100 }

fn events(from: Size, to: Size) -> List<Event> {
  var list = List<Event>()
  for number in from..=to { list.push(Event { number, invoice: "INV-{number}" }) }
  list
}

// A fast worker with a partner for each of these backlog sizes.
fn fast_worker(backlogs: [Size], policy: Policy = rules) -> Worker {
  var worker = Worker.new(WorkerId { pool: :fast, number: 1 }, policy)
  for partner, size in backlogs {
    worker.enroll(partner, none)
    _ = worker.store(partner, events(1, size), 0)
  }

  worker
}

fn Worker.start(edit self, now: Time) -> Call? {
  var effects = List<Effect>()
  @start_call(now, edit effects)
}

// Returns the lane that the partner is then in, whether it's held or being handed over.
fn Worker.end(edit self, partner: PartnerId, outcome: Outcome, now: Time) -> Lane? {
  var effects = List<Effect>()
  @end_call(partner, outcome, now, edit effects)
  if @custodies[partner].place is :leaving(handover) { return handover.account.standing.lane }
  @account(partner)?.standing.lane
}

// Makes calls one after another, and returns whom each went to. Every one is accepted.
fn Worker.serve(edit self, reply_ms: [Int], calls: Int, edit now: Time) -> List<PartnerId> {
  var order = List<PartnerId>()
  for _ in 0..calls {
    call = @start(now) else panic("a partner is ready")
    now += reply_ms[call.partner]
    _ = @end(call.partner, :accepted, now)
    order.push(call.partner)
  }

  order
}

test "partners share time, and not calls" {
  var worker = fast_worker([20, 20]), now = 0
  expect worker.serve([300, 100], 8, edit now) == [0, 1, 1, 1, 0, 1, 1, 1]
}

test "partners that take no time take turns" {
  var worker = fast_worker([9, 9, 9]), now = 1
  expect worker.serve([0, 0, 0], 3, edit now) == [0, 1, 2]
}

test "a partner that was idle hasn't saved up a burst" {
  var worker = fast_worker([50, 0]), now = 0
  _ = worker.serve([100, 100], 20, edit now)
  _ = worker.store(1, events(1, 20), now)
  expect worker.serve([100, 100], 6, edit now) == [1, 0, 1, 0, 1, 0]
}

test "a partner has one call at a time, and a worker no more than its senders" {
  var worker = fast_worker([5, 5, 5], Policy { fast_senders: 2 })
  expect worker.start(0)?.partner == 0 and worker.start(0)?.partner == 1
  expect worker.start(0) is none

  var roomy = fast_worker([5], Policy { fast_senders: 2 })
  expect roomy.start(0) is not none and roomy.start(0) is none
}

test "a retry waits, and the last strike takes the partner off the worker" {
  var worker = fast_worker([5])
  _ = worker.start(0)
  expect worker.end(0, :refused, 10) == :fast
  expect worker.start(109) is none and worker.start(110)?.attempt == 2
  expect worker.end(0, :refused, 120) == :slow
  expect worker.start(60_000) is none and worker.store(0, events(6, 6), 60_000) is none
}

fn Worker.acts(edit self, now: Time) -> List<Effect> {
  var effects = List<Effect>()
  @run_timers(Postings.new(), now, edit effects)
  @start_calls(now, edit effects)
  effects
}

fn Worker.receives(edit self, envelope: Envelope, now: Time) -> List<Effect> {
  var effects = List<Effect>()
  @receive(envelope, now, edit effects)
  effects
}

fn Worker.hears(edit self, call: Call, is_accepted: Bool, now: Time) -> List<Effect> {
  var effects = List<Effect>()
  @hear_reply(call, is_accepted, now, edit effects)
  effects
}

fn sent(effects: [Effect]) -> List<Envelope> {
  effects.filter_map(effect => if effect is :send(envelope) { envelope } else { none })
}

fn notes(effects: [Effect]) -> List<Note> {
  effects.filter_map(effect => if effect is :note(_, note) { note } else { none })
}

fn calls_in(effects: [Effect]) -> List<Call> {
  effects.filter_map(effect => if effect is :call(call) { call } else { none })
}

fn slow_worker(partners: Size) -> Worker {
  var worker = Worker.new(WorkerId { pool: :slow, number: 1 }, rules)
  for partner in 0..partners { worker.enroll(partner, none) }
  worker
}

// Lets the partner's calls time out at 2,000 and 4,100, and returns the handover that follows.
fn Worker.strike_out(edit self) -> Envelope {
  for now in [0, 2_000, 2_100] { _ = @acts(now) }
  sent(@acts(4_100))[0]
}

test "a reply counts only while its call is open" {
  var worker = fast_worker([5])
  first = calls_in(worker.acts(0))[0]
  expect worker.next_wake(0) == 2_000
  expect notes(worker.acts(2_000)) == [:ended(first, :timed_out)]
  expect worker.next_wake(2_000) == 2_100

  second = calls_in(worker.acts(2_100))[0]
  expect worker.hears(first, true, 2_150).is_empty()
  expect notes(worker.hears(second, true, 2_200)) == [:ended(second, :accepted)]
}

test "a handover is repeated, even after a crash, until its receipt comes" {
  var fast = fast_worker([5]), slow = slow_worker(1)
  handover = fast.strike_out()
  expect fast.next_wake(4_100) == 4_350
  expect sent(fast.acts(4_350)) is [Envelope { message: :handover(Handover { move: 1, .. }), .. }]
  fast.restart(4_400)
  expect sent(fast.acts(4_400)) is [Envelope { message: :handover(Handover { move: 1, .. }), .. }]

  receipt = sent(slow.receives(handover, 4_400))[0]
  expect slow.receives(handover, 4_400) is [:send(Envelope { message: :receipt(1), .. })]
  _ = fast.receives(receipt, 4_400)
  expect fast.acts(5_000).is_empty() and fast.next_wake(5_000) is none
}

test "the slow worker goes on with the same event, retry count and used share" {
  var fast = fast_worker([5]), slow = slow_worker(1)
  arrival = notes(slow.receives(fast.strike_out(), 4_100))
  state = Carried { next_event: 1, backlog: 5, attempts: 2, used_share_ms: 2_000 }
  expect arrival == [:took_handover(state)]
  expect slow.acts(4_100).is_empty() and slow.next_wake(4_100) == 4_300

  call = calls_in(slow.acts(4_300))[0]
  expect (call.event.number, call.attempt, call.lane) == (1, 3, :slow)
}

test "a call that a crash cut off is made again, and its reply is ignored" {
  var worker = fast_worker([5])
  first = calls_in(worker.acts(0))[0]
  worker.restart(50)
  second = calls_in(worker.acts(50))[0]
  expect second.event == first.event and second.attempt == 2
  expect worker.hears(first, true, 60).is_empty()
}
