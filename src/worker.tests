const rules = Policy { fast_workers: 1, fast_senders: 1, strikes: 2, retry_ms: 100 }

fn events(from: Size, to: Size) -> List<Event> {
  var list = List<Event>()
  for number in from..=to { list.push(Event { number, invoice: "INV-{number}" }) }
  list
}

// A fast worker with a partner for each of these backlog sizes.
fn fast_worker(backlogs: [Size], policy: Policy = rules) -> Worker {
  var worker = Worker.new(WorkerId { pool: :fast, number: 1 }, policy)
  for partner, size in backlogs {
    worker.enroll(partner)
    _ = worker.store(partner, events(1, size))
  }

  worker
}

// Makes calls one after another, and returns whom each went to. Every one is accepted.
fn Worker.serve(edit self, reply_ms: [Int], calls: Int, edit now: Time) -> List<PartnerId> {
  var order = List<PartnerId>()
  for _ in 0..calls {
    call = @start_call(now) else panic("a partner is ready")
    now += reply_ms[call.partner]
    _ = @end_call(call.partner, :accepted, now)
    order.push(call.partner)
  }

  order
}

test "partners share time, and not calls" {
  var worker = fast_worker([20, 20]), now = 0
  expect worker.serve([300, 100], 8, edit now) == [0, 1, 1, 1, 0, 1, 1, 1]
}

test "partners that take no time take turns" {
  var worker = fast_worker([9, 9, 9]), now = 1
  expect worker.serve([0, 0, 0], 3, edit now) == [0, 1, 2]
}

test "a partner that was idle hasn't saved up a burst" {
  var worker = fast_worker([50, 0]), now = 0
  _ = worker.serve([100, 100], 20, edit now)
  _ = worker.store(1, events(1, 20))
  expect worker.serve([100, 100], 6, edit now) == [1, 0, 1, 0, 1, 0]
}

test "a partner has one call at a time, and a worker no more than its senders" {
  var worker = fast_worker([5, 5, 5], Policy { fast_senders: 2 })
  expect worker.start_call(0)?.partner == 0 and worker.start_call(0)?.partner == 1
  expect worker.start_call(0) is none

  var roomy = fast_worker([5], Policy { fast_senders: 2 })
  expect roomy.start_call(0) is not none and roomy.start_call(0) is none
}

test "a retry waits, and the last strike takes the partner off the worker" {
  var worker = fast_worker([5])
  _ = worker.start_call(0)
  expect worker.end_call(0, :refused, 10) == :fast
  expect worker.start_call(109) is none and worker.start_call(110)?.attempt == 2
  expect worker.end_call(0, :refused, 120) == :slow
  expect worker.start_call(60_000) is none and worker.store(0, events(6, 6)) is none
}
