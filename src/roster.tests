fn fast(number: Int) -> WorkerId { WorkerId { pool: :fast, number } }

// Nine partners on three fast workers, which go silent after a second.
fn three_workers() -> Roster {
  Roster.new(9, Policy { fast_workers: 3, takeover_ms: 1_000 })
}

// Hears a sign of life from each of these fast workers, and then checks.
fn Roster.hears(edit self, numbers: [Int], now: Time) {
  for number in numbers { @hear_sign_of_life(fast(number), now) }
  @check(now)
}

// The number of each partner's fast worker.
fn Roster.posted(self) -> Text {
  seats = List.filled_by(@partners, partner => Seat { partner, pool: :fast })
  seats.map(seat => "{@postings.worker(seat, @policy).number}").join("")
}

test "a silent worker's partners are dealt out in turn, with any that it stands in for" {
  var roster = three_workers()
  roster.hears([2, 3], 999)
  expect roster.posted() == "123123123" and roster.check_at == 1_000
  roster.check(1_000)
  expect roster.posted() == "223323223" and roster.check_at == 1_999
  roster.hears([3], 1_999)
  expect roster.posted() == "333333333"
}

test "workers that go silent together are each dealt out from the lowest number" {
  var roster = Roster.new(4, Policy { fast_workers: 4, takeover_ms: 1_000 })
  roster.hears([2, 4], 1_000)
  expect roster.posted() == "2224"
}

test "partners wait until a worker of their own pool isn't silent" {
  var roster = three_workers()
  roster.hear(WorkerId { pool: :slow, number: 1 }, 1_000)
  roster.check(1_000)
  expect roster.order_at.is_empty()
  roster.hear(fast(2), 1_500)
  expect roster.check_at == 1_500
  roster.check(1_500)
  expect roster.posted() == "222222222"
}

test "partners return takeover_ms after the end of their worker's latest silence" {
  var roster = three_workers()
  roster.hears([2, 3], 1_000)
  roster.hears([1, 2, 3], 1_500)
  roster.hears([2, 3], 2_500)
  for now in [2_600, 3_599] { roster.hears([1, 2, 3], now) }
  roster.hear(fast(1), 3_600)
  expect roster.posted() == "223323223"
  roster.hears([1], 3_600)
  expect roster.posted() == "123123123"
}

test "a restart begins each count afresh, and sends nobody home" {
  var roster = three_workers()
  roster.hears([2, 3], 1_000)
  roster.restart(5_000)
  roster.hears([1, 3], 5_999)
  expect roster.posted() == "223323223" and roster.order_at.values() == [5_000, 5_000, 5_000]
  roster.hears([1, 3], 6_000)
  expect roster.posted() == "133313313"
}

test "without takeover_ms nobody is watched" {
  var roster = Roster.new(9, Policy { fast_workers: 1_000_000_000 })
  roster.restart(5_000)
  expect roster.check_at is none and roster.watches.is_empty()
}
