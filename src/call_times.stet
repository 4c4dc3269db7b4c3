// How long some calls took, for their average.

pub type CallTimes {
  count: Size = 0,
  total_ms: Int = 0,
  pub readonly each_ms: ProofOnly<List<Int>> = proof_only([]),
}
  claim @count == @each_ms.size and @total_ms == @each_ms.sum()

pub fn CallTimes.new() -> CallTimes {
  claim result.each_ms.size == 0

  CallTimes {}
}

pub fn CallTimes.add(edit self, took_ms: Int) {
  claim @each_ms == old @each_ms + [took_ms]

  @count += 1
  @total_ms += took_ms
  @each_ms = proof_only(@each_ms + [took_ms])
}

pub fn CallTimes.averages_at_most(self, limit_ms: Int) -> Bool {
  claim result == (@each_ms.sum() <= @each_ms.size * limit_ms)

  // This multiplies so that nothing is rounded. A limit may be 10^12, so with ten million calls the
  // product wouldn't fit in an Int.
  i128(@total_ms) <= i128(@count) * i128(limit_ms)
}

test "the average isn't rounded, and its limit may be of any size" {
  var times = CallTimes.new()
  for took_ms in [500, 500, 501] { times.add(took_ms) }
  expect not times.averages_at_most(500)
  expect times.averages_at_most(each(501, Int.max_value()))
}
