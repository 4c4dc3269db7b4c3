const rules = Policy { fast_timeout_ms: 1_000, retry_ms: 100 }

fn offered(numbers: [Size]) -> Account {
  var account = Account.new(none)
  for number in numbers { account.store(Event { number, invoice: "INV-{number}" }, 0) }
  account
}

test "duplicates and events out of order aren't stored" {
  var backlog = offered([2, 1, 1, 3, 2, 3, 2]).backlog
  expect backlog.size == 3
  for number in 1..=3 {
    expect backlog.first().number == number
    backlog.remove_first()
  }
}

test "an event is repeated until it's accepted, with longer and longer waits" {
  var account = offered([1, 2])
  first = account.begin_call(rules)
  expect first == Event { number: 1, invoice: "INV-1" }
  account.end_call(:timed_out, 1_000, rules, 1_000)
  expect account.ready_at == 1_100

  expect account.begin_call(rules) == first
  account.end_call(:refused, 20, rules, 1_120)
  expect account.ready_at == 1_320

  expect account.begin_call(rules) == first and account.attempts == 3
  account.end_call(:accepted, 30, rules, 1_350)
  expect account.ready_at == 1_350
  expect account.begin_call(rules).number == 2 and account.attempts == 1
}

test "a call uses the time that it took, less what was forgiven meanwhile" {
  var account = offered([1])
  _ = account.begin_call(rules)
  account.forgive(100)
  account.end_call(:accepted, 300, rules, 300)
  expect account.used_share == 200
  account.forgive(500)
  expect account.used_share == 0
}

test "a call that's cut off is an attempt, but uses time only if the one before was cut off too" {
  var account = offered([1])
  for share in [0, 1_000, 1_000] {
    account.forgive(account.used_share)
    _ = account.begin_call(rules)
    account.recover(rules)
    account.recover(rules)  // A crash with no call open changes nothing.
    expect account.used_share == share
  }

  expect account.begin_call(rules).number == 1 and account.attempts == 4
}
