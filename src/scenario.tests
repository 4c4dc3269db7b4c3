const one_partner =
  `{"name": "ann", "script": [{"replies": [{"accept": 5}, {"refuse": 6}, "stall"]}]}`

// A scenario with one partner, and these other fields.
fn with_fields(fields: Str) -> Text { "\{\"partners\": [{one_partner}], {fields}}" }

fn problem_in(source: Str) -> Text {
  _ = parse(source) catch e { return e.message }
  "none"
}

test "a scenario needs only partners and events" {
  scenario = parse(with_fields(`"events": [{"partner": "ann", "invoice": "INV-1"}]`))
  expect scenario.partners[0].script[0].replies == [:accept(5), :refuse(6), :stall]
  expect scenario.events == [Events { partner: "ann", invoice: "INV-1" }]
  expect scenario.policy == Policy {}
}

test "a run may last an hour past its last event, unless it says otherwise" {
  series = `"events": [{"partner": "ann", "invoice": "", "at_ms": 5, "count": 3, "every_ms": 10}]`
  expect parse(with_fields(series)).deadline() == 3_600_025
  expect parse(with_fields(series + `, "until_ms": 7`)).deadline() == 7
}

fn problem_with(field: Str) -> Text { problem_in(with_fields(`"events": [], ` + field)) }

test "a bad setting or fault is refused, with its place" {
  expect problem_with(`"policy": {"strikes": 0}`) == `"policy.strikes": must be at least 1`
  expect problem_with(`"policy": {"strike": 1}`)
    == `"policy": line 1: strike isn't allowed here. Did you mean strikes?`
  expect problem_with(`"policy": {"timely_ms": 2001}`)
    == `"policy": timely_ms is above fast_timeout_ms`
  expect problem_with(`"network": {"loss_percent": 101}`)
    == `"network.loss_percent": must be 0 to 100`
  expect problem_with(`"network": {"min_delay_ms": 11}`)
    == `"network": min_delay_ms is above max_delay_ms`
  expect problem_with(`"until_ms": -1`) == `"until_ms": must be 0 to 1000000000000`
  expect problem_with(`"crashes": [{"node": "fast", "at_ms": 0, "for_ms": 1}]`)
    == `"crashes[0].node": must be outbox, or a worker such as fast-1 or slow-2`
  expect problem_with(`"crashes": [{"node": "slow-2", "at_ms": 0, "for_ms": 1}]`)
    == `"crashes[0]": there's no worker slow-2`
  expect problem_with(`"network": {"partitions": [{"node": "fast-3", "at_ms": 0, "for_ms": 1}]}`)
    == `"network.partitions[0]": there's no worker fast-3`
  expect problem_with(`"losses": [{"message": "handover", "partner": "bo"}]`)
    == `"losses[0]": no partner is named "bo"`
}

test "the loss of a takeover's messages can't be scripted" {
  expect problem_with(`"losses": [{"message": "takeover", "partner": "ann"}]`)
    .starts_with(`"losses[0].message": `)
}

fn problem_with_script(script: Str) -> Text {
  problem_in(`{"events": [], "partners": [{"name": "ann", "script": ` + script + `}]}`)
}

test "a script has a reply for every moment" {
  expect problem_with_script(`[]`) == `"partners[0].script": must begin with a phase from 0`
  expect problem_with_script(`[{"from_ms": 1, "replies": ["stall"]}]`)
    == `"partners[0].script": must begin with a phase from 0`
  expect problem_with_script(`[{"replies": ["stall"]}, {"replies": ["stall"]}]`)
    == `"partners[0].script": must have its phases in order of time`
  expect problem_with_script(`[{"replies": []}]`)
    == `"partners[0].script[0].replies": must have a reply`
}

test "partners have different names, and events name one of them" {
  expect problem_in("\{\"events\": [], \"partners\": [{one_partner}, {one_partner}]}")
    == `"partners[1]": the name is used twice`
  expect problem_in(with_fields(`"events": [{"partner": "bo", "invoice": ""}]`))
    == `"events[0]": no partner is named "bo"`
}

test "a series can't run past the end of time" {
  series = `{"partner": "ann", "invoice": "", "count": 9223372036854775807, "every_ms": 2}`
  expect problem_in(with_fields("\"events\": [{series}]")).contains("the series ends too late")
}

const too_many = `"events": more than the limit of 5,000,000 events are due`

// The problem with a series at 0 for each of these counts.
fn problem_with_counts(counts: [Int]) -> Text {
  series = counts.map(count => `{"partner": "ann", "invoice": "", "count": ` + "{count}}")
  problem_in(with_fields("\"events\": [{series.join(", ")}]"))
}

test "a scenario may have 5,000,000 events in all, and no more" {
  expect problem_with_counts([2_500_000, 2_500_000]) == "none"
  expect problem_with_counts([2_500_000, 2_500_001]) == too_many
  expect problem_with_counts([1_000_000_000]) == too_many
  expect problem_with_counts([9_000_000_000_000_000_000, 9_000_000_000_000_000_000]) == too_many
}

fn problem_with_series(fields: Str, others: Str = "") -> Text {
  problem_in(with_fields(`"events": [{"partner": "ann", "invoice": "", ` + "{fields}}]{others}"))
}

test "only the events that are due by the deadline count" {
  endless = `"at_ms": 7, "count": 9223372036854775807, "every_ms": 2`
  expect problem_with_series(endless, `, "until_ms": 10000006`) == "none"
  expect problem_with_series(endless, `, "until_ms": 10000007`) == too_many

  burst = `"at_ms": 7, "count": 9223372036854775807`
  expect problem_with_series(burst, `, "until_ms": 6`) == "none"
  expect problem_with_series(burst, `, "until_ms": 7`) == too_many
}

test "the message for a series that ends too late gives the limit if it's over that too" {
  expect problem_with_series(`"count": 2, "every_ms": 1000000000000`) == "none"
  expect problem_with_series(`"at_ms": 1, "count": 2, "every_ms": 1000000000000`)
    == `"events[0]": the series ends too late`
  expect problem_with_series(`"count": 10000000000, "every_ms": 1000`)
    == `"events[0]": the series ends too late, and more than the limit of 5,000,000 events are due`
}

fn problem_with_takeover(settings: Str) -> Text {
  problem_with("\"network\": \{\"max_delay_ms\": 1}, \"policy\": \{{settings}}")
}

test "takeover_ms is at least twice the sum of resend_ms and max_delay_ms" {
  expect problem_with_takeover(`"takeover_ms": 502`) == "none"
  expect problem_with_takeover(`"takeover_ms": 501`)
    == `"policy.takeover_ms": must be at least 502, `
      + "which is twice the sum of resend_ms and max_delay_ms"
  expect problem_with_takeover(`"takeover_ms": 0`).starts_with(`"policy.takeover_ms": must be`)
}

test "takeover_ms allows 1,000 workers in each pool" {
  workers = each(`"fast_workers"`, `"slow_workers"`)
  expect problem_with_takeover("{workers}: 1000, \"takeover_ms\": 3000") == "none"
  expect problem_with_takeover("{workers}: 1001, \"takeover_ms\": 3000")
    == `"policy": takeover_ms allows at most 1,000 workers in each pool`
  expect problem_with_takeover("{workers}: 1001") == "none"
}
