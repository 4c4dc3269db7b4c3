// Writes a report as text for people.
import printf
import unicode
import ./protocol { Carried, Node }
import ./report { Delivery, LaneChange, PartnerReport, Reason, Report }

pub fn seconds(ms: Int) -> Text { "{ms / 1_000}.{(ms % 1_000).zero_pad(3)}s" }

pub fn report_text(report: Report) -> Text {
  var text = summary(report)
  if report.partners.is_empty() { return text }

  text.add("\n{overview(report)}")
  for partner in report.partners { text.add("\n{details(partner, report.ended_ms)}") }
  text
}

fn summary(report: Report) -> Text {
  events = report.partners.sum(partner => partner.events.size)
  delivered = report.partners.sum(partner => delays(partner).size)
  repeated = report.partners.sum(partner => repeats(partner))
  crashes = report.crashes.with_noun("crash", "crashes")
  "After {seconds(heading_ms(report))}: {delivered.with_commas()} of {events.with_noun("event")} "
    + "delivered, with {repeated.with_noun("repeated notification")}.\n"
    + "Faults: {crashes} and {report.lost_messages.with_noun("lost message")}.\n"
}

// The time in the report's first line.
fn heading_ms(report: Report) -> Int {
  spec is_done = (any partner in report.partners { partner.events.size > 0 })
    and every partner in report.partners {
      every event in partner.events { event.delay_ms is not none }
    }

  // Finished work is headed by the time of a delivery, and none came later.
  claim if is_done {
    (any partner in report.partners {
      any event in partner.events { heard_at(event) == result }
    })
      and every partner in report.partners {
        every event in partner.events { heard_at(event) is some(at) and at <= result }
      }
  } else {
    result == report.ended_ms
  }

  if report.partners.any(partner => partner.events.any(event => event.delay_ms is none)) {
    return report.ended_ms
  }

  report.partners.flat_map(partner => delivery_times(partner)).max() else report.ended_ms
}

// When a worker heard that the partner accepted the event, if one has.
spec fn heard_at(event: Delivery) -> Int? { event.published_ms + (try event.delay_ms) }

fn overview(report: Report) -> Text {
  var rows: List<List<Text>> = [
    ["", "", "", "", "Median", "95%", "Longest", "Fast pool", "Slow pool"],
    ["Partner", "Lane", "Delivered", "Repeats", "delay", "delay", "delay", "time", "time"],
  ]
  for partner in report.partners {
    sorted = delays(partner).sorted()
    rows.push([
      partner.name,
      partner.lane().name,
      "{sorted.size}/{partner.events.size}",
      "{repeats(partner)}",
      percentile(sorted, 50),
      percentile(sorted, 95),
      percentile(sorted, 100),
      seconds(partner.fast_sending_ms),
      seconds(partner.slow_sending_ms),
    ])
  }

  unicode.format_table(rows, [:left, :left, :right, :right, :right, :right, :right, :right, :right])
}

fn delays(partner: PartnerReport) -> List<Int> {
  partner.events.filter_map(event => event.delay_ms)
}

fn delivery_times(partner: PartnerReport) -> List<Int> {
  partner.events.filter_map(event => event.published_ms + (try event.delay_ms))
}

fn repeats(partner: PartnerReport) -> Int { partner.events.sum(event => event.repeats()) }

// The least delay that covers this percentage of the deliveries.
fn percentile(sorted: [Int], percent: Int) -> Text {
  if sorted.is_empty() { return "-" }
  seconds(sorted[(sorted.size * percent).ceil_div(100) - 1])
}

fn details(partner: PartnerReport, ended_ms: Int) -> Text {
  var text = "{printf.replace_control_chars(partner.name)}\n"
  text.add(section("Lane history", partner.lanes.flat_map(change => history_rows(change))))

  repeated = partner.events.filter(event => event.repeats() > 0)
  if not repeated.is_empty() {
    rows: List<List<Text>> =
      repeated.map(event => ["#{event.number}", event.invoice, endings(event)])
    text.add(section("Repeated notifications", rows))
  }

  if partner.events.first_where(event => event.delay_ms is none) is some(oldest) {
    count = partner.events.count(event => event.delay_ms is none)
    text.add("  Not delivered: {count.with_noun("event")} from #{oldest.number}, ")
    text.add("which has waited {seconds(ended_ms - oldest.published_ms)}\n")
  }

  text
}

// The first column is a time or a number.
fn section(title: Str, rows: [List<Text>]) -> Text {
  var text = "  {title}\n"
  for line in unicode.format_table(rows, [:right]).lines() { text.add("    {line}\n") }
  text
}

fn history_rows(change: LaneChange) -> List<List<Text>> {
  var why = reason_words(change.reason, change.arrival?.worker)
  if change.lost_handovers > 0 {
    why.add("; {change.lost_handovers.with_noun("handover")} lost")
  }

  if change.is_moving() { why.add("; still being handed over") }

  var rows: List<List<Text>> = [[seconds(change.at_ms), change.lane.name, "{change.worker}", why]]
  if change.arrival is some(arrival) {
    what = "took over {carried_words(arrival.carried)}"
    rows.push([seconds(arrival.at_ms), "", "{arrival.worker}", what])
  }

  rows
}

table reason_words(reason: Reason, arrived_at: Node?) -> Text {
  :start        | _            => "started here"
  :struck_out   | _            => "got its last strike"
  :cooled_down  | _            => "began a trial"
  :failed_trial | _            => "failed its trial"
  :passed_trial | _            => "passed its trial"
  :stood_in     | some(worker) => "{worker} stood in"
  :stood_in     | none         => "left for a stand-in"
  :went_home    | some(worker) => "went home to {worker}"
  :went_home    | none         => "left for home"
}

pub fn carried_words(carried: Carried) -> Text {
  "{carried.backlog.with_noun("event")} from #{carried.next_event}, "
    + "{carried.attempts.with_noun("attempt")}, {seconds(carried.used_share_ms)} of used share"
}

// How each of an event's notifications ended, as in "timed out x3, accepted".
fn endings(event: Delivery) -> Text {
  var parts = List<Text>()
  for alike in event.notifications.chunks_by(sent => sent.ending) {
    words = alike[0].ending.words
    parts.push(if alike.size == 1 { words } else { "{words} x{alike.size}" })
  }

  parts.join(", ")
}

test percentile {
  [], 50                => "-"
  [7], 50               => "0.007s"
  [1, 2, 3, 4], 50      => "0.002s"
  [1, 2, 3, 61_004], 95 => "61.004s"
}
