// A plain model of the text report, which shares no code with it. It leaves out the spacing, which
// examples/outage.txt fixes.

// The lines that aren't blank, with one space between words.
pub fn without_spacing(text: Str) -> List<Text> {
  text.lines().filter(line => not line.is_blank()).map(line => line.words().list().join(" "))
}

pub fn model_lines(report: Report) -> List<Text> {
  events = report.partners.flat_map(partner => partner.events)
  delivered = events.count(event => event.delay_ms is not none)
  heard = events.filter_map(event => event.delay_ms.map(ms => event.published_ms + ms)).sorted()
  after_ms = if delivered > 0 and delivered == events.size {
    heard[delivered - 1]
  } else {
    report.ended_ms
  }

  crashes = if report.crashes == 1 { "1 crash" } else { "{report.crashes} crashes" }
  head: List<Text> = [
    "After {model_time(after_ms)}: {delivered} of {counted(events.size, "event")} "
      + "delivered, with {counted(model_repeats(events), "repeated notification")}.",
    "Faults: {crashes} and {counted(report.lost_messages, "lost message")}.",
    "Median 95% Longest Fast pool Slow pool",
    "Partner Lane Delivered Repeats delay delay delay time time",
  ]

  head
    + report.partners.map(partner => model_row(partner))
    + report.partners.flat_map(partner => model_details(partner, report.ended_ms))
}

fn model_time(ms: Int) -> Text { "{(F64(ms) / 1_000.0).to_fixed(3)}s" }

fn counted(count: Int, noun: Str) -> Text {
  if count == 1 { "1 {noun}" } else { "{count.with_commas()} {noun}s" }
}

fn model_repeats(events: [Delivery]) -> Int {
  events.sum(event => event.notifications.size)
    - events.count(event => event.notifications.size > 0)
}

fn model_row(partner: PartnerReport) -> Text {
  waits = partner.events.filter_map(event => event.delay_ms)
  covering = [50, 95, 100].map(percent => {
    enough = waits.filter(limit => 100 * waits.count(wait => wait <= limit) >= percent * waits.size)
    enough.min().map(ms => model_time(ms)) else "-"
  })

  last = partner.lanes.last() else panic("a partner starts in a lane")
  "{partner.name} {last.lane.name} {waits.size}/{partner.events.size} "
    + "{model_repeats(partner.events)} {covering.join(" ")} "
    + "{model_time(partner.fast_sending_ms)} {model_time(partner.slow_sending_ms)}"
}

fn model_details(partner: PartnerReport, ended_ms: Int) -> List<Text> {
  var lines: List<Text> = [partner.name, "Lane history"]
  for change in partner.lanes { lines.append(model_change(change)) }

  if model_repeats(partner.events) > 0 { lines.push("Repeated notifications") }
  for event in partner.events {
    if event.notifications.size > 1 {
      lines.push("#{event.number} {event.invoice} {model_endings(event)}")
    }
  }

  left = partner.events.filter(event => event.notifications.last()?.ending != :accepted)
  if left.first() is some(first) {
    lines.push(
      "Not delivered: {counted(left.size, "event")} from #{first.number}, "
        + "which has waited {model_time(ended_ms - first.published_ms)}"
    )
  }

  lines
}

fn model_change(change: LaneChange) -> List<Text> {
  (why, is_move) = match change.reason {
    :start => ("started here", false)
    :struck_out => ("got its last strike", true)
    :cooled_down => ("began a trial", false)
    :failed_trial => ("failed its trial", false)
    :passed_trial => ("passed its trial", true)
    :stood_in => (change.arrival.map(to => "{to.worker} stood in") else "left for a stand-in", true)
    :went_home => (change.arrival.map(to => "went home to {to.worker}") else "left for home", true)
  }

  var line = "{model_time(change.at_ms)} {change.lane.name} {change.worker} {why}"
  if change.lost_handovers > 0 {
    line.add("; {counted(change.lost_handovers, "handover")} lost")
  }

  if is_move and change.arrival is none { line.add("; still being handed over") }
  arrival = change.arrival else return [line]

  carried = arrival.carried
  took_over = "{model_time(arrival.at_ms)} {arrival.worker} took over "
    + "{counted(carried.backlog, "event")} from #{carried.next_event}, "
    + "{counted(carried.attempts, "attempt")}, {model_time(carried.used_share_ms)} of used share"
  [line, took_over]
}

fn model_endings(event: Delivery) -> Text {
  var parts = List<Text>(), streak = 0
  for i, sent in event.notifications {
    streak += 1
    if event.notifications.get(i + 1)?.ending == sent.ending { continue }
    words = match sent.ending {
      :accepted => "accepted"
      :refused => "refused"
      :timed_out => "timed out"
      :cut_off => "cut off by a crash"
      :open => "still open"
    }

    parts.push(if streak == 1 { words } else { "{words} x{streak}" })
    streak = 0
  }

  parts.join(", ")
}
