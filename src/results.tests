// Runs a scenario for a test, and reads what came of it.
import ./report { Arrival, LaneChange, Notification, PartnerReport, Report }
import ./scenario { Scenario }
import ./scenes { node }
import ./show
import ./simulation
import ./trace

pub fn report_of(scenario: Scenario) -> Report { Report(scenario, simulation.run(scenario)) }

pub fn text_of(scenario: Scenario) -> Text { show.report_text(report_of(scenario)) }

// The trace's lines, without the spaces that they start with.
pub fn trace_of(scenario: Scenario) -> List<Text> {
  text = trace.trace_text(scenario, simulation.run(scenario))
  text.lines().map(line => "{line.trim()}")
}

pub fn calls(partner: PartnerReport) -> List<Notification> {
  partner.events.flat_map(event => event.notifications)
}

// Each entry after the first, as its reason, its lane and its two workers.
pub fn history(partner: PartnerReport) -> List<Text> {
  partner.lanes[1..].map(change => {
    to = change.arrival?.worker.text() else "-"
    "{change.reason.name} {change.lane.name} {change.worker} {to}"
  })
}

pub fn arrival(change: LaneChange) -> Arrival { change.arrival else panic("the move is over") }

pub fn is_sent(call: Notification, worker: Str, from_ms: Int, to_ms: Int) -> Bool {
  call.worker == node(worker) and from_ms <= call.at_ms <= to_ms
}
