// Checks the rules of NOTES.md on whole runs of random scenarios. The auditor reads only the
// scenario, the journal, the messages that reach each node and the outbox's orders. It works out
// every lane, attempt, share and wait for itself, and from those what the report has to say.
//
// src/audit_model.tests holds what it expects. The rules are in audit_calls, audit_messages and
// audit_moves, and the tests that drive it in audit_runs and audit_cases.
import ./audit_calls
import ./audit_messages
import ./audit_model { Auditor }
import ./audit_moves
import ./drawn { covers }
import ./protocol { Node, Note }
import ./report { Delivery, Report }
import ./scenario { Scenario }
import ./simulation { Entry, Run, Step }

// Returns what the report has to say.
pub fn audit(scenario: Scenario) -> Report {
  audit_watched(scenario, (_, _) => {})
}

// Calls `watch` with the model as it is just before each step.
pub fn audit_watched(scenario: Scenario, watch: fn(Auditor, Step)) -> Report {
  // What's audited is the whole of the run that the command makes.
  (run, steps) = simulation.run_in_steps(scenario)
  expect run == simulation.run(scenario)
  expect steps.filter_map(step => if step is :logged(entry) { entry } else { none }) == run.journal

  var auditor = Auditor.new(scenario)
  for step in steps {
    auditor.advance_to(step.time())
    watch(auditor, step)
    match step {
      :logged(entry) => auditor.follow_entry(entry)
      :arrived(envelope, _) => audit_messages.follow_arrival(edit auditor, envelope)
      :posted(seat, posting, _) =>
        auditor.partners[seat.partner].seats[seat.pool].unanswered = posting.order
    }
  }

  auditor.advance_to(scenario.deadline() + 1)

  check_events(scenario, run)
  check_crashes(scenario, run)

  // Every partner recovers in the end, so nothing is left over unless the run was stopped.
  is_finished = auditor.is_finished(scenario)
  expect is_finished or scenario.until_ms is not none

  ended_ms = if is_finished { run.journal.last()?.at else 0 } else { scenario.deadline() }
  expected = auditor.report(ended_ms)
  expect Report(scenario, run) == expected
  expected
}

// Nothing happens between the last step and `time`, so nothing may be due before it.
fn Auditor.advance_to(edit self, time: Int) {
  expect time >= @now
  if time == @now { return }

  audit_calls.check_none_overdue(self, time)
  audit_calls.check_no_idle_sender(self, time)
  audit_moves.check_none_held_up(self)
  @now = time
}

fn Auditor.follow_entry(edit self, entry: Entry) {
  node = entry.node
  match entry.happening {
    :published(id, event) => {
      @partners[id].published.push(event)
      delivery = Delivery { number: event.number, invoice: event.invoice, published_ms: @now }
      @partners[id].report.events.push(delivery)
    }
    :called(call) => audit_calls.follow_start(edit self, node, call)
    :noted(id, note) => @follow_note(id, node, note)
    :lost(id, kind, _) => audit_messages.follow_loss(edit self, id, node, kind)
    :crashed => {
      @down.add(node)
      @crashes += 1
      for call in @open_calls(node) { audit_calls.follow_cut_off(edit self, call) }
    }
    :restarted => {
      @down.swap_remove(node)
      for edit partner in @partners {
        if partner.keeper == node { partner.cut_off_until = none }
      }
    }
  }
}

fn Auditor.follow_note(edit self, id: Size, node: Node, note: Note) {
  match note {
    :ended(call, outcome) => audit_calls.follow_end(edit self, call, outcome)
    :entered(lane) => audit_calls.follow_lane(edit self, id, lane)
    :gave_up(carried) => audit_moves.follow_handover_sent(edit self, id, node, carried)
    :took_handover(carried) => audit_moves.follow_handover_taken(edit self, id, node, carried)
    :let_go(change) => audit_moves.follow_shelving(edit self, id, node, change)
    :adopted(change) => audit_moves.follow_adoption(edit self, id, node, change)
    :adopted_handover(_) => audit_moves.check_adopted_handover(self, id, node)
  }
}

// The scenario's events are published on time, and numbered by time and then in the order listed.
fn check_events(scenario: Scenario, run: Run) {
  due = scenario.events
    .flat_map(series => List.filled_by(series.count, i => {
      (series.at_ms + i * series.every_ms, series.partner, series.invoice)
    }))
    .filter(((at, _, _)) => at <= (scenario.until_ms else at))
    .sorted_by(((at, _, _)) => at)

  var published = List<(Int, Text, Text)>(), counts = Map<Size, Int>()
  for entry in run.journal {
    :published(id, event) = entry.happening else continue
    published.push((entry.at, scenario.partners[id].name, event.invoice))
    counts.increment(id)
    expect event.number == counts[id]
  }

  expect published == due
}

// A node is down just when the scenario says, and does nothing then.
fn check_crashes(scenario: Scenario, run: Run) {
  var due = Set<(Node, Int, Bool)>()
  for crash in scenario.crashes {
    for at in [crash.at_ms, crash.at_ms + crash.for_ms] {
      goes_down = covers(scenario.crashes, crash.node, at)
      if goes_down != covers(scenario.crashes, crash.node, at - 1)
          and at <= (scenario.until_ms else at) {
        due.add((crash.node, at, goes_down))
      }
    }
  }

  for entry in run.journal {
    match entry.happening {
      :crashed => expect due.swap_remove((entry.node, entry.at, true))
      :restarted => expect due.swap_remove((entry.node, entry.at, false))
      :called(_) | :noted(_, _) => expect not covers(scenario.crashes, entry.node, entry.at)
      :published(_, _) | :lost(_, _, _) => {}
    }
  }

  expect due.is_empty()
}
