import ./policy { Policy }
import ./results { report_of, text_of }
import ./scenario { Losable, Loss }
import ./scenes { app, node, one_strike, outage, scene }

// One bad reply moves a partner, and one timely reply brings it back.
const quick_moves = Policy { strikes: 1, timely_run: 1, cooldown_ms: 1 }

test "the lane history has each change, and what each move carried" {
  var scenario =
    scene([app("ann", [:stall, :refuse(30), :accept(50)])], policy: quick_moves, delay_ms: 10)
  scenario.losses = [Loss { message: :handover, partner: "ann", count: 2 }]
  ann = report_of(scenario).partners[0]
  expect ann.lanes.map(change => (change.at_ms, change.lane, change.reason)) == [
    (0, :fast, :start),
    (2_010, :slow, :struck_out),
    (2_520, :trial, :cooled_down),
    (2_550, :slow, :failed_trial),
    (2_950, :trial, :cooled_down),
    (3_000, :fast, :passed_trial),
  ]

  carried = Carried { next_event: 1, backlog: 1, attempts: 1, used_share_ms: 2_000 }
  expect ann.lanes[1].arrival == Arrival { at_ms: 2_520, worker: node("slow-1"), carried }
  expect ann.lanes[1].lost_handovers == 2 and ann.lanes[5].lost_handovers == 0
  expect (ann.fast_sending_ms, ann.slow_sending_ms) == (2_000, 80)
  expect ann.events[0].delay_ms == 3_000 and ann.events[0].repeats() == 2
}

// The partner returns at 3,720, and its second handover arrives at 3,730. The fast worker has had
// no receipt for the first, and repeats it every 5 ms.
fn unreceipted_return() -> Scenario {
  policy = Policy { ..quick_moves, timely_ms: 2_000, resend_ms: 5 }
  Scenario {
    ..scene([app("ann", [:stall, :accept(1_510)])], policy: policy, delay_ms: 10),
    losses: [Loss { message: :receipt, partner: "ann", count: 500 }],
  }
}

test "a lost repeat of an earlier handover isn't counted against a later move" {
  var scenario = unreceipted_return()
  if each(true, false) {
    scenario.losses.push(Loss { message: :handover, partner: "ann", at_ms: 3_721 })
  } else {
    scenario.crashes.push(outage("slow-1", 3_721, 5))
  }

  journal = simulation.run(scenario).journal
  expect journal.any(entry => entry.at == 3_725 and entry.happening == :lost(0, :handover, 1))

  back = report_of(scenario).partners[0].lanes[3]
  expect (back.reason, back.at_ms) == (:passed_trial, 3_720) and back.arrival?.at_ms == 3_730
  expect back.lost_handovers == 0
}

test "each lost message is counted once, and a duplicate isn't a loss" {
  var scenario = scene([app("ann", [:stall, :accept(50)])], policy: quick_moves, delay_ms: 10)
  scenario.network.duplicate_percent = each(0, 100)
  expect report_of(scenario).lost_messages == 0

  message = each(Losable.all)
  scenario.losses.push(Loss { message, partner: "ann", count: 3 })
  report = report_of(scenario)
  expect report.lost_messages == 3
  expect report.partners[0].lanes[1].lost_handovers == if message == :handover { 3 } else { 0 }
}

test "scripted losses that overlap take the same messages" {
  var scenario = scene([app("a", [:stall])], policy: one_strike)
  scenario.losses = [2, 3].map(count => Loss { message: :handover, partner: "a", count })
  text = text_of(Scenario { ..scenario, until_ms: 3_000 })
  expect text.contains(" 2.001s  slow  fast-1  got its last strike; 3 handovers lost\n")
  expect text.contains(" 2.752s        slow-1  took over ")
}

test "each copy of a message that reaches a worker while it's down is lost" {
  var scenario = scene([app("ann", [:accept(50)])], policy: quick_moves, delay_ms: 10)
  scenario.crashes.push(outage("slow-1", 0, 100))
  expect report_of(scenario).lost_messages == 1
  scenario.network.duplicate_percent = 100
  expect report_of(scenario).lost_messages == 2
}

test "a call that a crash cut off is reported, and its time counts until the crash" {
  var scenario = scene([app("ann", [:accept(100)])], count: 2, policy: quick_moves, delay_ms: 10)
  scenario.crashes = [outage("fast-1", 50, 100)]
  report = report_of(scenario)
  ann = report.partners[0]
  expect ann.events[0].notifications.map(sent => sent.ending) == [:cut_off, :accepted]
  expect ann.events.map(event => event.delay_ms) == [250, 350]
  expect report.crashes == 1 and ann.fast_sending_ms == 240
}

test "crashes that touch count as one" {
  crashes = [outage("fast-1", 51, 100), outage("fast-1", 151, 100)]
  expect text_of(Scenario { ..scene([app("a", [:accept(50)])]), crashes }).lines()[..2] == [
    "After 0.301s: 1 of 1 event delivered, with 1 repeated notification.",
    "Faults: 1 crash and 0 lost messages.",
  ]
}

test "a run that's stopped reports its open call and its undelivered events" {
  scenario = scene([app("ann", [:stall])], count: 2, policy: quick_moves, delay_ms: 10)
  ann = report_of(Scenario { ..scenario, until_ms: 500 }).partners[0]
  expect ann.events[0].notifications.map(sent => sent.ending) == [:open]
  expect ann.events.all(event => event.delay_ms is none) and ann.fast_sending_ms == 490
}

test "a message isn't lost to a partition that hasn't begun" {
  var scenario = scene([app("ann", [:accept(50)])], policy: quick_moves, delay_ms: 10)
  scenario.network.partitions.push(outage("fast-1", 8, 100))
  expect report_of(Scenario { ..scenario, until_ms: 5 }).lost_messages == 0
  expect report_of(Scenario { ..scenario, until_ms: 10 }).lost_messages == 1
}

test "each copy of a message that runs into a partition is lost" {
  // The handover is sent at 2,010.
  var scenario = scene([app("ann", [:stall, :accept(50)])], policy: quick_moves, delay_ms: 10)
  scenario.network.duplicate_percent = 100
  scenario.network.partitions.push(outage("slow-1", 2_015, 100))
  report = report_of(scenario)
  expect (report.lost_messages, report.partners[0].lanes[1].lost_handovers) == (2, 2)
}
