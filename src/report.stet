// Gathers what happened to each partner from a run's journal.
import json { Json }
import ./lanes { Lane, Outcome }
import ./policy { Time }
import ./protocol { Call, Carried, Node, Note, PartnerId, Transfer }
import ./scenario { Scenario }
import ./simulation { Entry, Run }

pub type Reason =
  | start
  | struck_out
  | cooled_down
  | failed_trial
  | passed_trial
  | stood_in
  | went_home

// The end of a move, and what it carried.
pub data Arrival { at_ms: Time, worker: Node, carried: Carried }

// A partner's entry into a lane, on the worker that decided it. For a change of worker within a
// pool, the lane is the same and `worker` is the one that it left.
pub data LaneChange {
  at_ms: Time,
  lane: Lane,
  worker: Node,
  reason: Reason,
  lost_handovers: Int = 0,  // Lost before one arrived.
  arrival: Arrival? = none,
}

pub table Ending | words: Str {
  accepted       | "accepted"
  refused        | "refused"
  timed_out      | "timed out"
  cut_off        | "cut off by a crash"
  open           | "still open"
}

pub data Notification { at_ms: Time, worker: Node, lane: Lane, ending: Ending = :open }

// `delay_ms` runs from the invoice's change until a worker hears that the partner accepted it.
pub data Delivery {
  number: Size,
  invoice: Text,
  published_ms: Time,
  delay_ms: Int? = none,
  notifications: List<Notification> = [],
}

pub fn Delivery.repeats(self) -> Int { max(@notifications.size - 1, 0) }

pub data PartnerReport {
  name: Text,
  lanes: List<LaneChange>,
  events: List<Delivery> = [],
  fast_sending_ms: Int = 0,
  slow_sending_ms: Int = 0,
}

pub fn PartnerReport.lane(self) -> Lane { @lanes[@lanes.size - 1].lane }

pub data Report {
  ended_ms: Time,
  crashes: Int = 0,
  lost_messages: Int = 0,
  partners: List<PartnerReport>,
}

pub Report is Json

// The call that each partner is in, and the worker that made it.
type OpenCalls = Map<PartnerId, (Node, Call)>

pub fn Report.new(scenario: Scenario, run: Run) -> Report {
  partners = List.filled_by(scenario.partners.size, id => {
    worker = protocol.home(id, :fast, scenario.policy)
    first = LaneChange { at_ms: 0, lane: :fast, worker: :worker(worker), reason: :start }
    PartnerReport { name: scenario.partners[id].name, lanes: [first] }
  })

  var report = Report { ended_ms: run.ended_at, partners }, open: OpenCalls = Map()
  var moves = List.filled(scenario.partners.size, 0)  // How many each partner has begun.
  for entry in run.journal { report.add(entry, edit open, edit moves) }
  for id, (_, call) in open { report.partners[id].end_call(call, :open, run.ended_at) }
  report
}

fn Report.add(edit self, entry: Entry, edit open: OpenCalls, edit moves: List<Int>) {
  match entry.happening {
    :published(id, event) => @partners[id].events.push(Delivery {
      number: event.number,
      invoice: event.invoice,
      published_ms: entry.at,
    })
    :called(call) => {
      open[call.partner] = (entry.node, call)
      notification = Notification { at_ms: entry.at, worker: entry.node, lane: call.lane }
      @partners[call.partner].events[call.event.number - 1].notifications.push(notification)
    }
    :noted(id, note) => {
      if note is :ended(_, _) { open.swap_remove(id) }
      if note is :gave_up(_) { moves[id] += 1 }
      @partners[id].add_note(note, entry.node, entry.at)
    }
    :lost(id, _, move) => {
      @lost_messages += 1

      // An earlier move's handover may still be repeated, if its receipt was lost.
      if move == moves[id] { @partners[id].count_lost_handover() }
    }
    :crashed => {
      @crashes += 1
      for id, (node, call) in open {
        if node == entry.node { @partners[id].end_call(call, :cut_off, entry.at) }
      }

      open.retain((_, (node, _)) => node != entry.node)
    }
    :restarted => {}
  }
}

fn PartnerReport.add_note(edit self, note: Note, worker: Node, at_ms: Time) {
  match note {
    :ended(call, outcome) => @end_call(call, ending_of(outcome), at_ms)
    :entered(lane) => {
      reason = reason_for(@lane(), lane)
      @lanes.push(LaneChange { at_ms, lane, worker, reason })
    }
    :gave_up(_) | :adopted_handover(_) => {}
    :let_go(transfer) => @lanes.push(@change_of_worker(transfer, at_ms))
    :adopted(transfer) => @add_adoption(transfer, at_ms)
    :took_handover(carried) => @lanes[@lanes.size - 1].arrival = Arrival { at_ms, worker, carried }
  }
}

fn PartnerReport.change_of_worker(self, transfer: Transfer, at_ms: Time) -> LaneChange {
  reason: Reason = if transfer.is_home() { :went_home } else { :stood_in }
  LaneChange { at_ms, lane: @lane(), worker: :worker(transfer.from), reason }
}

// A partner that was let go may have been dealt out again since, even to the worker that it left.
fn PartnerReport.add_adoption(edit self, transfer: Transfer, at_ms: Time) {
  last = @lanes.size - 1
  left_at = if @lanes[last].is_moving() { @lanes.remove(last).at_ms } else { at_ms }
  if transfer.from == transfer.to { return }

  arrival = Arrival { at_ms, worker: :worker(transfer.to), carried: transfer.carried }
  @lanes.push(LaneChange { ..@change_of_worker(transfer, left_at), arrival })
}

fn PartnerReport.end_call(edit self, call: Call, ending: Ending, now: Time) {
  edit total = if call.lane.pool == :fast { @fast_sending_ms } else { @slow_sending_ms }
  total += now - call.started

  edit delivery = @events[call.event.number - 1]
  delivery.notifications[call.attempt - 1].ending = ending
  if ending == :accepted { delivery.delay_ms = now - delivery.published_ms }
}

fn PartnerReport.count_lost_handover(edit self) {
  edit change = @lanes[@lanes.size - 1]
  if change.is_moving() and change.reason is :struck_out | :passed_trial {
    change.lost_handovers += 1
  }
}

// Whether the partner has left one worker, and hasn't reached the next yet.
pub fn LaneChange.is_moving(self) -> Bool {
  @reason is :struck_out | :passed_trial | :stood_in | :went_home and @arrival is none
}

table ending_of(outcome: Outcome) -> Ending {
  :accepted  => :accepted
  :refused   => :refused
  :timed_out => :timed_out
}

table reason_for(from: Lane, to: Lane) -> Reason {
  _      | :fast  => :passed_trial
  _      | :trial => :cooled_down
  :trial | :slow  => :failed_trial
  _      | :slow  => :struck_out
}
