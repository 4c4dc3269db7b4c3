// Writes a run's journal as text, a line for each entry.
import printf
import ./protocol { Node, Note, PartnerId }
import ./scenario { Scenario }
import ./show
import ./simulation { Happening, Run }

pub fn trace_text(scenario: Scenario, run: Run) -> Text {
  names = scenario.partners.map(partner => partner.name)
  var text = ""
  for entry in run.journal {
    what = printf.replace_control_chars(describe(entry.happening, names))
    text.add("{show.seconds(entry.at).pad_start(9)}  {entry.node.text().pad_end(6)}  {what}\n")
  }

  text
}

fn describe(happening: Happening, names: [Text]) -> Text {
  match happening {
    :published(id, event) => "{names[id]}: #{event.number} published for {event.invoice}"
    :called(call) => "{names[call.partner]}: #{call.event.number} sent, attempt {call.attempt}"
    :noted(id, note) => "{names[id]}: {describe_note(note)}"
    :lost(id, kind, _) => "{names[id]}: lost message ({kind.name})"
    :crashed => "crashed"
    :restarted => "restarted"
  }
}

fn describe_note(note: Note) -> Text {
  match note {
    :ended(call, outcome) => "#{call.event.number} {outcome.name.replace("_", " ")}"
    :entered(lane) => "entered the {lane.name} lane"
    :gave_up(carried) => "handing over {show.carried_words(carried)}"
    :took_handover(carried) => "took over {show.carried_words(carried)}"
    :let_go(change) =>
      "leaving for {Node.worker(change.to)} with {show.carried_words(change.carried)}"
    :adopted(change) => {
      carried = show.carried_words(change.carried)
      if not change.is_home() {
        return "stood in for {Node.worker(change.home)}, and took over {carried}"
      }

      from = if change.from == change.home { "" } else { " from {Node.worker(change.from)}" }
      "went home{from}, with {carried}"
    }
    :adopted_handover(from) => "took on the handover that {Node.worker(from)} was sending"
  }
}
