// slow-lanes [SCENARIO]
//
// Runs a scenario, and prints what happened to each partner.
import cli
import io
import json
import system
import ./report { Report }
import ./scenario { Scenario }
import ./show
import ./simulation
import ./trace

type Format = text | json | trace

// Simulates delivery workers that move slow partners to a pool of their own.
data Options {
  scenario: cli.File?,     // a JSON file, or else standard input is read
  format: Format = :text,  // json lists every event, and trace every step
  seed: Int?,              // use this seed for the network in place of the scenario's
}

Options is cli.Cli { scenario as "SCENARIO", format as "--format" }

fn read_scenario(options: Options) -> Scenario {
  reader = io.reader_or_stdin(options.scenario?.path())
  var parsed = scenario.parse(reader.read_all())
  if options.seed is some(seed) { parsed.network.seed = seed }
  parsed
}

fn output(input: Scenario, format: Format) -> Text {
  proved require scenario.due_events(input.events, input.deadline()) <= 5_000_000

  run = simulation.run(input)
  match format {
    :text => show.report_text(Report(input, run))
    :json => json.encode(Report(input, run)) + "\n"
    :trace => trace.trace_text(input, run)
  }
}

fn report_error(exit_code: u8, message: Str) -> u8 {
  io.report(exit_code, "slow-lanes: {system.unquoted_line(message)}")
}

fn main() -> u8 {
  options = cli.read<Options>("slow-lanes") catch e { return cli.report(e) }
  input = read_scenario(options) catch e {
    return match e {
      scenario.Invalid(invalid) => report_error(1, invalid.message)
      io.Error(reason) => report_error(2, "{reason}")
    }
  }

  text = output(input, options.format)
  io.with_stdout(add => add(text)) catch e {
    return report_error(3, "the output is incomplete: {e.text()}")
  }

  0
}
