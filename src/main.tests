// These tests run the real main on a simulated machine.
import server/scenarios { CommandResult, run_command, start_command }
import ./audit
import ./drawn { Delays, random_scenario, with_delays, with_takeover, with_timeouts }

const first: [u8] = embed "../examples/first.json"
const first_report: [u8] = embed "../examples/first.txt"
const outage: [u8] = embed "../examples/outage.json"
const outage_report: [u8] = embed "../examples/outage.txt"
const takeover: [u8] = embed "../examples/takeover.json"
const takeover_report: [u8] = embed "../examples/takeover.txt"

// The partner stalls, and its handover never arrives.
const stuck = """
  \{
    "partners": [\{"name": "ann", "script": [\{"replies": ["stall"]}]}],
    "events": [\{"partner": "ann", "invoice": "INV-1", "at_ms": 100, "count": 2}],
    "policy": \{"strikes": 1},
    "network": \{"min_delay_ms": 10},
    "losses": [\{"message": "handover", "partner": "ann", "count": 99}],
    "until_ms": 2500
  }
  """

fn with_tool(commands: fn()) {
  scenarios.run(main, autostart: false, files: [("outage.json", outage.utf8_lossy())], commands)
}

test "the report of the first example, which README.md shows" with scenarios {
  with_tool(() => {
    expect run_command("", input: first.utf8_lossy())
      == CommandResult { stdout: first_report.utf8_lossy() }
  })
}

test "the example's report, which only a new seed changes" with scenarios {
  with_tool(() => {
    expected = CommandResult { stdout: outage_report.utf8_lossy() }
    expect run_command("outage.json") == expected
    expect run_command("--seed 1", input: outage.utf8_lossy()) == expected
    expect run_command("outage.json --seed 2").stdout != expected.stdout
  })
}

test "the report of the example with a stand-in" with scenarios {
  with_tool(() => {
    expect run_command("", input: takeover.utf8_lossy())
      == CommandResult { stdout: takeover_report.utf8_lossy() }
  })
}

test "the command prints what the audit found" (seed: Int, delays: Delays) with scenarios {
  whole = with_delays(random_scenario(seed), delays)
  stopped = Scenario { ..whole, until_ms: simulation.run(whole).ended_at / 3 }
  with_tool(() => {
    for drawn_scenario in [whole, stopped, with_takeover(whole, seed), with_timeouts(whole, seed)] {
      expected = audit.audit(drawn_scenario)
      input = json.encode(drawn_scenario)
      expect run_command("--format json", input: input)
        == CommandResult { stdout: json.encode(expected) + "\n" }
      expect show.without_spacing(run_command("", input: input).stdout)
        == show.model_lines(expected)
    }
  })
}

test "unfinished work is reported" with scenarios {
  with_tool(() => {
    lines = run_command("", input: stuck).stdout
    expect lines.starts_with("After 2.500s: 0 of 2 events delivered, with 0 repeated")
    expect lines.contains("got its last strike; 2 handovers lost; still being handed over\n")
    expect lines.ends_with("  Not delivered: 2 events from #1, which has waited 2.400s\n")
  })
}

const accepts = `{"name": "a", "script": [{"replies": [{"accept": 50}]}]}`
const stalls = `{"name": "b", "script": [{"replies": ["stall"]}]}`

// A scenario with these other fields. There's one fast sender, and a message takes 1 ms.
fn with_fields(fields: Str, partners: Str = accepts) -> Text {
  settings = `"policy": {"fast_workers": 1, "fast_senders": 1}, "network": {"max_delay_ms": 1}`
  "\{\"partners\": [{partners}], {settings}, {fields}}"
}

test "finished work is headed by its last delivery, though the run goes on" with scenarios {
  fault = each(
    `"crashes": [{"node": "slow-1", "at_ms": 0, "for_ms": 7200000}]`,
    `"losses": [{"message": "stored", "partner": "a", "count": 100000}]`,
  )
  input = with_fields(`"events": [{"partner": "a", "invoice": ""}], ` + fault)
  with_tool(() => {
    expect run_command("", input: input).stdout.starts_with("After 0.051s: 1 of 1 event delivered")
    expect run_command("--format json", input: input).stdout.starts_with(`{"ended_ms":3600000,`)
  })
}

test "work that's partly done is headed by the run's end" with scenarios {
  events = `"events": [{"partner": "a", "invoice": ""}, {"partner": "b", "invoice": ""}]`
  with_tool(() => {
    expect run_command("", input: with_fields(events, "{accepts}, {stalls}")).stdout
      .starts_with("After 3600.000s: 1 of 2 events delivered")
  })
}

test "a report with no events is headed by the run's end" with scenarios {
  input = with_fields(`"events": [{"partner": "a", "invoice": "", "at_ms": 701}], "until_ms": 700`)
  with_tool(() => {
    expect run_command("", input: input).stdout.starts_with("After 0.700s: 0 of 0 events delivered")
  })
}

test "a series of any length runs if the run stops early" with scenarios {
  count = each(1_000_000_000, 9_000_000_000_000_000_000)
  series = `{"partner": "a", "invoice": "", "every_ms": 1000, "count": ` + "{count}}"
  with_tool(() => {
    expect run_command("", input: with_fields("\"events\": [{series}], \"until_ms\": 2500")).stdout
      .starts_with("After 2.051s: 3 of 3 events delivered")
  })
}

test "the JSON report lists every event and notification" with scenarios {
  with_tool(() => {
    report = json.parse(run_command("--format json", input: stuck).stdout)
    events = report.at("partners").item(0).at("events")
    expect events.item(0).at("notifications").item(0).json()
      == `{"at_ms":110,"worker":"fast-1","lane":"fast","ending":"timed_out"}`
    expect events.item(1).json()
      == `{"number":2,"invoice":"INV-1","published_ms":100,"notifications":[]}`
  })
}

test "the trace has a line for each step" with scenarios {
  with_tool(() => {
    expect run_command("--format trace", input: stuck).stdout.lines() == [
      "   0.100s  outbox  ann: #1 published for INV-1",
      "   0.100s  outbox  ann: #2 published for INV-1",
      "   0.110s  fast-1  ann: #1 sent, attempt 1",
      "   2.110s  fast-1  ann: #1 timed out",
      "   2.110s  fast-1  ann: entered the slow lane",
      "   2.110s  fast-1  ann: handing over 2 events from #1, 1 attempt, 2.000s of used share",
      "   2.110s  fast-1  ann: lost message (handover)",
      "   2.360s  fast-1  ann: lost message (handover)",
    ]
  })
}

// One partner, with these other settings.
fn with_settings(settings: Str) -> Text {
  events = `[{"partner": "a", "invoice": ""}]`
  "\{\"partners\": [{accepts}], \"events\": {events}, \"policy\": \{{settings}}, "
    + `"network": {"max_delay_ms": 1}}`
}

test "a setting may equal the one that limits it, but not be above it" with scenarios {
  (name, most, limit) = each(
    ("cooldown_ms", 300_000, "max_cooldown_ms"),
    ("retry_ms", 30_000, "max_retry_ms"),
    ("fast_timeout_ms", 10_000, "slow_timeout_ms"),
  )
  stderr = "slow-lanes: \"policy\": {name} is above {limit}\n"
  with_tool(() => {
    expect run_command("", input: with_settings("\"{name}\": {most + 1}"))
      == CommandResult { exit_code: 1, stderr }
    expect run_command("", input: with_settings("\"{name}\": {most}")).stdout
      .starts_with("After 0.051s: 1 of 1")
  })
}

test "a partner's name can't be blank" with scenarios {
  stderr = "slow-lanes: \"partners[0].name\": can't be blank\n"
  with_tool(() => {
    expect run_command("", input: with_settings("").replace(`"a"`, `" "`))
      == CommandResult { exit_code: 1, stderr }
  })
}

test "takeover_ms is refused outside its limits, by name" with scenarios {
  (refused, allowed) = each(
    (`"takeover_ms": 501`, `"takeover_ms": 502`),
    (`"takeover_ms": 3000, "slow_workers": 1001`, `"takeover_ms": 3000, "slow_workers": 1000`),
  )
  with_tool(() => {
    result = run_command("", input: with_settings(refused))
    expect (result.exit_code, result.stdout) == (1, "") and result.stderr.contains("takeover_ms")
    expect run_command("", input: with_settings(allowed)).stdout.starts_with("After 0.051s: 1 of 1")
  })
}

fn with_timeout(timeout: Str, settings: Str = "") -> Text {
  with_settings(settings).replace(`"script"`, "\"timeout_ms\": {timeout}, \"script\"")
}

test "timeout_ms is refused outside its limits, by name" with scenarios {
  input = each(
    with_timeout("499"),
    with_timeout("0"),
    with_timeout("1000000000001"),
    with_timeout("99999999999999999999"),
    with_timeout("500.5"),
    with_timeout(`"500"`),
    with_timeout("0", `"timely_ms": 0`),
    with_timeout("500", `"timely_ms": 501`),
  )
  with_tool(() => {
    result = run_command("", input: input)
    expect (result.exit_code, result.stdout) == (1, "")
    expect result.stderr.contains("partners[0].timeout_ms")
  })
}

test "timeout_ms is allowed at its limits" with scenarios {
  input =
    each(with_timeout("500"), with_timeout("1000000000000"), with_timeout("50", `"timely_ms": 50`))
  with_tool(() => {
    expect run_command("", input: input).stdout.starts_with("After 0.051s: 1 of 1")
  })
}

// The partner is in a call when it's sent home.
const stand_in = """
  \{
    "partners": [\{"name": "a", "script": [\{"replies": [\{"accept": 50}]}]}],
    "events": [\{"partner": "a", "invoice": "", "count": 2, "every_ms": 6990}],
    "policy": \{"takeover_ms": 3000},
    "network": \{"max_delay_ms": 1},
    "crashes": [\{"node": "fast-1", "at_ms": 10, "for_ms": 3990}]
  }
  """

test "each format names both workers of a takeover or a return, and what it carried"
    with scenarios {
  with_tool(() => {
    expect run_command("", input: stand_in).stdout.lines()[10..14] == [
      "    3.003s  fast  fast-1  fast-2 stood in",
      "    3.003s        fast-2  took over 1 event from #1, 1 attempt, 0.000s of used share",
      "    7.041s  fast  fast-2  went home to fast-1",
      "    7.042s        fast-1  took over 0 events from #3, 0 attempts, 0.050s of used share",
    ]

    lines = run_command("--format trace", input: stand_in).stdout.lines()
    expect lines.size == 12
      and [lines[3], lines[10], lines[11]] == [
        "   3.003s  fast-2  a: stood in for fast-1, and took over 1 event from #1, 1 attempt, "
          + "0.000s of used share",
        "   7.041s  fast-2  a: leaving for fast-1 with 0 events from #3, 0 attempts, "
          + "0.050s of used share",
        "   7.042s  fast-1  a: went home from fast-2, with 0 events from #3, 0 attempts, "
          + "0.050s of used share",
      ]

    report = json.parse(run_command("--format json", input: stand_in).stdout)
    expect report.at("partners").item(0).at("lanes").item(2).json()
      == `{"at_ms":7041,"lane":"fast","worker":"fast-2","reason":"went_home","lost_handovers":0,`
        + `"arrival":{"at_ms":7042,"worker":"fast-1",`
        + `"carried":{"next_event":3,"backlog":0,"attempts":0,"used_share_ms":50}}}`
  })
}

test "a run that stops in the middle of a return says so" with scenarios {
  input = stand_in.replace(`"crashes"`, `"until_ms": 7041, "crashes"`)
  with_tool(() => {
    expect run_command("", input: input).stdout
      .contains("    7.041s  fast  fast-2  left for home; still being handed over\n")
  })
}

test "an empty scenario, and each exit code" with scenarios {
  with_tool(() => {
    expect run_command("", input: `{"partners": [], "events": []}`).stdout
      == "After 0.000s: 0 of 0 events delivered, with 0 repeated notifications.\n"
        + "Faults: 0 crashes and 0 lost messages.\n"
    expect run_command("", input: `{"partners": [], "events": [{"partner": "x", "invoice": ""}]}`)
      == CommandResult {
        exit_code: 1,
        stderr: "slow-lanes: \"events[0]\": no partner is named \"x\"\n",
      }

    expect run_command("x")
      == CommandResult { exit_code: 2, stderr: "slow-lanes: \"x\": no such file or folder\n" }
    expect run_command("--format pdf").exit_code == 2
  })
}

test "a partner's name can't send codes to the terminal" with scenarios {
  format = each("text", "json", "trace")
  with_tool(() => {
    result = run_command("--format {format}", input: stuck.replace(`"ann"`, `"a\u001b[2J"`))
    expect result.exit_code == 0 and not result.stdout.has(27)
  })
}

// Changes one byte of the example, or truncates it there.
test "a damaged scenario is refused or runs" (position: u16, new_byte: u8?) {
  var input = copy outage
  index = Int(position) % input.size
  if new_byte is some(byte) { input[index] = byte } else { input.truncate(index) }
  parsed = scenario.parse(input) catch _ { return }
  expect output(parsed, :text).starts_with("After ")
}

test "a reader that goes away ends the tool with 141" with scenarios {
  with_tool(() => {
    process = start_command("outage.json")
    process.close_output()
    expect process.wait_for_exit(1m) == 141
  })
}
