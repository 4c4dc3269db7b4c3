#!/usr/bin/env python3
# Runs a large scenario through the built program, $PROGRAM: 500 partners with 200 events each. One
# partner in ten stalls for two minutes, messages are lost and repeated, and every node crashes.
import json
import os
import subprocess

PARTNERS, EVENTS = 500, 200


def script(partner):
    healthy = [{"accept": 20 + partner % 50}]
    outage = [{"from_ms": 10_000, "replies": ["stall"]}, {"from_ms": 130_000, "replies": healthy}]
    return [{"replies": healthy}] + (outage if partner % 10 == 0 else [])


nodes = ["outbox", "fast-1", "fast-2", "fast-3", "slow-1"]
scenario = {
    "policy": {"fast_workers": 3, "fast_senders": 16, "slow_senders": 16},
    "partners": [{"name": f"p{i}", "script": script(i)} for i in range(PARTNERS)],
    "events": [
        {"partner": f"p{i}", "invoice": f"INV-{i}", "at_ms": i, "count": EVENTS, "every_ms": 1_000}
        for i in range(PARTNERS)
    ],
    "network": {"loss_percent": 10, "duplicate_percent": 10},
    "crashes": [
        {"node": node, "at_ms": 12_000 + 3_000 * i, "for_ms": 5_000} for i, node in enumerate(nodes)
    ],
}


def run(output_format):
    command = [os.environ["PROGRAM"], "--format", output_format]
    source = json.dumps(scenario)
    return subprocess.run(command, input=source, stdout=subprocess.PIPE, text=True, check=True).stdout


assert "100,000 of 100,000 events delivered" in run("text")
assert run("trace").count(" accepted\n") == PARTNERS * EVENTS

for i, partner in enumerate(json.loads(run("json"))["partners"]):
    events = partner["events"]
    assert [event["number"] for event in events] == list(range(1, EVENTS + 1))

    sent = [notification for event in events for notification in event["notifications"]]
    times = [notification["at_ms"] for notification in sent]
    assert times == sorted(times)
    assert all((call["lane"] == "fast") == call["worker"].startswith("fast") for call in sent)

    lanes = [change["lane"] for change in partner["lanes"]]
    assert ("slow" in lanes) == (i % 10 == 0) and lanes[-1] == "fast", (partner["name"], lanes)
