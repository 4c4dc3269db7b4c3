#!/usr/bin/env python3
# Runs the most workers that takeover_ms allows through the built program, $PROGRAM. Every fast
# worker crashes or is cut off in turn. One run loses and repeats messages, and the other has more
# events at the latest time that's allowed.
import json
import os
import subprocess

WORKERS, PARTNERS, EVENTS = 1_000, 2_000, 15

# From the highest number, or each deal would go to the next worker that's already down.
faults = [
    {"node": f"fast-{WORKERS - i}", "at_ms": 50 * i, "for_ms": 20_000} for i in range(WORKERS)
]
series = [
    {"partner": f"p{i}", "invoice": "INV-1", "at_ms": i, "count": EVENTS, "every_ms": 8_000}
    for i in range(PARTNERS)
]


def check(events, network):
    scenario = {
        "policy": {"takeover_ms": 3_000, "fast_workers": WORKERS, "slow_workers": WORKERS},
        "partners": [
            {"name": f"p{i}", "script": [{"replies": [{"accept": 400}]}]} for i in range(PARTNERS)
        ],
        "events": events,
        "crashes": faults[::2],
        "network": {"partitions": faults[1::2], **network},
    }
    command = [os.environ["PROGRAM"], "--format", "json"]
    report = json.loads(subprocess.check_output(command, input=json.dumps(scenario), text=True))

    for i, partner in enumerate(report["partners"]):
        assert len(partner["events"]) == len(events) // PARTNERS - 1 + EVENTS
        assert all("delay_ms" in event for event in partner["events"])

        # No two calls overlap, even on different workers.
        sent = [call for event in partner["events"] for call in event["notifications"]]
        assert all(b["at_ms"] - a["at_ms"] >= 400 for a, b in zip(sent, sent[1:]))

        # Each change of worker starts where the one before ended, and the last ends at home.
        home, changes = f"fast-{i % WORKERS + 1}", partner["lanes"][1:]
        assert changes[0]["reason"] == "stood_in" and changes[-1]["reason"] == "went_home"
        arrivals = [change["arrival"]["worker"] for change in changes]
        assert [change["worker"] for change in changes] + [home] == [home] + arrivals


check(series, {"loss_percent": 5, "duplicate_percent": 5})

last = [{"partner": f"p{i}", "invoice": "INV-2", "at_ms": 10**12} for i in range(PARTNERS)]
check(series + last, {})
