#!/usr/bin/env python3
# Checks that nothing in the built program, $PROGRAM, gets much slower when a backlog is long. Each
# run is compared with a plain one of the same size, by the processor time that it takes.
import json
import os
import resource
import subprocess

EVENTS = 200_000
HEALTHY = [{"accept": 100}]
FLAPPING = [{"accept": 600}] * 3 + HEALTHY * 20


def seconds_for(replies, **fields):
    scenario = {
        "partners": [{"name": "ann", "script": [{"replies": replies}]}],
        "events": [{"partner": "ann", "invoice": "INV-1", "count": EVENTS}],
        "until_ms": 10**12,
        **fields,
    }
    before = resource.getrusage(resource.RUSAGE_CHILDREN)
    report = subprocess.check_output([os.environ["PROGRAM"]], input=json.dumps(scenario), text=True)
    after = resource.getrusage(resource.RUSAGE_CHILDREN)
    assert f"{EVENTS:,} of {EVENTS:,} events delivered" in report
    return after.ru_utime + after.ru_stime - before.ru_utime - before.ru_stime


plain = seconds_for(HEALTHY)


def check(name, replies, **fields):
    seconds = seconds_for(replies, **fields)
    assert seconds <= 8 * plain, f"{name}: {seconds:.2f} s, against {plain:.2f} s for a plain run"


check("moves", FLAPPING)
