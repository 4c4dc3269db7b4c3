#!/usr/bin/env python3
# Checks that nothing in the built program, $PROGRAM, gets much slower when a backlog is long. Each
# run is compared with a plain one of the same size, by the processor time that it takes.
from timing import timed_run

EVENTS = 200_000
HEALTHY = [{"accept": 100}]
FLAPPING = [{"accept": 600}] * 3 + HEALTHY * 20


def seconds_for(replies, **fields):
    scenario = {
        "partners": [{"name": "ann", "script": [{"replies": replies}]}],
        "events": [{"partner": "ann", "invoice": "INV-1", "count": EVENTS}],
        "until_ms": 10**12,
        **fields,
    }
    seconds, report = timed_run(scenario)
    assert f"{EVENTS:,} of {EVENTS:,} events delivered" in report
    return seconds


plain = seconds_for(HEALTHY)


def check(name, replies, **fields):
    seconds = seconds_for(replies, **fields)
    assert seconds <= 8 * plain, f"{name}: {seconds:.2f} s, against {plain:.2f} s for a plain run"


def crashes(node):
    return [{"node": node, "at_ms": 2_000 * i, "for_ms": 10} for i in range(10_000)]


def losses(message):
    return [{"message": message, "partner": "ann", "count": 20_000}]


# These are all the steps that can be repeated while the backlog stays long.
check("retries", [{"refuse": 100}] + HEALTHY * 3)
check("crashes of a worker", HEALTHY, crashes=crashes("fast-1"))
check("crashes of the outbox", HEALTHY, crashes=crashes("outbox"), losses=losses("events"))
check("repeated offers", HEALTHY, losses=losses("stored"))
check("lost handovers", [{"accept": 600}], losses=losses("handover"))
check("repeated handovers", [{"accept": 600}], losses=losses("receipt"))
check("moves", FLAPPING)
