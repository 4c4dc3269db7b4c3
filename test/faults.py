#!/usr/bin/env python3
# Checks that faults don't make the built program, $PROGRAM, much slower. Each run is compared with
# a like one, by the processor time that it takes.
import json
import os
import random
import resource
import subprocess

MINUTE, DAY, WEEK_MINUTES = 60_000, 86_400_000, 10_080


# Partner i has `count` events, from i times `apart_ms`.
def healthy(partners, apart_ms, count, every_ms):
    series = {"invoice": "INV-1", "count": count, "every_ms": every_ms}
    return {
        "partners": [
            {"name": f"p{i}", "script": [{"replies": [{"accept": 50}]}]} for i in range(partners)
        ],
        "events": [{"partner": f"p{i}", "at_ms": i * apart_ms, **series} for i in range(partners)],
    }


def run(scenario):
    before = resource.getrusage(resource.RUSAGE_CHILDREN)
    report = subprocess.check_output([os.environ["PROGRAM"]], input=json.dumps(scenario), text=True)
    after = resource.getrusage(resource.RUSAGE_CHILDREN)
    return after.ru_utime + after.ru_stime - before.ru_utime - before.ru_stime, report


# Returns the scenario's report. Each time is the better of two, since the machine may be busy.
def check(name, scenario, like):
    (plain, _), (seconds, report) = (min(run(each), run(each)) for each in (like, scenario))
    assert seconds <= 2 * plain, f"{name}: {seconds:.2f} s, against {plain:.2f} s"
    return report


def check_partitions(name, scenario, outages):
    parted = {**scenario, "network": {"partitions": outages}}
    return check(name, parted, {**scenario, "crashes": outages})


flaps = [{"node": "slow-1", "at_ms": i * MINUTE, "for_ms": 1_000} for i in range(WEEK_MINUTES)]
report = check_partitions("a week of partitions", healthy(40, 100, WEEK_MINUTES, MINUTE), flaps)
assert report.startswith("After 604743.954s: 403,200 of 403,200 events delivered")
assert " 100,800 lost messages" in report

# It's the same whichever nodes they cut off, whenever they are and however they overlap. Signs of
# life meet partitions too.
rng = random.Random(1)
day = healthy(40, 100, DAY // MINUTE, MINUTE)
for name, from_ms, to_ms, longest_ms in [
    ("scattered", 0, DAY, 1_000),
    ("overlapping", 0, MINUTE, MINUTE),
    ("after the run's end", 2 * DAY, 3 * DAY, DAY),
]:
    outages = [
        {
            "node": rng.choice(["outbox", "fast-1", "fast-2", "slow-1"]),
            "at_ms": rng.randint(from_ms, to_ms),
            "for_ms": rng.randint(1, longest_ms),
        }
        for _ in range(10_000)
    ]
    for policy in [{}, {"takeover_ms": 3_000}]:
        check_partitions(f"{name} partitions, with {policy}", {**day, "policy": policy}, outages)


def check_loss(name, scenario, percent):
    return check(name, {**scenario, "network": {"loss_percent": percent}}, scenario)


down = {
    **healthy(10_000, 1_000, 2, DAY),
    "policy": {"takeover_ms": 1_000},
    "crashes": [{"node": "fast-1", "at_ms": 10_000, "for_ms": DAY}],
}
report = check_loss("loss while a worker is down", down, 1)
assert report.startswith("After 96399.051s: 20,000 of 20,000 events delivered")
assert " 846 lost messages" in report
