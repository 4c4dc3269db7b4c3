#!/usr/bin/env python3
# Checks that faults don't make the built program, $PROGRAM, much slower. Each run is compared with
# like ones, by the processor time that it takes.
import random

from timing import timed_run

MINUTE, DAY, WEEK_MINUTES = 60_000, 86_400_000, 10_080


# Partner i has `count` events, from i times `apart_ms`.
def healthy(partners, apart_ms, count, every_ms):
    series = {"invoice": "INV-1", "count": count, "every_ms": every_ms}
    return {
        "partners": [
            {"name": f"p{i}", "script": [{"replies": [{"accept": 50}]}]} for i in range(partners)
        ],
        "events": [{"partner": f"p{i}", "at_ms": i * apart_ms, **series} for i in range(partners)],
    }


# The better of two runs, since the machine may be busy.
def best(scenario):
    return min(timed_run(scenario), timed_run(scenario))


# The scenario may take twice as long as the others together. Returns its report.
def check(name, scenario, *others):
    (seconds, report), plain = best(scenario), sum(best(other)[0] for other in others)
    assert seconds <= 2 * plain, f"{name}: {seconds:.2f} s, against {plain:.2f} s"
    return report


def check_partitions(name, scenario, outages):
    parted = {**scenario, "network": {"partitions": outages}}
    return check(name, parted, {**scenario, "crashes": outages})


flaps = [{"node": "slow-1", "at_ms": i * MINUTE, "for_ms": 1_000} for i in range(WEEK_MINUTES)]
report = check_partitions("a week of partitions", healthy(40, 100, WEEK_MINUTES, MINUTE), flaps)
assert report.startswith("After 604743.954s: 403,200 of 403,200 events delivered")
assert " 100,800 lost messages" in report

# It's the same whichever nodes they cut off, whenever they are and however they overlap. Signs of
# life meet partitions too.
rng = random.Random(1)
day = healthy(40, 100, DAY // MINUTE, MINUTE)
for name, from_ms, to_ms, longest_ms in [
    ("scattered", 0, DAY, 1_000),
    ("overlapping", 0, MINUTE, MINUTE),
    ("after the run's end", 2 * DAY, 3 * DAY, DAY),
]:
    outages = [
        {
            "node": rng.choice(["outbox", "fast-1", "fast-2", "slow-1"]),
            "at_ms": rng.randint(from_ms, to_ms),
            "for_ms": rng.randint(1, longest_ms),
        }
        for _ in range(10_000)
    ]
    for policy in [{}, {"takeover_ms": 3_000}]:
        check_partitions(f"{name} partitions, with {policy}", {**day, "policy": policy}, outages)


def lossy(scenario, percent):
    return {**scenario, "network": {**scenario.get("network", {}), "loss_percent": percent}}


down = {
    **healthy(10_000, 1_000, 2, DAY),
    "policy": {"takeover_ms": 1_000},
    "crashes": [{"node": "fast-1", "at_ms": 10_000, "for_ms": DAY}],
}
report = check("loss while a worker is down", lossy(down, 1), down)
assert report.startswith("After 96399.051s: 20,000 of 20,000 events delivered")
assert " 846 lost messages" in report

# Loss costs no more for many idle partners than for one, so long as it moves none of them. Here
# each pool has at most one worker in reach, which heavy loss often makes silent.
one = healthy(1, 0, 2, 2 * DAY)
many = {**one, "partners": healthy(5_000, 0, 1, 0)["partners"]}
for fast_workers, slow_workers, node, is_crash in [
    (2, 1, "fast-1", True),
    (2, 1, "fast-2", False),
    (1, 2, "slow-1", False),
    (1, 1, "slow-1", True),
    (1, 1, None, True),
]:
    outages = [{"node": node, "at_ms": 0, "for_ms": 3 * DAY}] if node else []
    faults = {"crashes": outages} if is_crash else {"network": {"partitions": outages}}
    policy = {"takeover_ms": 1_000, "fast_workers": fast_workers, "slow_workers": slow_workers}
    crowded, sparse = ({**each, **faults, "policy": policy} for each in (many, one))
    for percent in [1, 40]:
        name = f"{percent}% loss, with {node or 'nobody'} out"
        check(name, lossy(crowded, percent), crowded, lossy(sparse, percent))
