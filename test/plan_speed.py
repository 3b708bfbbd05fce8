#!/usr/bin/env python3
"""Checks that no ordinary county stalls a plan.

A plan is compared with just reading the same files, so that the machine's speed doesn't matter.
"""
import random

from counties import County, plan

MAX_RATIO = 10  # They take from 1 to 4 times as long.


def is_quick(county):
    county.write()
    reading = plan("--budget 0")[0].processor_seconds
    usage, still_cut_off = plan()
    seconds = usage.processor_seconds
    print(f"{seconds:.2f} s, {seconds / reading:.0f} times the reading: {county}", flush=True)
    assert still_cut_off == 0
    return seconds < MAX_RATIO * reading


def drawn(seed):
    """A county with some of a river, rows that vote across it and an unsurveyed district."""
    rng = random.Random(seed)
    bridge = rng.choice([0, 2, 2, 3, 10])
    return County(
        side=400,
        places=rng.choice([2, 6, 12]),
        narrow=rng.choice([0, 0.3, 0.43, 0.43]),
        unsurveyed=rng.choice([0, 0, 160]) if bridge else 160,
        bridge=bridge,
        strays=rng.choice([1, 10, 100]) if bridge else 0,
        entrances=rng.choice([1, 3]),
        has_costs=rng.random() < 0.6,
        is_shuffled=rng.random() < 0.5,
    )


counties = [
    County(500, 16, narrow=0.43, bridge=2, strays=16),
    County(700, 22, unsurveyed=286, has_costs=True),
    *map(drawn, range(12)),
]
assert all([is_quick(county) for county in counties]), "a plan stalled"
