#!/usr/bin/env python3
"""Checks that no ordinary county stalls a plan.

A plan is compared with just reading the same files, so that the machine's speed doesn't matter.
"""
from counties import County, plan

MAX_RATIO = 10  # They take from 1 to 4 times as long.


def is_quick(county):
    county.write()
    reading, _, _ = plan("--budget", "0")
    seconds, _, still_cut_off = plan()
    print(f"{seconds:.2f} s, {seconds / reading:.0f} times the reading: {county}", flush=True)
    assert still_cut_off == 0
    return seconds < MAX_RATIO * reading


counties = [
    County(500, 16, narrow=0.43, bridge=2, strays=16),
    County(700, 22, unsurveyed=286, has_costs=True),
]
assert all([is_quick(county) for county in counties]), "a plan stalled"
