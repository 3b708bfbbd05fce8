#!/usr/bin/env python3
"""Checks that two counties of 2 million corners are each planned in under 20 s and 1 GB.

A few blocks of one vote across a river, and a sixth of the other is unsurveyed.

    slow/hard_plans.py PROGRAM
"""
import multiprocessing
import os
import sys
import tempfile
from dataclasses import replace

sys.path.insert(0, os.path.join(os.path.dirname(os.path.abspath(__file__)), "..", "test"))
from counties import County, plan

RIVER = County(1416, 44, narrow=0.43, bridge=2, strays=10)
DISTRICT = County(1415, 45, unsurveyed=578, has_costs=True)


def check(county, program):
    maker = multiprocessing.Process(target=county.write)  # Our own peak would count as the plan's.
    maker.start()
    maker.join()
    usage, still_cut_off = plan(program=program)
    seconds, megabytes = usage.processor_seconds, usage.megabytes
    print(f"{seconds:5.1f} s {megabytes:4.0f} MB: {county}", flush=True)
    assert seconds < 20 and megabytes < 1000 and still_cut_off == 0


if __name__ == "__main__":
    program = os.path.abspath(sys.argv[1])
    with tempfile.TemporaryDirectory() as folder:
        os.chdir(folder)
        for county in RIVER, replace(RIVER, strays=1), DISTRICT:
            check(county, program)
            check(replace(county, is_shuffled=True), program)
