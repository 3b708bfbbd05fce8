#!/usr/bin/env python3
"""Checks that counties of 2 million corners like those in REVIEWS.md take under 20 s and 1 GB.

    slow/hard_plans.py PROGRAM
"""
import multiprocessing
import os
import sys
import tempfile
from dataclasses import replace

sys.path.insert(0, os.path.join(os.path.dirname(os.path.abspath(__file__)), "..", "test"))
from counties import County, plan

RIVER = County(1416, 44, narrow=0.43, bridge=2, strays=10)
DISTRICT = County(1415, 45, unsurveyed=578, has_costs=True)


def check(county):
    maker = multiprocessing.Process(target=county.write)  # Our own peak would count as the plan's.
    maker.start()
    maker.join()
    seconds, megabytes, still_cut_off = plan()
    print(f"{seconds:5.1f} s {megabytes:4.0f} MB: {county}", flush=True)
    assert seconds < 20 and megabytes < 1000 and still_cut_off == 0


if __name__ == "__main__":
    os.environ["PROGRAM"] = os.path.abspath(sys.argv[1])
    with tempfile.TemporaryDirectory() as folder:
        os.chdir(folder)
        for county in RIVER, replace(RIVER, strays=1), DISTRICT:
            check(county)
            check(replace(county, is_shuffled=True))
