#!/usr/bin/env python3
"""Plans for towns of 100,000 corners with $PROGRAM, prints the times and checks the plans.

About a sixth of each town is cut off. It writes its files in the working folder.
"""
import csv
import heapq
import random
from fractions import Fraction

from harness import OUTPUT, crlf_row, read, run, write

SIDE = 317
CORNERS = SIDE * SIDE
DISTRICT_SIDE = 120
PLACES = 4
CHAIR = 915
MAX_SECONDS = 60  # They take a second or two, so this only catches a change in how the time grows.
# The width and steps of segments that widening alone won't mend.
OTHER_WORK = [(CHAIR, 2), (CHAIR - 1, 2), (None, 0), (CHAIR - 1, None)]
GRID = [(c, c + 1) for c in range(CORNERS) if (c + 1) % SIDE]
GRID += [(c, c + SIDE) for c in range(CORNERS - SIDE)]
rng = random.Random(1)


def answer(command):
    run(command, max_seconds=MAX_SECONDS)
    return read(OUTPUT)


# A segment is (from, to, whether the chair fits it, cost).
def patchy(a, b):
    return (a, b, rng.random() < 0.535, None if rng.random() < 0.03 else rng.randint(100, 9000))


def is_in_district(corner):
    return max(divmod(corner, SIDE)) < DISTRICT_SIDE


def behind_a_costly_bridge(a, b):
    if is_in_district(a) != is_in_district(b):
        return (a, b, False, 10**9)
    return (a, b, not is_in_district(a) and rng.random() < 0.7, rng.randint(1, 3))


def write_survey(segments, done=(), order=None, blanks_need_other_work=False):
    def row(n):
        a, b, fits, cost = segments[n]
        if blanks_need_other_work and cost is None and not fits:
            return crlf_row(f"s{n}", f"c{a}", f"c{b}", *OTHER_WORK[n % len(OTHER_WORK)], 1)
        return crlf_row(f"s{n}", f"c{a}", f"c{b}", CHAIR if fits or n in done else CHAIR - 1, 0, cost)

    rows = map(row, order or range(len(segments)))
    write("segments.csv", "segment,from,to,width_mm,steps,cost", rows)


def best_job(segments, done, doors, blocks):
    """Works out every group's job afresh. Returns the best one's place, cost and corners."""
    neighbors = [[] for _ in range(CORNERS)]
    for n, (a, b, fits, cost) in enumerate(segments):
        price = 0 if fits or n in done else cost
        if price is not None:
            neighbors[a].append((b, price))
            neighbors[b].append((a, price))

    regions = {}
    for start in range(CORNERS):
        pending = [start]
        while pending:
            corner = pending.pop()
            if corner not in regions:
                regions[corner] = start
                pending.extend(to for to, price in neighbors[corner] if price == 0)

    costs = [{} for _ in doors]
    for place, own in enumerate(doors):
        frontier = sorted((0, door) for door in own)
        while frontier:
            cost, corner = heapq.heappop(frontier)
            if corner not in costs[place]:
                costs[place][corner] = cost
                for to, price in neighbors[corner]:
                    if to not in costs[place]:
                        heapq.heappush(frontier, (cost + price, to))

    groups = {}
    for corner, place in blocks:
        if costs[place].get(corner):
            groups[regions[corner], place] = groups.get((regions[corner], place), 0) + 1
    if not groups:
        return None
    region, place = max(groups, key=lambda key: Fraction(groups[key], costs[key[1]][key[0]]))
    return f"p{place}", costs[place][region], {c for c in regions if regions[c] == region}


def check(make_segment):
    segments = [make_segment(a, b) for a, b in GRID]
    outside = [c for c in range(CORNERS) if not is_in_district(c)]
    doors = [rng.sample(outside, 3) for _ in range(PLACES)]
    blocks = [(rng.randrange(CORNERS), rng.randrange(PLACES)) for _ in range(CORNERS)]
    write_survey(segments)
    write("places.csv", "place,corner",
          (crlf_row(f"p{n}", f"c{c}") for n, own in enumerate(doors) for c in own))
    write("blocks.csv", "block,corner,place",
          (crlf_row(n, f"c{c}", f"p{p}") for n, (c, p) in enumerate(blocks)))

    command = f"plan segments.csv places.csv blocks.csv --chair {CHAIR}"
    seconds = run(command, max_seconds=MAX_SECONDS).seconds
    output = read(OUTPUT)
    lines = list(csv.DictReader(output.splitlines()))
    print(f"{make_segment.__name__}: {lines[0]['still_cut_off']} rows cut off, {seconds:.2f} s")
    assert int(lines[0]["still_cut_off"]) > CORNERS / 7

    numbers = [int(line["segment"][1:]) for line in lines[1:]]
    assert len(set(numbers)) == len(numbers)
    assert all(segments[n][2:] == (False, int(line["cost"])) for n, line in zip(numbers, lines[1:]))

    budget = int(lines[len(lines) // 3]["spent"]) - 1
    limited = list(csv.DictReader(answer(f"{command} --budget {budget}").splitlines()))
    assert 0 < sum(int(line["cost"]) for line in limited[1:]) <= budget

    write_survey(segments, order=rng.sample(range(len(segments)), len(segments)))
    assert answer(command) == output

    if any(cost is None for *_, cost in segments):
        write_survey(segments, blanks_need_other_work=True)
        assert answer(f"{command} --work widen") == output != answer(command)

    for count in [0, len(numbers) // 2, len(numbers)]:
        write_survey(segments, set(numbers[:count]))
        answer("build segments.csv --out index")
        listed = answer(f"cut-off index places.csv blocks.csv --chair {CHAIR}").count("\n") - 1
        assert listed == int(lines[count]["still_cut_off"])

    for step in [lines[len(lines) // 4]["step"], max(lines[1:], key=lambda line: int(line["cost"]))["step"]]:
        job = [k for k, line in enumerate(lines[1:]) if line["step"] == step]
        place, cost, corners = best_job(segments, set(numbers[:job[0]]), doors, blocks)
        assert (lines[1 + job[0]]["place"], sum(segments[numbers[k]][3] for k in job)) == (place, cost)
        assert corners & set(segments[numbers[job[-1]]][:2])
    assert best_job(segments, set(numbers), doors, blocks) is None


check(patchy)
check(behind_a_costly_bridge)
