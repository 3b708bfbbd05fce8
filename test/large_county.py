#!/usr/bin/env python3
"""Runs each command of $PROGRAM on a grid of corners, prints the times and checks the answers.

The argument is the length of the grid's side. It writes its files in the working folder.
"""
import csv
import os
import random
import sys

from harness import ERRORS, OUTPUT, crlf_row, read, run, write

SIDE = int(sys.argv[1]) if len(sys.argv) > 1 else 500
CORNERS = SIDE * SIDE
CHAIR = 915
rng = random.Random(1)


def answer(command):
    print(f"{command.split()[0]}: {run(command).seconds:.3f} s")
    return read(OUTPUT)


def random_segment(a, b):
    width = None if rng.random() < 0.05 else rng.randrange(600, 2400)
    return (a, b, width, int(rng.random() < 0.03))


def regions(chair):
    """Labels the corners, so that two have one label if the chair can get between them."""
    labels = [None] * CORNERS
    for start in range(CORNERS):
        pending = [start]
        while pending:
            corner = pending.pop()
            if labels[corner] is None:
                labels[corner] = start
                pending.extend(to for to, width in neighbors[corner] if width >= chair)
    return labels


def check_bottleneck(segment, width):
    assert segments[int(segment[1:])][2:] == (int(width), 0), (segment, width)


def read_table(output):
    rows = list(csv.DictReader(output.splitlines()))
    for row in rows:
        if row["limit"] == "width":
            check_bottleneck(row["segment"], row["width_mm"])
    return rows


segments = [random_segment(c, c + 1) for c in range(CORNERS) if (c + 1) % SIDE]
segments += [random_segment(c, c + SIDE) for c in range(CORNERS - SIDE)]
doors = [rng.sample(range(CORNERS), 2) for _ in range(SIDE)]
blocks = [(rng.randrange(CORNERS), rng.randrange(SIDE)) for _ in range(CORNERS // 4)]

write("segments.csv", "segment,from,to,width_mm,steps",
      (crlf_row(f"s{n}", f"c{a}", f"c{b}", *found) for n, (a, b, *found) in enumerate(segments)))
write("places.csv", "place,corner",
      (crlf_row(f"p{n}", f"c{door}") for n, pair in enumerate(doors) for door in pair))
write("blocks.csv", "block,corner,place",
      (crlf_row(n, f"c{corner}", f"p{place}") for n, (corner, place) in enumerate(blocks)))

neighbors = [[] for _ in range(CORNERS)]
for a, b, width, steps in segments:
    if width is not None and steps == 0:
        neighbors[a].append((b, width))
        neighbors[b].append((a, width))
region = regions(CHAIR)


def can_enter(corner, place):
    return any(region[corner] == region[door] for door in doors[place])


print(answer("build segments.csv --out index"), end="")
assert os.path.getsize("index") < 16 * CORNERS

rows = read_table(answer(f"cut-off index places.csv blocks.csv --chair {CHAIR}"))
expected = [n for n, block in enumerate(blocks) if not can_enter(*block)]
assert expected and [int(row["block"]) for row in rows] == expected

home, away = SIDE + 1, CORNERS - SIDE - 2
rows = read_table(answer(f"places index places.csv c{home} --chair {CHAIR}"))
assert [row["fits"] == "yes" for row in rows] == [can_enter(home, place) for place in range(SIDE)]

width, segment = answer(f"width index c{home} c{away}").strip().split(" mm, limited by ")
check_bottleneck(segment, width)
exact, wider = regions(int(width)), regions(int(width) + 1)
assert exact[home] == exact[away] and wider[home] != wider[away]

# A large index is never in memory all at once, but damage to any part of it is still reported.
with open("index", "rb") as file:
    good = file.read()
for at in range(8, len(good), len(good) // 20):
    with open("damaged", "wb") as file:
        file.write(good[:at] + bytes([good[at] ^ 4]) + good[at + 1:])
    run("width damaged c0 c1", exit_code=1)
    assert read(OUTPUT) == "" and "is damaged" in read(ERRORS)
