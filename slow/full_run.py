#!/usr/bin/env python3
"""Times a very large county's full run, for each program that's named, and compares their output.

    slow/full_run.py FOLDER PROGRAM...

The county's files (260 MB) are made in FOLDER, unless they're there already.
"""
import hashlib
import multiprocessing
import os
import random
import sys

sys.path.insert(0, os.path.join(os.path.dirname(os.path.abspath(__file__)), "..", "test"))
from harness import OUTPUT, run, write

SIDE = 1415
BLOCKS = 500_000
PLACES_ACROSS, PLACES_DOWN = 50, 40
CHAIRS = [760, 915, 1220, 1525]
STANDARD_WIDTHS = [915, 1220, 1525, 1830]
QUESTIONS = 200


def corner(avenue, street):
    return f"ave{avenue}-st{street}"


def segment_rows(rng):
    ends = [(a, s, a + 1, s) for a in range(SIDE - 1) for s in range(SIDE)]
    ends += [(a, s, a, s + 1) for a in range(SIDE) for s in range(SIDE - 1)]
    rng.shuffle(ends)
    for number, (a, s, b, t) in zip(rng.sample(range(len(ends)), len(ends)), ends):
        width = rng.choice(STANDARD_WIDTHS) if rng.random() < 0.6 else rng.randint(500, 2400)
        if rng.random() < 0.1:
            width = ""
        steps = rng.randint(1, 12) if rng.random() < 0.05 else 0
        yield f"SW-{number:07},{corner(a, s)},{corner(b, t)},{width},{steps}"


def place_rows(rng):
    for x in range(PLACES_ACROSS):
        for y in range(PLACES_DOWN):
            a, s = int((x + 0.5) * SIDE / PLACES_ACROSS), int((y + 0.5) * SIDE / PLACES_DOWN)
            for door in rng.sample(range(4), rng.randint(1, 3)):
                yield f"Precinct {x * PLACES_DOWN + y},{corner(a + door // 2, s + door % 2)}"


def block_rows(rng):
    for number, cell in enumerate(rng.sample(range((SIDE - 1) ** 2), BLOCKS)):
        a, s = divmod(cell, SIDE - 1)
        place = a * PLACES_ACROSS // SIDE * PLACES_DOWN + s * PLACES_DOWN // SIDE
        for side in range(4):
            yield f"B{number:06},{corner(a + side // 2, s + side % 2)},Precinct {place}"


def make_county():
    rng = random.Random(1)
    write("segments.csv", "segment,from,to,width_mm,steps", segment_rows(rng))
    write("places.csv", "place,corner", place_rows(rng))
    write("blocks.csv", "block,corner,place", block_rows(rng))


def stages():
    rng = random.Random(2)

    def anywhere():
        return corner(rng.randrange(SIDE), rng.randrange(SIDE))

    yield "build", ["build segments.csv --out index"]
    for chair in CHAIRS:
        yield f"cut-off {chair}", [f"cut-off index places.csv blocks.csv --chair {chair}"]
    yield "width", [f"width index {anywhere()} {anywhere()}" for _ in range(QUESTIONS)]
    yield "places", [f"places index places.csv {anywhere()} --chair 915" for _ in range(QUESTIONS)]
    for chair in CHAIRS[1:]:
        yield f"plan {chair}", [f"plan segments.csv places.csv blocks.csv --chair {chair}"]


def add_file(digest, name):
    with open(name, "rb") as file:
        while piece := file.read(1 << 16):
            digest.update(piece)


def full_run(program):
    """Returns a digest of the index and of every answer."""
    print(program)
    digest, total = hashlib.sha256(), 0
    for name, commands in stages():
        costs = []
        for command in commands:
            costs.append(run(command, program))
            add_file(digest, OUTPUT)
            os.remove(OUTPUT)
        seconds, _, megabytes = zip(*costs)
        total += sum(seconds)
        print(f"  {name:13}{sum(seconds):7.3f} s {max(megabytes):5.0f} MB")
    print(f"  {'in all':13}{total:7.3f} s")
    add_file(digest, "index")
    return digest.digest()


if __name__ == "__main__":
    folder, *programs = map(os.path.abspath, sys.argv[1:])
    os.makedirs(folder, exist_ok=True)
    os.chdir(folder)
    if not os.path.exists("blocks.csv"):
        maker = multiprocessing.Process(target=make_county)  # This keeps our own peak low.
        maker.start()
        maker.join()
    assert len(set(map(full_run, programs))) == 1, "the programs disagree"
