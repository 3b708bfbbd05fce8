"""Makes counties like those in REVIEWS.md, in the working folder, and times $PROGRAM's plans."""
import os
import random
import subprocess
from dataclasses import dataclass

WIDE, NARROW, STAIRS, UNSURVEYED = "1500,0", "800,0", "1500,20", ","


@dataclass
class County:
    side: int  # Corners a side. Each has a block, which votes in its own precinct.
    places: int  # A side.
    narrow: float = 0  # The share of the segments that are too narrow.
    unsurveyed: int = 0  # The side of a district, in one corner of the county.
    bridge: int = 0  # If a river divides the county, how many flights of stairs each bridge has.
    strays: int = 0  # Blocks on its bank that vote across it instead.
    entrances: int = 1
    has_costs: bool = False
    is_shuffled: bool = False

    def segments(self, rng):
        for y in range(self.side):
            for x in range(self.side):
                for u, v in (x + 1, y), (x, y + 1):
                    ends = [f"c{x}-{y}", f"c{u}-{v}"]
                    if self.bridge and x < u == self.side // 2:
                        ends[1:1] = [f"deck{y}-{k}" for k in range(1, self.bridge)]
                        for k in range(self.bridge if y % 50 == 0 else 0):
                            yield f"stairs{y}-{k},{ends[k]},{ends[k + 1]},{STAIRS}"
                    elif max(u, v) < self.side:
                        found = NARROW if rng.random() < self.narrow else WIDE
                        if max(x, y) < self.unsurveyed:
                            found = UNSURVEYED
                        yield f"s{x}-{y}-{u},{ends[0]},{ends[1]},{found}"

    def blocks(self):
        side, places = self.side, self.places
        strays = {(side // 2 - 1, (2 * k + 1) * side // (2 * self.strays)) for k in range(self.strays)}
        for y in range(side):
            for x in range(side):
                precinct = places // 2 if (x, y) in strays else x * places // side
                yield f"b{x}-{y},c{x}-{y},P{precinct}-{y * places // side}"

    def doors(self):
        middles = list(enumerate((2 * k + 1) * self.side // (2 * self.places) for k in range(self.places)))
        for across, x in middles:
            for down, y in middles:
                yield from (f"P{across}-{down},c{x + k}-{y + k}" for k in range(self.entrances))

    def write(self):
        rng = random.Random(1)
        heading, segments, blocks = "segment,from,to,width_mm,steps", self.segments(rng), self.blocks()
        if self.has_costs:
            heading, segments = heading + ",cost", (f"{row},{rng.randint(100, 9000)}" for row in segments)
        if self.is_shuffled:
            blocks = sorted(blocks, key=lambda _: rng.random())
        write("segments.csv", heading, segments)
        write("places.csv", "place,corner", self.doors())
        write("blocks.csv", "block,corner,place", blocks)


def write(name, heading, rows):
    with open(name, "w") as file:
        file.write(heading + "\n")
        file.writelines(row + "\n" for row in rows)


def plan(*options):
    """Returns the processor's seconds, the megabytes, and how many rows are left cut off."""
    command = [os.environ["PROGRAM"], *"plan segments.csv places.csv blocks.csv --chair 915".split()]
    with open("plan.csv", "wb") as output:
        child = subprocess.Popen([*command, *options], stdout=output, stderr=subprocess.DEVNULL)
        _, status, usage = os.wait4(child.pid, 0)
    assert status == 0, f"plan's status was {status}"
    with open("plan.csv") as lines:
        for line in lines:
            still_cut_off = line.rsplit(",", 1)[1]
    return usage.ru_utime + usage.ru_stime, usage.ru_maxrss / 1024, int(still_cut_off)
