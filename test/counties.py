"""Makes counties with rivers and unsurveyed districts, in the working folder, and times their plans."""
import random
from dataclasses import dataclass

from harness import OUTPUT, run, write

WIDE, NARROW, STAIRS, UNSURVEYED = "1500,0", "800,0", "1500,20", ","


@dataclass
class County:
    side: int  # Corners a side. Each has a block, which votes in its own precinct.
    places: int  # A side.
    narrow: float = 0  # The share of the segments that are too narrow.
    unsurveyed: int = 0  # The side of a district, in one corner of the county.
    bridge: int = 0  # If a river divides the county, how many flights of stairs each bridge has.
    strays: int = 0  # Blocks on its bank that vote across it instead.
    entrances: int = 1
    has_costs: bool = False
    is_shuffled: bool = False

    def segments(self, rng):
        for y in range(self.side):
            for x in range(self.side):
                for u, v in (x + 1, y), (x, y + 1):
                    ends = [f"c{x}-{y}", f"c{u}-{v}"]
                    if self.bridge and x < u == self.side // 2:
                        ends[1:1] = [f"deck{y}-{k}" for k in range(1, self.bridge)]
                        for k in range(self.bridge if y % 50 == 0 else 0):
                            yield f"stairs{y}-{k},{ends[k]},{ends[k + 1]},{STAIRS}"
                    elif max(u, v) < self.side:
                        found = NARROW if rng.random() < self.narrow else WIDE
                        if max(x, y) < self.unsurveyed:
                            found = UNSURVEYED
                        yield f"s{x}-{y}-{u},{ends[0]},{ends[1]},{found}"

    def blocks(self):
        side, places = self.side, self.places
        strays = {(side // 2 - 1, (2 * k + 1) * side // (2 * self.strays)) for k in range(self.strays)}
        for y in range(side):
            for x in range(side):
                precinct = places // 2 if (x, y) in strays else x * places // side
                yield f"b{x}-{y},c{x}-{y},P{precinct}-{y * places // side}"

    def doors(self):
        middles = list(enumerate((2 * k + 1) * self.side // (2 * self.places) for k in range(self.places)))
        for across, x in middles:
            for down, y in middles:
                yield from (f"P{across}-{down},c{x + k}-{y + k}" for k in range(self.entrances))

    def write(self):
        rng = random.Random(1)
        heading, segments, blocks = "segment,from,to,width_mm,steps", self.segments(rng), self.blocks()
        if self.has_costs:
            heading, segments = heading + ",cost", (f"{row},{rng.randint(100, 9000)}" for row in segments)
        if self.is_shuffled:
            blocks = sorted(blocks, key=lambda _: rng.random())
        write("segments.csv", heading, segments)
        write("places.csv", "place,corner", self.doors())
        write("blocks.csv", "block,corner,place", blocks)


def plan(options="", program=None):
    """Returns the plan's Usage, and how many rows it leaves cut off."""
    usage = run(f"plan segments.csv places.csv blocks.csv --chair 915 {options}", program)
    with open(OUTPUT) as lines:
        for line in lines:
            still_cut_off = line.rsplit(",", 1)[1]
    return usage, int(still_cut_off)
