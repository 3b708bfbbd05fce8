# Notes

## Open questions
- **When is a block with several corners cut off?** The spec doesn't say. Each corner is judged by
  itself, and the block is listed once for each that's cut off, since the people who live there
  can't get round to a better corner either.
- **What does a blank `steps` cell mean?** It's taken to mean that nobody looked, so the segment
  counts as unmeasured, even if it has a width. A survey has to say 0 for "no steps".
- **Which unit?** Whole millimeters, so that comparing a chair with a width never needs rounding.

## Rules that always hold
1. The width that I'm told is the best that any step-free route offers.
2. The segment that's named has exactly that width, and it's on such a route.
3. I'm never sent over steps, or along a segment that nobody has measured.
4. If my chair needs exactly the width that there is, it fits.
5. Every block that's cut off from its own polling place is listed, and no other.
6. A mistake in a file, or damage to the index, is reported and never becomes an answer.
