# Notes

## Open questions
- **When is a block with several corners cut off?** The spec doesn't say. Each corner is judged by
  itself, and the block is listed once for each that's cut off, since the people who live there
  can't get round to a better corner either.
- **What does a blank `steps` cell mean?** It's taken to mean that nobody looked, so the segment
  counts as unmeasured, even if it has a width. A survey has to say 0 for "no steps".
- **Which unit?** Whole millimeters, so that comparing a chair with a width never needs rounding.
- **Does `width` have to report damage in parts of the index that it doesn't use?** Rule 6 is taken
  to mean that it does, so every run reads the whole file. Checking only what's used would need a new
  format, and might save 1.5 ms of a run's 2.5 ms on a very large county.
- **Should a line break in an ignored column be refused?** It's allowed, since notes have them. But
  a bare `"` typed as a ditto mark on two rows makes the second row part of the first one's note, so
  a segment or a cut-off block is lost with no warning. A spreadsheet never saves a file that way.
- **Should a CSV file have to end with a line break?** It needn't, since many don't. So one that's
  cut short, or half written, can pass for whole, and a last cell of `c12` can be read as `c1`.
- **Should ids that look the same be one id?** They're compared byte for byte, so `Café` with a
  combining accent is another corner than `Café` without, and the route between them is lost.
- **Should a width say that an unmeasured route might be wider?** It doesn't. A block with a 600 mm
  route and an unmeasured one is listed as `width`, with no hint that a survey might clear it.

## Rules that always hold
1. The width that I'm told is the best that any step-free route offers.
2. The segment that's named has exactly that width, and it's on such a route.
3. I'm never sent over steps, or along a segment that nobody has measured.
4. If my chair needs exactly the width that there is, it fits.
5. Every block that's cut off from its own polling place is listed, and no other.
6. A mistake in a file, or damage to the index, is reported and never becomes an answer.

## Other rules
- A segment can be traveled both ways. Several may join the same two corners, or a corner to itself.
- A segment's id may appear only once, since a second row could hide a narrower measurement.
- If several segments tie as the bottleneck, one is named, so widening it alone may not help. The
  order of the survey's rows doesn't change which.
- A segment with steps counts as having steps, even if its width is blank.
- A width of 0 is a measurement, and is reported as one. A chair needs at least 1 mm.
- A polling place can be reached if any of its entrances can.
- An entrance at an unknown corner, or a block with an unknown polling place, is a mistake. The first
  mistake stops the command, and no part of the report is printed.
- Spaces around a cell are ignored, including no-break and zero-width ones. So are blank rows,
  whatever their length, and even above the heading. Any other row needs a cell for each column.
- A column that's read may appear only once. Other columns may share a heading.
- Case matters in ids, but not in headings. An id can't be blank or hold a control character.
- Reports keep the order of the input. A cell that a spreadsheet would run as a formula gets a `'`.
- A large file that changes while it's being read, even by growing, is read again. If it changes three
  times, the command gives up as it does for a file that can't be read. A pipe is read only once.
- `build` replaces the file that `--out` names, unless that's the segments file. If it's standard
  output, `build` prints the index alone, with no summary.
- The index's 56-bit keys allow 250 million segments, and widths up to 250 km. More is refused.
