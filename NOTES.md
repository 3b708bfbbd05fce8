# Notes

## Rules that always hold
1. The width that I'm told is the best that any step-free route offers.
2. The segment that's named has exactly that width, and it's on such a route.
3. I'm never sent over steps, or along a segment that nobody has measured.
4. If my chair needs exactly the width that there is, it fits.
5. Every block that's cut off from its own polling place is listed, and no other.
6. A mistake in a file, or damage to the index, is reported and never becomes an answer.
7. If I do the work down to any line of a plan and build again, `cut-off` lists exactly
   `still_cut_off` rows.
8. A plan never goes over my budget, and never has a segment twice, one that already fits, or one
   whose cost is blank.
9. A plan is made with all the kinds of work that I gave to `--work`, and never names another.
10. `build` never destroys a file of mine that isn't an index.
11. I'm told if a plan is made without prices.

## Other rules

### Reading the files
- Spaces around a cell are ignored, including no-break and zero-width ones. So are blank rows,
  whatever their length, and even above the heading. Any other row needs a cell for each column.
- Case doesn't matter in headings. A column that's read may appear only once, but others may share a
  heading.
- An id can't be blank or hold a control character. A segment's id may appear only once, since a second
  row could hide a narrower measurement.
- An entrance at an unknown corner, or a block with an unknown polling place, is a mistake.
- The first mistake stops the command. One in the index or the segments comes before one in the places,
  and that before one in the blocks. `build` reports one in the segments before it refuses to replace a
  file that isn't an index.
- A large file that changes while it's being read, even by growing, is read again. If it changes three
  times, the command gives up as it does for a file that can't be read. A pipe is read only once.

### Answers
- A segment can be traveled both ways. Several may join the same two corners, or a corner to itself.
- A segment with steps counts as having steps, even if its width is blank. A width of 0 is a
  measurement, and is reported as one.
- A `width` row doesn't say that an unmeasured route might be wider.
- If several segments tie as the bottleneck, one is named, so widening it alone may not help. The order
  of the survey's rows doesn't change which, nor which of several equally cheap jobs is planned.
- Each corner of a block is judged alone, and the block is listed once for each that's cut off.
- A plan takes a segment to fit once its work is done, so even a `survey` line counts its rows as
  reconnected.
- Reports keep the order of the input. A cell that a spreadsheet would run as a formula gets a `'`.
  `plan` then quotes the whole row, and the other reports quote it from that cell on.
- The warning that there's no `cost` column follows the plan, even if its reader left early (exit code
  141). A run that fails gives only its error.

### Options
- A chair needs at least 1 mm. A chair or a budget of 2^63 or more is a wrong option.
- `--work` takes its kinds in lower case, and one may be given twice. Anything else is a wrong option.
- `--out` can't be the segments' own file. If it's `/dev/stdout` or `/dev/fd/1`, `build` prints the index
  alone, with no summary, whatever that file already holds. Any other link, even `/dev/stderr`, is
  judged by what it points to.
