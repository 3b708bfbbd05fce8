# Notes

## Open questions
None.

## Rules that always hold
1. The width that I'm told is the best that any step-free route offers.
2. The segment that's named has exactly that width, and it's on such a route.
3. I'm never sent over steps, or along a segment that nobody has measured.
4. If my chair needs exactly the width that there is, it fits.
5. Every block that's cut off from its own polling place is listed, and no other.
6. A mistake in a file, or damage to the index, is reported and never becomes an answer.
7. If I do the work down to any line of a plan and build again, `cut-off` lists exactly
   `still_cut_off` rows.
8. A plan never goes over my budget, and never has a segment twice, one that already fits, or one
   whose cost is blank.
9. A plan never names a kind of work that I didn't give to `--work`.
10. `build` never destroys a file of mine that isn't an index.
11. A plan is made with all the kinds of work that I gave, and I'm told if it's made without prices.

## Other rules
- Each corner of a block is judged alone, and the block is listed once for each that's cut off.
- Every run checks the whole index, even the parts that its answer doesn't use.
- A `width` row doesn't say that an unmeasured route might be wider.
- A quoted cell may span lines, and a file needn't end with a line break. Ids match byte for byte.
- A segment can be traveled both ways. Several may join the same two corners, or a corner to itself.
- A segment's id may appear only once, since a second row could hide a narrower measurement.
- If several segments tie as the bottleneck, one is named, so widening it alone may not help. The
  order of the survey's rows doesn't change which.
- A segment with steps counts as having steps, even if its width is blank.
- A width of 0 is a measurement, and is reported as one. A chair needs at least 1 mm.
- A polling place can be reached if any of its entrances can.
- An entrance at an unknown corner, or a block with an unknown polling place, is a mistake. The first
  mistake stops the command, and no part of the report is printed.
- Spaces around a cell are ignored, including no-break and zero-width ones. So are blank rows,
  whatever their length, and even above the heading. Any other row needs a cell for each column.
- A column that's read may appear only once. Other columns may share a heading.
- Case matters in ids, but not in headings. An id can't be blank or hold a control character.
- Reports keep the order of the input. A cell that a spreadsheet would run as a formula gets a `'`.
- A large file that changes while it's being read, even by growing, is read again. If it changes three
  times, the command gives up as it does for a file that can't be read. A pipe is read only once.
- `build` replaces an ordinary file only if it's empty or begins with `STEPFRE1`, and never the
  segments. It checks just before it saves, so a mistake in the segments is reported first.
- If `--out` is `/dev/stdout` or `/dev/fd/1`, `build` prints the index alone, with no summary, whatever
  that file already holds. Any other link, even `/dev/stderr`, is judged by what it points to.
- The index's 56-bit keys allow 250 million segments, and widths up to 250 km. More is refused.
- In a plan, a segment that the chair doesn't fit needs `ramp` if it has steps, `widen` if its
  measured width is too small, and `survey` if its width or steps is blank. After that work, it fits,
  so even a `survey` line counts its rows as reconnected.
- Its `cost` is from 1 to 1,000,000,000, or blank for never. `plan` checks the cost on every row, and
  takes it as 1 if there's no such column. `build` ignores it.
- The warning that there's no such column follows the plan, even if its reader left early (exit code
  141). A run that fails gives only its error.
- `--work` takes one or more of those kinds, in lower case, joined by `+`, in any order and even twice.
  Anything else is a wrong option. The default is all three, and several `--work`s add up.
- A segment that needs any kind of work that wasn't given is left out, as if its cost were blank. Its
  cost is still checked, and step 0 still counts every cut-off row.
- Cut-off rows are a group if they have one place and the chair can get between their corners. A
  group's job is its cheapest way to any entrance. The order of the survey's rows doesn't change which.
- Each step is the whole job with the most rows in its group per unit of cost, of those that what's
  left of the budget covers. A tie goes to the group with the earliest row. All is then worked out afresh.
- `plan` reports a mistake in the segments before one in the places, and that before one in the blocks.
- A budget of 2^63 or more is refused as a wrong option, as such a chair is.
