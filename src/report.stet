// Puts the program's answers into words.
import csv
import ./index { Index }
import ./passage { ChairWidth, Passage }
import ./polling { Place }
import ./source { Source }
import ./survey { Counts }

pub fn summary(counts: Counts, index_size: Int) -> Text {
  Counts { corners, segments, with_steps, unmeasured } = counts
  "corners: {corners}\n"
    + "segments: {segments} ({with_steps} with steps, {unmeasured} unmeasured)\n"
    + "index: {index_size} bytes\n"
}

pub fn answer(passage: Passage<Text>, chair: ChairWidth?) -> Text {
  var text = describe(passage) + "\n"
  if chair is some(width) {
    text.add("fits a chair of {width} mm: {verdict(passage, width)}\n")
  }

  text
}

fn describe(passage: Passage<Text>) -> Text {
  match passage {
    :same_corner => "same corner: nothing limits the width"
    :limited(:step_free(width), segment) => "{width} mm, limited by {segment}"
    :limited(:unmeasured, segment) => "no known step-free route: {segment} is unmeasured"
    :limited(:steps, segment) => "no step-free route: {segment} has steps"
    :unconnected => "no route: no sidewalks connect them"
  }
}

fn verdict(passage: Passage<Text>, chair: ChairWidth) -> Str {
  if passage.fits(chair) { "yes" } else { "no" }
}

// Returns a table of the best route to each place from the corner at position `from`.
pub fn places(reach: Index, by_name: Map<Text, Place>, from: Int, chair: ChairWidth?) -> Text {
  var heading: List<Text> = ["place", "entrance", "limit", "width_mm", "segment"]
  if chair is not none { heading.push("fits") }

  var rows = new_table(heading)
  for name, place in by_name {
    approach = place.approach(reach, from)
    rows.write_cell(name)
    rows.write_cell(approach.entrance)
    write_passage(edit rows, approach.passage)
    if chair is some(width) { rows.write_cell(verdict(approach.passage, width)) }
    rows.end_row()
  }

  rows.take_text()
}

// Returns a table of the rows in `blocks` that are cut off from their polling places.
pub fn cut_off(reach: Index, by_name: Map<Text, Place>, blocks: Source, chair: ChairWidth) -> Text {
  var rows = new_table(["block", "corner", "place", "limit", "width_mm", "segment"])
  polling.each_cut_off(blocks, reach, by_name, chair, found => {
    for cell in [found.block, found.corner, found.place] { rows.write_cell(cell) }
    match found.passage {
      some(best) => write_passage(edit rows, best)
      none => write_limit(edit rows, "unmapped")
    }

    rows.end_row()
  })

  rows.take_text()
}

fn new_table(heading: [Text]) -> csv.Writer {
  var rows = csv.Writer.for_people(',', line_ending: :lf)
  rows.write_row(heading)
  rows
}

fn write_passage(edit rows: csv.Writer, passage: Passage<Text>) {
  match passage {
    :same_corner => write_limit(edit rows, "none")
    :limited(:step_free(width), segment) => write_limit(edit rows, "width", "{width}", segment)
    :limited(:unmeasured, segment) => write_limit(edit rows, "unmeasured", segment: segment)
    :limited(:steps, segment) => write_limit(edit rows, "steps", segment: segment)
    :unconnected => write_limit(edit rows, "unconnected")
  }
}

fn write_limit(edit rows: csv.Writer, limit: Str, width: Str = "", segment: Str = "") {
  for cell in [limit, width, segment] { rows.write_cell(cell) }
}
