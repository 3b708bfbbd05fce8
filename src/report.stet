// Puts the program's answers into words.
import csv
import masks
import ./damage { Damaged }
import ./id { Buffer, Id }
import ./id_table { IdTable }
import ./passage { ChairWidth, Passage }
import ./plan { Plan }
import ./polling { Approaches }
import ./survey { Counts }

pub fn summary(counts: Counts, index_size: Int) -> Text {
  Counts { corners, segments, with_steps, unmeasured } = counts
  "corners: {corners}\n"
    + "segments: {segments} ({with_steps} with steps, {unmeasured} unmeasured)\n"
    + "index: {index_size} bytes\n"
}

pub fn answer(passage: Passage<Text>, chair: ChairWidth?) -> Text {
  var text = describe(passage) + "\n"
  if chair is some(width) {
    text.add("fits a chair of {width} mm: {verdict(passage, width)}\n")
  }

  text
}

fn describe(passage: Passage<Text>) -> Text {
  match passage {
    :same_corner => "same corner: nothing limits the width"
    :limited(:step_free(width), segment) => "{width} mm, limited by {segment}"
    :limited(:unmeasured, segment) => "no known step-free route: {segment} is unmeasured"
    :limited(:steps, segment) => "no step-free route: {segment} has steps"
    :unconnected => "no route: no sidewalks connect them"
  }
}

fn verdict<Name>(passage: Passage<Name>, chair: ChairWidth) -> Str {
  claim (result == "yes") == passage.fits(chair)

  if passage.fits(chair) { "yes" } else { "no" }
}

pub const cut_off_heading = "block,corner,place,limit,width_mm,segment\n"

// Returns a table of the best route to each place.
pub simd fn places(found: Approaches, chair: ChairWidth?) -> Buffer fails Damaged {
  names = found.places.names.ids
  var table = Buffer(names.end() + 40 * names.count), at: Size = 0
  table.extend("place,entrance,limit,width_mm,segment")
  table.extend(if chair is none { "\n" } else { ",fits\n" })
  for k, passage in found.passages {
    ids = [names.id(at), found.places.corner(found.entrances[k])]
    fits = chair.map(width => verdict(passage, width))
    match passage {
      :limited(clearance, segment) =>
        add_row(edit table, ids, Passage.limited(clearance, segment.whole()), fits)
      :same_corner => add_row(edit table, ids, Passage<Id>.same_corner, fits)
      :unconnected => add_row(edit table, ids, Passage<Id>.unconnected, fits)
    }

    at = names.after(at)
  }

  table
}

pub fn plan_table(plan: Plan, place_names: IdTable) -> Text {
  var names = List<Text>()
  place_names.ids.each((_, name) => names.push(name.text()))

  var table = csv.Writer.for_people(',', line_ending: :lf)
  table.write_row([
    "step", "place", "segment", "work", "cost", "spent", "reconnected", "still_cut_off",
  ])
  table.write_row(["0", "", "", "", "", "", "", "{plan.cut_off_today}"])
  for line in plan.lines {
    table.write_row([
      "{line.step}",
      names[line.place],
      line.repair.id,
      line.repair.work.text(),
      "{line.repair.cost}",
      "{line.spent}",
      "{line.reconnected}",
      "{line.still_cut_off}",
    ])
  }

  table.take_text()
}

// Adds a row of the ids, the passage and any verdict. There's no passage from an unmapped corner.
pub inline fn add_row<n>(
  edit table: Buffer,
  ids: [Id; n],
  passage: Passage<Id>?,
  verdict: Str? = none,
) fails Damaged {
  claim never panics

  start = table.size
  var are_plain = true
  for k in 0..n {
    are_plain &= is_plain(ids[k])
    table.add_id(ids[k])
    table.extend(",")
  }

  if passage is some(:limited(:step_free(width), _)) {
    table.extend("width,")
    add_number(edit table, width)
    table.extend(",")
  } else {
    table.extend(limit(passage))
    table.extend(",,")
  }

  if passage is some(:limited(_, segment)) {
    are_plain &= is_plain(segment)
    table.add_id(segment)
  }

  if verdict is some(word) {
    table.extend(",")
    table.extend(word)
  }

  table.extend("\n")
  if not are_plain {
    table.truncate(start)
    table.extend(escaped_row(ids, passage, verdict))
  }
}

// Whether an id is sure to need neither quotes nor a guard against being run as a formula.
inline fn is_plain(id: Id) -> Bool {
  for at in 0..id.size by 32 {
    block = id.padded[at..at + 32]
    words = masks.bitmask_x32(k => is_letter_or_digit(block[k]))
    hyphens_after_words = masks.bitmask_x32(k => block[k] == '-') & (words <<% 1)
    others = ~(words | hyphens_after_words | masks.bitmask_x32(k => is_joiner(block[k])))
    if others.trailing_zeros() < min(id.size - at, 32) { return false }
  }

  // The library quotes a cell that starts with ID, which Excel would take for another format.
  starts_well =
    is_letter_or_digit(id.padded[0]) and not (id.padded[0] == 'I' and id.padded[1] == 'D')
  id.size > 0 and starts_well and id.padded[id.size - 1] != ' '
}

inline fn is_letter_or_digit(byte: u8) -> Bool { ((byte | 0x20) -% 'a' < 26) | (byte -% '0' < 10) }

// A space, an underscore, a period or a slash.
inline fn is_joiner(byte: u8) -> Bool { (byte == ' ') | (byte == '_') | (byte -% '.' < 2) }

inline fn add_number(edit table: Buffer, number: Size) {
  claim table.bytes() == (old table).bytes() + "{number}"

  if number >= 10_000 { return table.extend("{number}") }
  spec before = table.bytes()
  size = 1 + Int(number >= 10) + Int(number >= 100) + Int(number >= 1000)
  digits =
    number / 1000 + ((number / 100 % 10) << 8) + ((number / 10 % 10) << 16) + ((number % 10) << 24)
  table.add(size, (edit room) => room.store_le32(0, u32((digits + 0x3030_3030) >> (32 - 8 * size))))
  prove table.bytes()[..before.size] == before
  prove table.bytes()[before.size..] == "{number}" by { cases size }
}

fn escaped_row(ids: [Id], passage: Passage<Id>?, verdict: Str?) -> Text fails Damaged {
  var row = csv.Writer.for_people(',', line_ending: :lf)
  for id in ids { row.write_cell(id.text()) }
  row.write_cell(limit(passage))
  row.write_cell(if passage is some(:limited(:step_free(width), _)) { "{width}" } else { "" })
  if passage is some(:limited(_, segment)) {
    row.write_cell(segment.bytes().utf8() else fail Damaged {})
  } else {
    row.write_cell("")
  }

  if verdict is some(word) { row.write_cell(word) }
  row.take_text()
}

fn limit(passage: Passage<Id>?) -> Str {
  match passage else return "unmapped" {
    :same_corner => "none"
    :limited(:step_free(_), _) => "width"
    :limited(:unmeasured, _) => "unmeasured"
    :limited(:steps, _) => "steps"
    :unconnected => "unconnected"
  }
}
