// Polling places, the best way into each, and the blocks that are cut off from theirs.
import ./damage { Damaged }
import ./index { Index }
import ./passage { ChairWidth, Passage }
import ./sheets { Sheets }
import ./source { Source }

pub data Entrance { corner: Text, position: Int }

// The entrances are sorted by their positions in the index.
pub type Place { entrances: List<Entrance> } where entrances.size > 0

pub data Approach { entrance: Str, passage: Passage<Text> }

// Reads a row for each entrance, and returns the places by name, in the order of the file.
pub fn read_places(source: Source, reach: Index) -> Map<Text, Place> {
  sheets = Sheets.divide(source)
  (place_column, corner_column) = (sheets.heading.column("place"), sheets.heading.column("corner"))

  var entrances = Map<Text, List<Entrance>>()
  for piece in sheets.pieces {
    rows = sheets.read(source, piece)
    for row in 0..rows.row_count {
      corner = rows.id(row, corner_column).text()
      position =
        reach.position(corner) else fail rows.mistake(row, "no segment ends at corner \"{corner}\"")
      entrances.get_or_insert(rows.id(row, place_column).text(), [])
        .push(Entrance { corner, position })
    }

    if rows.broken_row is some(mistake) { fail mistake }
  }

  var places = Map<Text, Place>()
  for name, unsorted in entrances {
    places[name] = Place { entrances: unsorted.sorted_by(entrance => entrance.position) }
  }

  places
}

// Returns the entrance with the best route from the corner at position `from`.
pub fn Place.approach(self, reach: Index, from: Int) -> Approach fails Damaged {
  // A longer range can't have a greater minimum, so only the nearest entrance on each side counts.
  after = @entrances.partition_point(entrance => entrance.position < from)
  nearest = @entrances[max(after - 1, 0)..min(after + 1, @entrances.size)]
  best = nearest.max_by(entrance => reach.route_rank(from, entrance.position))
    else panic("a place has an entrance")
  Approach { entrance: best.corner, passage: reach.passage(from, best.position) }
}

// `passage` is none if no segment ends at the corner, as where a block has no sidewalks at all.
pub data CutOff { block: Str, corner: Str, place: Str, passage: Passage<Text>? }

// Reads a row for each corner of each block, and passes on those from which the chair can't get
// into that block's own polling place.
pub fn each_cut_off(
  source: Source,
  reach: Index,
  places: Map<Text, Place>,
  chair: ChairWidth,
  visit: fn(CutOff),
) {
  sheets = Sheets.divide(source)
  block_column = sheets.heading.column("block")
  (corner_column, place_column) = (sheets.heading.column("corner"), sheets.heading.column("place"))

  for piece in sheets.pieces {
    rows = sheets.read(source, piece)
    for row in 0..rows.row_count {
      (block, corner) = (rows.id(row, block_column).text(), rows.id(row, corner_column).text())
      name = rows.id(row, place_column).text()
      place =
        places.get(name) else fail rows.mistake(row, "there's no polling place named \"{name}\"")
      passage = reach.position(corner).map(from => place.approach(reach, from).passage)
      if passage is some(best) and best.fits(chair) { continue }
      visit(CutOff { block, corner, place: name, passage })
    }

    if rows.broken_row is some(mistake) { fail mistake }
  }
}
