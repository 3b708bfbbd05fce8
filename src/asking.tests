// Runs the program's commands on text, as main does on files.
import ./builder
import ./cut_off
import ./id { Buffer }
import ./index { Index }
import ./key
import ./passage { ChairWidth, Passage }
import ./polling { Approaches, Listing }
import ./sidewalks { Sidewalks }
import ./source { PieceSize, Source }
import ./survey { Survey }
import ./sweep
import ./town { PlaceRegions, Town }

pub fn built(segments: Str, piece_size: PieceSize = 100_000) -> List<u8> {
  builder.build(Survey.read(Source.of(segments.bytes, piece_size)), piece_size / 50)
}

pub fn opened(segments: Str) -> Index { Index.open(Source.of(built(segments))) }

pub fn ask(reach: Index, from: Str, to: Str) -> Passage<Text>? {
  (a, b) = (Buffer.of(from), Buffer.of(to))
  positions = reach.positions_of([a.whole(), b.whole()])
  (start, end) = (try positions[0], try positions[1])
  rank = if start == end {
    key.same_corner
  } else {
    reach.barriers(Int.max_value()).worst(start, end)
  }

  reach.passage(rank).renamed(segment => {
    var id = Buffer()
    reach.add_segment_id(segment, edit id)
    id.whole().text()
  })
}

pub fn approaches(
  bytes: [u8],
  places: Str,
  from: Str,
  piece_size: PieceSize = 100_000,
) -> Approaches {
  listing = Listing.read(Source.of(places.bytes, piece_size))
  sweep.with_index(
    Source.of(bytes, piece_size),
    (edit pass) => polling.approaches(edit pass, listing, from),
  )
}

pub fn cut_off_table(
  bytes: [u8],
  places: Str,
  rows: Str,
  chair: ChairWidth,
  piece_size: PieceSize = 100_000,
) -> Text {
  reach = Index.open(Source.of(bytes, piece_size))
  located = cut_off.locate_places(reach, Listing.read(Source.of(places.bytes, piece_size)))
  table = cut_off.list(Source.of(rows.bytes, piece_size), reach, located, chair)
  table.map(piece => piece.whole().text()).join("")
}

pub fn town_of(sidewalks: Sidewalks, places: Str, rows: Str) -> Town {
  located = PlaceRegions.locate(sidewalks, Listing.read(Source.of(places.bytes)))
  Town.read(Source.of(rows.bytes, 50), sidewalks, located)
}
