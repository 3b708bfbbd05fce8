// Puts the program's modules together on text, where main does so on files.
import ./builder
import ./cut_off
import ./id { Buffer }
import ./index { Index }
import ./key
import ./passage { ChairWidth, Passage }
import ./polling { Approaches, Listing }
import ./repair { Work, all_work }
import ./sheet { Mistake }
import ./sidewalks { Sidewalks }
import ./source { PieceSize, Source }
import ./survey { Survey }
import ./sweep
import ./town { PlaceRegions, Town }
import ./trial { Trial, chair }

pub fn built(segments: Str, piece_size: PieceSize = 100_000) -> List<u8> {
  builder.build(Survey.read(Source.of(segments.bytes, piece_size)), piece_size / 50)
}

pub fn opened(segments: Str) -> Index { Index.open(Source.of(built(segments))) }

// Looks up any two corners in a loaded index, as `cut-off` does for a row. `width` doesn't go this
// way, but by `sweep.between`, which sweep.tests and report.tests try.
pub fn ask(reach: Index, from: Str, to: Str) -> Passage<Text>? {
  (a, b) = (Buffer.of(from), Buffer.of(to))
  positions = reach.positions_of([a.whole(), b.whole()])
  (start, end) = (try positions[0], try positions[1])
  rank = if start == end {
    key.same_corner
  } else {
    reach.barriers(Int.max_value()).worst(start, end)
  }

  reach.passage(rank).renamed(segment => {
    var id = Buffer()
    reach.add_segment_id(segment, edit id)
    id.whole().text()
  })
}

pub fn approaches(
  bytes: [u8],
  places: Str,
  from: Str,
  piece_size: PieceSize = 100_000,
) -> Approaches {
  listing = Listing.read(Source.of(places.bytes, piece_size))
  sweep.with_index(
    Source.of(bytes, piece_size),
    (edit pass) => polling.approaches(edit pass, listing, from),
  )
}

pub fn cut_off_table(
  bytes: [u8],
  places: Str,
  rows: Str,
  chair_width: ChairWidth,
  piece_size: PieceSize = 100_000,
) -> Text {
  reach = Index.open(Source.of(bytes, piece_size))
  located = cut_off.locate_places(reach, Listing.read(Source.of(places.bytes, piece_size)))
  table = cut_off.list(Source.of(rows.bytes, piece_size), reach, located, chair_width)
  table.map(piece => piece.whole().text()).join("")
}

// Builds the trial's index, and counts the rows that `cut-off` lists.
pub fn cut_off_count(trial: Trial) -> Int {
  table = cut_off_table(built(trial.segments()), trial.places(), trial.blocks(), chair)
  table.lines().size - 1
}

// Reads the trial's three files as `plan` does.
pub fn read_for_plan(trial: Trial, allowed: Work = all_work) -> (Sidewalks, Town) {
  sidewalks = Sidewalks.read(Source.of(trial.segments().bytes), chair, allowed)
  places = PlaceRegions.locate(sidewalks, Listing.read(Source.of(trial.places().bytes)))
  today = Town.read(Source.of(trial.blocks().bytes, 50), sidewalks, places)
  (sidewalks, today)
}

// Returns the region of one of a model's corners, before any work.
pub fn region_at(sidewalks: Sidewalks, corner: Int) -> u32? {
  sidewalks.region_of(Buffer.of("c{corner}").whole())
}

// Returns the line and the message of the mistake that `read` finds.
pub fn mistake_of<E>(read: fn() fails E | Mistake) -> Text {
  read() catch Mistake(e) { return "{e.line}: {e.message}" }
  "no mistake"
}

pub fn build_mistake_in(segments: Str) -> Text {
  mistake_of(() => { _ = Survey.read(Source.of(segments.bytes)) })
}
