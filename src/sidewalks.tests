import ./asking { build_mistake_in, region_at }
import ./messy
import ./model { County, Finding, SmallCorner }
import ./source { PieceSize }

const header = "segment,from,to,width_mm,steps,cost\n"

fn read(text: Str, chair: ChairWidth = 915, piece_size: PieceSize = 1000) -> Sidewalks {
  Sidewalks.read(Source.of(text.bytes, piece_size), chair)
}

fn mistake_in(text: Str, piece_size: PieceSize = 1000) -> Text {
  asking.mistake_of(() => { _ = read(text, 915, piece_size) })
}

test "a cost is from 1 to a billion, or blank for never, and is 1 if there's no column" {
  text = "{header}c,A,B,1,0,1000000000\nb,B,C,1,0, \na,C,D,1,0, 01\nd,D,E,915,0,5\n"
  expect read(text).repairs.map(each => "{each.id} {each.cost}") == ["a 1", "c 1000000000"]
  expect read(text.replace("cost", "note")).repairs.map(each => each.cost) == [1, 1, 1]
}

test "any other cost is a mistake, even if the chair fits the segment, but not to build" {
  for (cell, problem) in [
    ("0", "has to be at least 1"),
    ("1000000001", "is too large"),
    ("99999999999999999999", "is too large"),
    ("-1", "has to be a whole number or blank, not \"-1\""),
    ("1.5", "has to be a whole number or blank, not \"1.5\""),
  ] {
    text = "{header}a,A,B,1,0,1\nb,A,B,{each(1, 2000)},0,{cell}\n"
    expect mistake_in(text) == "3: cost {problem}"
    expect build_mistake_in(text) == "no mistake"
  }
}

test "two columns of costs are a mistake, but not to build" {
  text = "segment,from,to,width_mm,steps,cost,Cost\na,A,B,1,0,1,2\n"
  expect mistake_in(text) == "1: two columns have the same name"
  expect build_mistake_in(text) == "no mistake"
}

test "an untidy survey has the same mistakes as build finds" (seed: u32) {
  text = messy.files(seed, 12).segments
  expect mistake_in(text, 40 + seed % 500) == build_mistake_in(text)
}

test "of two ids that are repeated, the one that build names is named" {
  text = "{header}b,A,B,1,0,1\nb,A,B,1,0,1\na,A,B,1,0,1\na,A,B,1,0,1\n"
  expect mistake_in(text, each(4, 1000)) == build_mistake_in(text)
}

test "two corners are in one region if the chair can get between them" (
  links: List<(SmallCorner, SmallCorner, Finding)>,
  a: SmallCorner,
  b: SmallCorner,
) {
  county = County.small(links)
  sidewalks = read(county.csv(), 2)
  expect (region_at(sidewalks, a) is not none) == county.has_corner(a)
  if not county.has_corner(a) { return }
  expect (region_at(sidewalks, a) == region_at(sidewalks, b))
    == county.connects(a, b, walk => walk.admits(2))
}

test "the order of the survey's rows changes no region's or repair's number" (
  links: List<(SmallCorner, SmallCorner, Finding)>,
) {
  county = County.small(links)
  backward = County { ..county, walks: county.walks.reversed() }
  (first, second) = (read(county.csv(), 2), read(backward.csv(), 2, 30))
  expect first.repairs == second.repairs
  for corner in 0..6 { expect region_at(first, corner) == region_at(second, corner) }
}
