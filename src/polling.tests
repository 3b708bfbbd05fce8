import ./asking
import ./model { County, Finding, SmallCorner }

type Links = List<(SmallCorner, SmallCorner, Finding)>
type SmallChair = Int where 1 <= it <= 4

fn entrance_rows(place: Str, corners: [SmallCorner]) -> Text {
  corners.map(corner => "{place},c{corner}\n").join("")
}

test "a chair gets into a place if it gets to any entrance, and then by the one that's named" (
  links: Links,
  corners: List<SmallCorner>,
  chair: SmallChair,
) {
  county = County.small(links)
  doors = corners.filter(corner => county.has_corner(corner))
  bytes = asking.built(county.csv())
  for from in 0..county.corner_count {
    if not county.has_corner(from) { continue }
    found = asking.approaches(bytes, "place,corner\n" + entrance_rows("Hall", doors), "c{from}")
    expect found.passages.size == Int(doors.size > 0)

    passage = found.passages.first() else continue
    entrance = found.places.corner(found.entrances[0]).text()
    usable = doors.filter(door => county.connects(from, door, walk => walk.admits(chair)))
    expect passage.fits(chair) == (usable.size > 0)
    expect usable.is_empty() or usable.any(door => "c{door}" == entrance)
  }
}

test "the blocks that are listed are those that the model can't get to their own place" (
  links: Links,
  doors: List<(SmallCorner, Bool)>,
  chair: SmallChair,
) {
  county = County.small(links)
  var places = "place,corner\n", blocks = "block,corner,place\n", expected = List<Text>()
  for name in ["Hall", "Gym"] {
    own_doors = doors
      .filter(((corner, is_hall)) => is_hall == (name == "Hall") and county.has_corner(corner))
      .map(((corner, _)) => corner)
    if own_doors.is_empty() { continue }
    places.add(entrance_rows(name, own_doors))
    for home in 0..county.corner_count {
      blocks.add("{name}{home},c{home},{name}\n")
      can_vote = own_doors.any(door => county.connects(home, door, walk => walk.admits(chair)))
      if not can_vote { expected.push("{name}{home}") }
    }
  }

  table = asking.cut_off_table(asking.built(county.csv()), places, blocks, chair)
  expect table.lines()[1..].map(row => copy row.cut(',').0) == expected
}
