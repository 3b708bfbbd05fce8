import ./model { County, Finding, SmallCorner }
import ./survey { Survey }

type Links = List<(SmallCorner, SmallCorner, Finding)>
type SmallChair = Int where 1 <= it <= 4

fn entrance_rows(place: Str, corners: [SmallCorner]) -> Text {
  corners.map(corner => "{place},c{corner}\n").join("")
}

test "a chair gets into a place if it gets to any entrance, and then by the one that's named" (
  links: Links,
  corners: List<SmallCorner>,
  chair: SmallChair,
) {
  county = County.small(links)
  doors = corners.filter(corner => county.has_corner(corner))
  bytes = index.build(Survey.read(Source.of(county.csv().bytes))).flatten()
  reach = Index.open(Source.of(bytes))
  places = read_places(Source.of(concat(["place,corner\n", entrance_rows("Hall", doors)])), reach)
  expect places.has("Hall") == (doors.size > 0)

  hall = places.get("Hall") else return
  for from in 0..county.corner_count {
    approach = hall.approach(reach, reach.position("c{from}") else continue)
    usable = doors.filter(door => county.connects(from, door, walk => walk.admits(chair)))
    expect approach.passage.fits(chair) == (usable.size > 0)
    expect usable.is_empty() or usable.any(door => "c{door}" == approach.entrance)
  }
}

test "the blocks that are listed are those that the model can't get to their own place" (
  links: Links,
  doors: List<(SmallCorner, Bool)>,
  chair: SmallChair,
) {
  county = County.small(links)
  var places = "place,corner\n", blocks = "block,corner,place\n", expected = List<Text>()
  for name in ["Hall", "Gym"] {
    own_doors = doors
      .filter(((corner, is_hall)) => is_hall == (name == "Hall") and county.has_corner(corner))
      .map(((corner, _)) => corner)
    if own_doors.is_empty() { continue }
    places.add(entrance_rows(name, own_doors))
    for home in 0..county.corner_count {
      blocks.add("{name}{home},c{home},{name}\n")
      can_vote = own_doors.any(door => county.connects(home, door, walk => walk.admits(chair)))
      if not can_vote { expected.push("{name}{home}") }
    }
  }

  bytes = index.build(Survey.read(Source.of(county.csv().bytes))).flatten()
  reach = Index.open(Source.of(bytes))
  var listed = List<Text>()
  each_cut_off(
    Source.of(blocks.bytes),
    reach,
    read_places(Source.of(places.bytes), reach),
    chair,
    found => listed.push(found.block),
  )
  expect listed == expected
}
