import ./model { County, Finding, SmallCorner }
import ./survey { Survey }

type Links = List<(SmallCorner, SmallCorner, Finding)>
type SmallChair = Int where 1 <= it <= 4

fn entrance_rows(place: Str, corners: [SmallCorner]) -> Text {
  corners.map(corner => "{place},c{corner}\n").join("")
}

test "a chair gets into a place if it gets to any entrance, and then by the one that's named" (
  links: Links,
  corners: List<SmallCorner>,
  chair: SmallChair,
) {
  county = County.small(links)
  doors = corners.filter(corner => county.has_corner(corner))
  bytes = index.build(Survey.read(county.csv()))
  reach = Index.open(bytes)
  places = read_places("place,corner\n" + entrance_rows("Hall", doors), reach)
  expect places.has("Hall") == (doors.size > 0)

  hall = places.get("Hall") else return
  for from in 0..county.corner_count {
    approach = hall.approach(reach, reach.position("c{from}") else continue)
    usable = doors.filter(door => county.connects(from, door, walk => walk.admits(chair)))
    expect approach.passage.fits(chair) == (usable.size > 0)
    expect usable.is_empty() or usable.any(door => "c{door}" == approach.entrance)
  }
}
