// A slow model of a county, written from the spec. It searches the sidewalks for each question, and
// calls nothing of the program's.
import random

pub data Walk { id: Text, from: Int, to: Int, width: Int?, steps: Int? }
pub data County { corner_count: Size, walks: List<Walk> }

// With few corners and widths, generated counties are full of ties, loops and parallel segments.
pub type SmallCorner = Int where 0 <= it < 6
pub type SmallWidth = Int where 0 <= it <= 3
pub type Finding = measured(SmallWidth) | no_width | steps_unknown(SmallWidth) | steps(SmallWidth?)

pub fn County.small(links: [(SmallCorner, SmallCorner, Finding)]) -> County {
  var county = County { corner_count: 6, walks: [] }
  for (from, to, finding) in links {
    match finding {
      :measured(width) => county.add(from, to, width, 0)
      :no_width => county.add(from, to, none, 0)
      :steps_unknown(width) => county.add(from, to, width, none)
      :steps(width) => county.add(from, to, width, 2)
    }
  }

  county
}

pub fn County.random(seed: Int, corner_count: Size, walk_count: Size, widths: Int) -> County {
  var rng = random.new(seed), county = County { corner_count, walks: [] }
  for _ in 0..walk_count {
    width: Int? = if rng.below(10) == 0 { none } else { rng.below(widths) }
    steps: Int? = if rng.below(20) == 0 { none } else { Int(rng.below(10) == 0) }
    county.add(rng.below(corner_count), rng.below(corner_count), width, steps)
  }

  county
}

pub fn County.add(edit self, from: Int, to: Int, width: Int?, steps: Int?) {
  @walks.push(Walk { id: "s{@walks.size}", from, to, width, steps })
}

pub fn County.csv(self) -> Text {
  var text = "segment,from,to,width_mm,steps\n"
  for walk in @walks {
    text.add("{walk.id},c{walk.from},c{walk.to},{cell(walk.width)},{cell(walk.steps)}\n")
  }

  text
}

fn cell(number: Int?) -> Text {
  if number is some(n) { "{n}" } else { "" }
}

pub fn County.has_corner(self, corner: Int) -> Bool {
  @walks.any(walk => walk.from == corner or walk.to == corner)
}

pub fn Walk.admits(self, chair: Int) -> Bool {
  @steps == 0 and @width is some(width) and width >= chair
}

pub fn Walk.has_steps(self) -> Bool { @steps is some(count) and count > 0 }

pub fn County.connects(self, from: Int, to: Int, may_use: fn(Walk) -> Bool) -> Bool {
  var reached = List.filled(@corner_count, false), has_grown = true
  reached[from] = true
  while has_grown {
    has_grown = false
    for walk in @walks {
      if reached[walk.from] != reached[walk.to] and may_use(walk) {
        (reached[walk.from], reached[walk.to], has_grown) = (true, true, true)
      }
    }
  }

  reached[to]
}

// Whether some route that the chair fits, and that visits no corner twice, goes along `segment`.
// This tries every route, so it's only for small counties.
pub fn County.has_route_along(self, segment: Str, from: Int, to: Int, chair: Int) -> Bool {
  @routes([from], to, chair).any(route => route.any(id => id == segment))
}

fn County.routes(self, visited: List<Int>, to: Int, chair: Int) -> List<List<Text>> {
  at = visited[visited.size - 1]
  if at == to { return [[]] }
  var routes = List<List<Text>>()
  for walk in @walks {
    if not walk.admits(chair) or (walk.from != at and walk.to != at) { continue }
    next = walk.from + walk.to - at
    if visited.has(next) { continue }
    for rest in @routes(visited + [next], to, chair) { routes.push(rest + [walk.id]) }
  }

  routes
}
