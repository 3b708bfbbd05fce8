// What a segment or a route offers a wheelchair, and whether a chair fits it.
must not panic

// The index keeps a width and a segment's number in one 56-bit key, which leaves room for 250 km.
pub const max_width = 250_000_000

// Both are in millimeters. A segment of width 0 was measured, and is blocked.
pub type Width = Int where 0 <= it <= max_width
pub type ChairWidth = Int where it >= 1

// What the survey found on one segment. Only a measured, step-free segment has a width.
pub type Clearance = steps | unmeasured | step_free(Width)

// Either argument is none if the survey left it blank.
pub fn Clearance.of(width: Width?, step_count: Size?) -> Clearance {
  claim (result is :step_free(_)) == (width is not none and step_count == 0)
  claim if result is :step_free(found) { width == found }
  claim (result is :steps) == (step_count is some(count) and count > 0)

  match (width, step_count) {
    (_, some(count)) if count > 0 => :steps
    (some(measured), some(_)) => :step_free(measured)
    else => :unmeasured
  }
}

// The best route between two corners. `limited` has the worst segment on that route, by its
// number or its id.
pub type Passage<Name> = same_corner | limited(Clearance, segment: Name) | unconnected

pub inline fn Passage.renamed<Name, New, E>(self, rename: fn(Name) -> New fails E) -> Passage<New>
    fails E {
  match self {
    :same_corner => :same_corner
    :limited(clearance, segment) => :limited(clearance, rename(segment))
    :unconnected => :unconnected
  }
}

// Whether two passages are the same, apart from how they name the segment.
pub spec fn Passage.is_like<Name, Other>(self, other: Passage<Other>) -> Bool {
  match self {
    :same_corner => other is :same_corner
    :limited(clearance, _) => other is :limited(same, _) and same == clearance
    :unconnected => other is :unconnected
  }
}

pub fn Passage.fits(self, chair: ChairWidth) -> Bool {
  match self {
    :same_corner => true
    :limited(:step_free(width), _) => chair <= width
    :limited(:steps | :unmeasured, _) | :unconnected => false
  }
}

// A chair gets past a bottleneck exactly when the survey says that it has no steps, and gives it
// at least the width that the chair needs.
pub proof fn fits_only_what_was_measured(
  width: Width?,
  step_count: Size?,
  segment: Text,
  chair: ChairWidth,
) {
  claim Passage.limited(Clearance.of(width, step_count), segment).fits(chair)
    == (step_count == 0 and width is some(measured) and measured >= chair)
  claim not Passage<Text>.unconnected.fits(chair)
}

test "a chair that needs exactly the width fits, and one a millimeter wider doesn't" {
  passage = Passage.limited(:step_free(815), "gate")
  expect passage.fits(814) and passage.fits(815) and not passage.fits(816)
}

test "a blank is never taken for good news" {
  expect Clearance.of(none, 0) == :unmeasured
  expect Clearance.of(2000, none) == :unmeasured
  expect Clearance.of(none, 2) == :steps
  expect Clearance.of(2000, 1) == :steps
}
