// Puts the program's answers into words.
import ./passage { ChairWidth, Passage }
import ./survey { Survey }

pub fn summary(survey: Survey, index_size: Size) -> Text {
  unmeasured = survey.segments.count(segment => segment.clearance is :unmeasured)
  with_steps = survey.segments.count(segment => segment.clearance is :steps)
  "corners: {survey.corners.size}\n"
    + "segments: {survey.segments.size} ({with_steps} with steps, {unmeasured} unmeasured)\n"
    + "index: {index_size} bytes\n"
}

pub fn answer(passage: Passage, chair: ChairWidth?) -> Text {
  var text = describe(passage) + "\n"
  if chair is some(width) {
    text.add("fits a chair of {width} mm: {verdict(passage, width)}\n")
  }

  text
}

fn describe(passage: Passage) -> Text {
  match passage {
    :same_corner => "same corner: nothing limits the width"
    :limited(:step_free(width), segment) => "{width} mm, limited by {segment}"
    :limited(:unmeasured, segment) => "no known step-free route: {segment} is unmeasured"
    :limited(:steps, segment) => "no step-free route: {segment} has steps"
    :unconnected => "no route: no sidewalks connect them"
  }
}

fn verdict(passage: Passage, chair: ChairWidth) -> Str {
  if passage.fits(chair) { "yes" } else { "no" }
}
