import ./asking { build_mistake_in }
import ./passage { Passage }

const header = "segment,from,to,width_mm,steps\n"

// Builds the index, since that's how to see what a survey holds.
fn passages(text: Str, routes: [(Str, Str)]) -> List<Passage<Text>?> {
  reach = asking.opened(text)
  routes.map(((from, to)) => asking.ask(reach, from, to))
}

test "each kind of segment" {
  text = "{header}d,A,B,900,0\nc,A,C,,0\nb,D,A,900,\na,A,E,900,2\nf,A,A,900,2\ne,A,F,0,0"
  expect Survey.read(Source.of(text.bytes)).counts
    == Counts { corners: 6, segments: 6, with_steps: 2, unmeasured: 2 }
  expect passages(text, [("A", "B"), ("A", "C"), ("A", "D"), ("A", "E"), ("A", "F")]) == [
    Passage.limited(:step_free(900), "d"),
    Passage.limited(:unmeasured, "c"),
    Passage.limited(:unmeasured, "b"),
    Passage.limited(:steps, "a"),
    Passage.limited(:step_free(0), "e"),
  ]
}

test "a file as a spreadsheet saves it" {
  text =
    "\u{feff}Steps,Note, Width_mm ,To,From,Segment\r\n,,,,,\r\n0,ok, 915 ,\"Elm, N\", Oak ,s1\r\n"
  expect passages(text, [("Oak", "Elm, N")]) == [Passage.limited(:step_free(915), "s1")]
  expect build_mistake_in("{text}0,,1,a,b,s1") == "4: segment \"s1\" is already on line 3"
}

test "the segment after the most that are allowed is refused" {
  source = Source.of("{header}a,A,B,1,0\nb,A,B,1,0\n\nc,A,B,1,0\n".bytes, each(4, 1000))
  expect Survey.read(source, max_segments: 3).counts.segments == 3
  expect Survey.read(source, max_segments: 2) fails Mistake {
    line: 5,
    message: "there are too many segments",
  }
}

test "a number that isn't plain digits is refused" {
  cell = each("-1", "+900", "91.5", "36in", "n/a", "1e3")
  expect build_mistake_in("{header}s,A,B,{cell},0")
    == "2: width_mm has to be a whole number or blank, not \"{cell}\""
  expect build_mistake_in("{header}s,A,B,900,{cell}")
    == "2: steps has to be a whole number or blank, not \"{cell}\""
}

test "the largest width" {
  expect build_mistake_in("{header}s,A,B,250000000,0") == "no mistake"
  expect build_mistake_in("{header}s,A,B,250000001,0") == "2: width_mm is too large"
  expect build_mistake_in("{header}s,A,B,99999999999999999999,0") == "2: width_mm is too large"
}

test "other mistakes" {
  expect build_mistake_in("") == "1: there's no column named segment"
  expect build_mistake_in("segment,from,to,width_mm\n") == "1: there's no column named steps"
  expect build_mistake_in("{header}s,A, ,900,0") == "2: to is blank"
  expect build_mistake_in("{header}s,\"A\nB\",C,900,0") == "2: from has a control character in it"
  expect build_mistake_in("{header}s,A,B,900,0\nt,B,C,900,0\ns,A,B,600,0")
    == "4: segment \"s\" is already on line 2"
  expect build_mistake_in("{header}s,A,B,900")
    == "2: a row has a different number of cells than the header"
}

test "two corners that were left as a no-break space aren't one corner" {
  expect build_mistake_in("{header}a,A,\u{a0},900,0\nb,\u{a0},C,900,0") == "2: to is blank"
}

test "a no-break space after a segment's id doesn't hide that it's repeated" {
  expect build_mistake_in("{header}a,A,B,600,0\na\u{a0},A,B,1800,0")
    == "3: segment \"a\" is already on line 2"
}

test "a no-break space after a corner's id doesn't break the route" {
  expect passages("{header}a,A,B\u{a0},900,0\nb,B,C,1200,0", [("A", "C")])
    == [Passage.limited(:step_free(900), "a")]
}

test "a blank row needn't have a cell for each column, or come after the heading" {
  text =
    each("{header}a,A,B,900,0\n  \n", "{header},,\na,A,B,900,0\n", ",,,,\r\n{header}a,A,B,900,0\n")
  expect build_mistake_in(text) == "no mistake"
}

test "a survey may have two columns of notes" {
  expect build_mistake_in("segment,from,to,width_mm,note,steps,Note\na,A,B,900,tape,0,ramp")
    == "no mistake"
}
