const header = "segment,from,to,width_mm,steps\n"

fn mistake_in(text: Str) -> Text {
  _ = Survey.read(Source.of(text.bytes)) catch Mistake(e) { return "{e.line}: {e.message}" }
  "no mistake"
}

test "each kind of segment" {
  survey = Survey.read(
    Source.of("{header}d,A,B,900,0\nc,B,C,,0\nb,C,A,900,\na,A,A,900,2\ne,A,B,0,0".bytes)
  )
  expect survey.corners == ["A", "B", "C"]
  expect survey.segments == [
    Segment { id: "a", from: 0, to: 0, clearance: :steps, line: 5 },
    Segment { id: "b", from: 2, to: 0, clearance: :unmeasured, line: 4 },
    Segment { id: "c", from: 1, to: 2, clearance: :unmeasured, line: 3 },
    Segment { id: "d", from: 0, to: 1, clearance: :step_free(900), line: 2 },
    Segment { id: "e", from: 0, to: 1, clearance: :step_free(0), line: 6 },
  ]
}

test "a file as a spreadsheet saves it" {
  survey = Survey.read(
    Source.of(
      "\u{feff}Steps,Note, Width_mm ,To,From,Segment\r\n,,,,,\r\n0,ok, 915 ,\"Elm, N\", Oak ,s1\r\n".bytes
    )
  )
  expect survey.corners == ["Oak", "Elm, N"]
  expect survey.segments
    == [Segment { id: "s1", from: 0, to: 1, clearance: :step_free(915), line: 3 }]
}

test "a number that isn't plain digits is refused" {
  cell = each("-1", "+900", "91.5", "36in", "n/a", "1e3")
  expect mistake_in("{header}s,A,B,{cell},0")
    == "2: width_mm has to be a whole number or blank, not \"{cell}\""
  expect mistake_in("{header}s,A,B,900,{cell}")
    == "2: steps has to be a whole number or blank, not \"{cell}\""
}

test "the largest width" {
  expect mistake_in("{header}s,A,B,250000000,0") == "no mistake"
  expect mistake_in("{header}s,A,B,250000001,0") == "2: width_mm is too large"
  expect mistake_in("{header}s,A,B,99999999999999999999,0") == "2: width_mm is too large"
}

test "other mistakes" {
  expect mistake_in("") == "1: there's no column named segment"
  expect mistake_in("segment,from,to,width_mm\n") == "1: there's no column named steps"
  expect mistake_in("{header}s,A, ,900,0") == "2: to is blank"
  expect mistake_in("{header}s,\"A\nB\",C,900,0") == "2: from has a control character in it"
  expect mistake_in("{header}s,A,B,900,0\nt,B,C,900,0\ns,A,B,600,0")
    == "4: segment \"s\" is already on line 2"
  expect mistake_in("{header}s,A,B,900")
    == "2: a row has a different number of cells than the header"
}
