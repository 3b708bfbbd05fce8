// `plan --work`.
import server/scenarios { CommandResult, run_command }
import ../main { Files, demo, plan_command, prints, prints_without_costs, refuses, with_files }

test "--work leaves out the other kinds, but step 0 counts every row" with scenarios {
  with_files(demo, () => {
    expect run_command("{plan_command} --work ramp") == prints_without_costs("""
      step,place,segment,work,cost,spent,reconnected,still_cut_off
      0,,,,,,,5
      1,Hill Church,hill-stairs,ramp,1,1,1,4
      """)
  })
}

test "--work takes a dearer way if it has to, and keeps to the budget" with scenarios {
  files = Files {
    segments: """
      segment,from,to,width_mm,steps,cost
      front,hall,estate,800,0,100
      terrace,hall,mill,1500,3,300
      mill-steps,mill,estate,915,2,400
      lane,hall,farm,,0,50
      yard,hall,barn,1200,1,20
      barn-path,barn,orchard,700,0,20
      chapel-steps,hall,chapel,2000,6,250
      """,
    places: """
      place,corner
      Hall,hall
      """,
    blocks: """
      block,corner,place
      1,estate,Hall
      2,estate,Hall
      3,estate,Hall
      4,farm,Hall
      5,orchard,Hall
      6,chapel,Hall
      """,
  }

  with_files(files, () => {
    expect run_command("{plan_command} --work ramp") == prints("""
      step,place,segment,work,cost,spent,reconnected,still_cut_off
      0,,,,,,,6
      1,Hall,terrace,ramp,300,300,0,6
      1,Hall,mill-steps,ramp,400,700,3,3
      2,Hall,chapel-steps,ramp,250,950,1,2
      """)
    expect run_command("{plan_command} --work ramp --budget 699") == prints("""
      step,place,segment,work,cost,spent,reconnected,still_cut_off
      0,,,,,,,6
      1,Hall,chapel-steps,ramp,250,250,1,5
      """)
  })
}

const town_with_a_stile = Files {
  segments: """
    segment,from,to,width_mm,steps,cost
    stile,door,a,600,2,90
    gate,a,b,914,0,10
    stoop,door,c,1000,1,60
    track,door,d,,,5
    """,
  places: """
    place,corner
    School,door
    """,
  blocks: """
    block,corner,place
    1,d,School
    2,c,School
    3,b,School
    4,b,School
    """,
}

test "--work takes its kinds in any order, even twice, and all three are the default"
    with scenarios {
  with_files(town_with_a_stile, () => {
    expect run_command("{plan_command} --work widen+ramp") == prints("""
      step,place,segment,work,cost,spent,reconnected,still_cut_off
      0,,,,,,,4
      1,School,stile,ramp+widen,90,90,0,4
      1,School,gate,widen,10,100,2,2
      2,School,stoop,ramp,60,160,1,1
      """)
    expect run_command(plan_command + each(" --work survey+ramp+widen+ramp", "")) == prints("""
      step,place,segment,work,cost,spent,reconnected,still_cut_off
      0,,,,,,,4
      1,School,track,survey,5,5,1,3
      2,School,stile,ramp+widen,90,95,0,3
      2,School,gate,widen,10,105,2,1
      3,School,stoop,ramp,60,165,1,0
      """)
  })
}

// The stile would still stop the chair after either half of its work, so rule 7 keeps it out.
test "--work leaves out a segment that needs another kind too" with scenarios {
  with_files(town_with_a_stile, () => {
    expect run_command("{plan_command} --work widen+survey") == prints("""
      step,place,segment,work,cost,spent,reconnected,still_cut_off
      0,,,,,,,4
      1,School,track,survey,5,5,1,3
      """)
    expect run_command("{plan_command} --work ramp") == prints("""
      step,place,segment,work,cost,spent,reconnected,still_cut_off
      0,,,,,,,4
      1,School,stoop,ramp,60,60,1,3
      """)
  })
}

test "--work gives only step 0 if it can help nobody" with scenarios {
  files = Files {
    segments: """
      segment,from,to,width_mm,steps,cost
      walk,door,a,915,0,
      neck,a,b,800,0,40
      lane,a,c,1200,,30
      """,
    places: """
      place,corner
      School,door
      """,
    blocks: """
      block,corner,place
      1,a,School
      2,b,School
      3,c,School
      """,
  }

  with_files(files, () => {
    expect run_command("{plan_command} --work ramp") == prints("""
      step,place,segment,work,cost,spent,reconnected,still_cut_off
      0,,,,,,,2
      """)
  })
}

test "a mistaken cost stops plan, even on a row that --work leaves out" with scenarios {
  files = Files {
    segments: "segment,from,to,width_mm,steps,cost\nstoop,door,a,1200,2,500\nlane,door,b,800,0,0\n",
    places: "place,corner\nSchool,door\n",
    blocks: "block,corner,place\n1,a,School\n",
  }

  with_files(files, () => {
    expect run_command("{plan_command} --work ramp")
      == refuses("segments.csv:3: cost has to be at least 1")
  })
}

const town_with_each_need = Files {
  segments: """
    segment,from,to,width_mm,steps,cost
    stile,door,a,600,2,90
    gate,door,b,914,0,10
    stoop,door,c,1000,1,60
    old-stairs,door,d,,4,5
    """,
  places: "place,corner\nSchool,door\n",
  blocks: "block,corner,place\n1,a,School\n2,b,School\n3,c,School\n4,d,School\n",
}

test "two --works add up, and the first is checked too" with scenarios {
  with_files(town_with_each_need, () => {
    expect run_command("{plan_command} --work ramp --work widen") == prints("""
      step,place,segment,work,cost,spent,reconnected,still_cut_off
      0,,,,,,,4
      1,School,gate,widen,10,10,1,3
      2,School,stoop,ramp,60,70,1,2
      3,School,stile,ramp+widen,90,160,1,1
      """)
    expect run_command("{plan_command} --work ramp") == prints("""
      step,place,segment,work,cost,spent,reconnected,still_cut_off
      0,,,,,,,4
      1,School,stoop,ramp,60,60,1,3
      """)
    expect run_command("{plan_command} --work bogus --work widen")
      == run_command("{plan_command} --work bogus")
  })
}

type Word = ramp | widen | survey | bogus

// Each word after the first either joins the --work before it or starts another.
test "however the words are divided among --works, it's as if one had them all" (
  first: Word,
  rest: List<(Word, Bool)>,
) with scenarios {
  with_files(town_with_each_need, () => {
    var divided = Text(first.name), joined = Text(first.name)
    for (word, is_another) in rest.first_items(3) {
      divided.add(if is_another { " --work {word.name}" } else { "+{word.name}" })
      joined.add("+{word.name}")
    }

    expect run_command("{plan_command} --work {divided}")
      == run_command("{plan_command} --work {joined}")
  })
}

test "any other value of --work is a wrong option" with scenarios {
  with_files(demo, () => {
    message = "--work has to be one or more of ramp, widen and survey, joined by + (see --help)"
    for kinds in [
      "ramps", "", "+", "+ramp", "ramp+", "ramp++widen", "Ramp", "ramp,widen", "ramp widen",
      " ramp", "ramp+pave",
    ] {
      expect run_command("{plan_command} --work '{kinds}'")
        == CommandResult { exit_code: 2, stderr: "stepfree: {message}\n" }
    }
  })
}

test "plan's help has --work, with an example" with scenarios {
  with_files(demo, () => {
    expect run_command("plan --help").stdout
      .contains("--work KINDS  plan only these kinds of work, as in ramp or widen+ramp")
  })
}
