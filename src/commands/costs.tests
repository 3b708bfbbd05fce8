// The `cost` column, and `plan`'s warning if there's none.
import server/scenarios { run_command, start_command }
import ../main {
  Files, demo, no_costs, plan_command, prints, prints_without_costs, refuses, with_files,
}

test "a mistaken cost stops plan, but not build" with scenarios {
  files = Files {
    segments: """
      segment,from,to,width_mm,steps,cost
      walk,door,a,1500,0,$1200
      lane,a,b,800,0,300
      """,
    places: """
      place,corner
      School,door
      """,
    blocks: """
      block,corner,place
      1,b,School
      """,
  }

  with_files(files, () => {
    expect run_command(plan_command)
      == refuses("segments.csv:2: cost has to be a whole number or blank, not \"$1200\"")
    expect run_command("build segments.csv --out town.index")
      == prints("corners: 3\nsegments: 2 (0 with steps, 0 unmeasured)\nindex: 101 bytes")
  })
}

fn town_priced_under(heading: Str) -> Files {
  Files {
    segments: "segment,from,to,width_mm,steps,{heading}\n"
      + "stoop,door,a,1200,2,5000\nneck,door,b,800,0,70\n",
    places: "place,corner\nSchool,door\n",
    blocks: "block,corner,place\n1,a,School\n2,b,School\n",
  }
}

test "plan says that it found no costs, if they're headed cost_usd" with scenarios {
  with_files(town_priced_under("cost_usd"), () => {
    expect run_command("{plan_command} --budget 100") == prints_without_costs("""
      step,place,segment,work,cost,spent,reconnected,still_cut_off
      0,,,,,,,2
      1,School,stoop,ramp,1,1,1,1
      2,School,neck,widen,1,2,1,0
      """)
  })
}

test "whatever the heading and options, a plan either has the prices or says that it hasn't"
    with scenarios {
  with_files(town_priced_under(each("cost", " COST ", "costs", "unit cost", "price", "")), () => {
    is_priced = run_command(plan_command).stdout.contains(",5000,")
    for options in ["", "--budget 0", "--budget 100", "--work survey", "--chair 800"] {
      result = run_command("{plan_command} {options}")
      expect result.exit_code == 0 and result.stderr == if is_priced { "" } else { no_costs }
    }
  })
}

test "costs that are all blank or all 1, or no rows, aren't a missing column" with scenarios {
  rows = each("", "ab,a,b,1,0,\n", "ab,a,b,1,0,1\n")
  files = Files {
    segments: "segment,from,to,width_mm,steps,cost\n{rows}",
    places: "place,corner\n",
    blocks: "block,corner,place\n",
  }

  with_files(files, () => {
    expect run_command(plan_command)
      == prints("step,place,segment,work,cost,spent,reconnected,still_cut_off\n0,,,,,,,0")
  })
}

test "a reader that takes only part of a plan is still told of no costs" with scenarios {
  with_files(demo, () => {
    process = start_command(plan_command)
    process.close_output()
    expect process.wait_for_exit(1m) == 141 and process.stderr() == no_costs
  })
}
