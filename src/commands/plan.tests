// `plan`'s steps, its budget and its mistakes. See costs.tests and work.tests too.
import server/scenarios { CommandResult, run_command, write_file }
import ../main { Files, demo, plan_command, prints, prints_without_costs, refuses, with_files }

test "plan takes each cost as 1 if there are none, and counts rows that it can't help"
    with scenarios {
  with_files(demo, () => {
    expect run_command(plan_command) == prints_without_costs("""
      step,place,segment,work,cost,spent,reconnected,still_cut_off
      0,,,,,,,5
      1,School,school-path,widen,1,1,1,4
      2,Library,creek-bridge,survey,1,2,1,3
      3,Hill Church,hill-stairs,ramp,1,3,1,2
      """)
    expect run_command("{plan_command} --budget 0") == prints_without_costs(
      "step,place,segment,work,cost,spent,reconnected,still_cut_off\n0,,,,,,,5"
    )
  })
}

test "plan takes the cheapest way, from the entrance outward, and never a blank cost"
    with scenarios {
  files = Files {
    segments: """
      segment,from,to,width_mm,steps,cost
      front,hall,estate,900,0,9000
      lane,hall,mill,,0,400
      alley,mill,estate,600,2,600
      cliff,hall,top,1500,40,
      estate-1,estate,estate-end,915,0,
      """,
    places: """
      place,corner
      "Town Hall, East",hall
      """,
    blocks: """
      block,corner,place
      1,mill,"Town Hall, East"
      2,top,"Town Hall, East"
      3,estate,"Town Hall, East"
      3,estate-end,"Town Hall, East"
      4,estate-end,"Town Hall, East"
      """,
  }

  with_files(files, () => {
    expect run_command(plan_command) == prints("""
      step,place,segment,work,cost,spent,reconnected,still_cut_off
      0,,,,,,,5
      1,"Town Hall, East",lane,survey,400,400,1,4
      1,"Town Hall, East",alley,ramp+widen,600,1000,3,1
      """)
  })
}

test "plan passes over a job that's above the budget, and takes one that just meets it"
    with scenarios {
  files = Files {
    segments: """
      segment,from,to,width_mm,steps,cost
      to-a,door,a,800,0,10
      to-b1,door,b1,,3,30
      to-b2,b1,b2,700,,30
      to-c,door,c,1200,,50
      to-d,door,d,0,0,55
      """,
    places: """
      place,corner
      School,door
      """,
    blocks: """
      block,corner,place
      1,d,School
      2,c,School
      3,b2,School
      4,b2,School
      5,b2,School
      6,a,School
      """,
  }

  with_files(files, () => {
    expect run_command("{plan_command} --budget 60") == prints("""
      step,place,segment,work,cost,spent,reconnected,still_cut_off
      0,,,,,,,6
      1,School,to-a,widen,10,10,1,5
      2,School,to-c,survey,50,60,1,4
      """)
    expect run_command("{plan_command} --budget 70") == prints("""
      step,place,segment,work,cost,spent,reconnected,still_cut_off
      0,,,,,,,6
      1,School,to-a,widen,10,10,1,5
      2,School,to-b1,ramp+survey,30,40,0,5
      2,School,to-b2,widen+survey,30,70,3,2
      """)
  })
}

test "plan counts other groups' rows, and works out the jobs afresh" with scenarios {
  files = Files {
    segments: """
      segment,from,to,width_mm,steps,cost
      bridge,west,east,800,0,10
      east-path,east,farm,800,0,5
      back-road,west,farm,800,0,12
      shed-path,west,shed,800,0,8
      gym-stairs,farm,gym-front,2000,5,90
      gym-side,east,gym-door,,0,40
      """,
    places: """
      place,corner
      Library,west
      Church,east
      Gym,gym-front
      Gym,gym-door
      """,
    blocks: """
      block,corner,place
      1,shed,Library
      2,farm,Library
      3,east,Library
      4,east,Library
      5,west,Church
      6,farm,Gym
      7,west,Library
      """,
  }

  with_files(files, () => {
    expect run_command(plan_command) == prints("""
      step,place,segment,work,cost,spent,reconnected,still_cut_off
      0,,,,,,,6
      1,Library,bridge,widen,10,10,3,3
      2,Library,east-path,widen,5,15,1,2
      3,Library,shed-path,widen,8,23,1,1
      4,Gym,gym-side,survey,40,63,1,0
      """)
  })
}

test "plan has only step 0 if nobody is cut off" with scenarios {
  files = Files {
    segments: """
      segment,from,to,width_mm,steps
      walk,door,a,915,0
      stairs,door,a,2000,4
      """,
    places: """
      place,corner
      School,door
      """,
    blocks: """
      block,corner,place
      1,a,School
      2,door,School
      """,
  }

  with_files(files, () => {
    expect run_command(plan_command) == prints_without_costs("""
      step,place,segment,work,cost,spent,reconnected,still_cut_off
      0,,,,,,,0
      """)
  })
}

test "plan crosses a river when that's the best job" with scenarios {
  files = Files {
    segments: """
      segment,from,to,width_mm,steps,cost
      west-1,west-door,w1,800,0,30
      west-2,w1,bank,800,0,50
      up,bank,deck,1500,20,200
      down,deck,e1,1500,20,210
      east-1,e1,east-door,800,0,40
      lane,w1,w2,,,90
      ford,w2,e1,,,600
      """,
    places: "place,corner\nWest,west-door\nEast,east-door\n",
    blocks: "block,corner,place\n1,bank,East\n2,w1,West\n3,bank,West\n4,e1,East\n5,w2,West\n",
  }

  with_files(files, () => {
    expect run_command(plan_command) == prints("""
      step,place,segment,work,cost,spent,reconnected,still_cut_off
      0,,,,,,,5
      1,West,west-1,widen,30,30,1,4
      2,East,east-1,widen,40,70,1,3
      3,West,west-2,widen,50,120,1,2
      4,West,lane,survey,90,210,1,1
      5,East,down,ramp,210,420,0,1
      5,East,up,ramp,200,620,1,0
      """)
  })
}

test "plan guards a cell that a spreadsheet would run" with scenarios {
  files = Files {
    segments: "segment,from,to,width_mm,steps\n=1,a,b,900,0\n",
    places: "place,corner\n@Hall,a\n",
    blocks: "block,corner,place\n1,b,@Hall\n",
  }

  with_files(files, () => {
    expect run_command(plan_command).stdout.lines()[2]
      == `"1","'@Hall","'=1","widen","1","1","1","0"`
  })
}

test "plan refuses what the other commands do, file by file" with scenarios {
  with_files(demo, () => {
    expect run_command("{plan_command} --budget {each("-1", "1.5", "x")}").exit_code == 2
    expect run_command("plan segments.csv places.csv blocks.csv").exit_code == 2
    expect run_command("plan segments.csv places.csv lost --chair 915")
      == CommandResult { exit_code: 2, stderr: "stepfree: \"lost\": no such file or folder\n" }

    write_file("blocks.csv", demo.blocks + "1008,main-1st,Libary\n")
    expect run_command(plan_command)
      == refuses("blocks.csv:10: there's no polling place named \"Libary\"")
    write_file("places.csv", demo.places + "School,school-jim\n")
    expect run_command(plan_command)
      == refuses("places.csv:6: no segment ends at corner \"school-jim\"")
    write_file("segments.csv", demo.segments + "main-100,a,b,900,0\n")
    expect run_command(plan_command)
      == refuses("segments.csv:13: segment \"main-100\" is already on line 2")
  })
}
