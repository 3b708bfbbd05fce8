// These tests run the real main on a simulated machine, with the files in demo/.
import file_details
import server/scenarios {
  CommandResult, check_all_or_nothing, check_concurrent, main_host, read_file, read_file_bytes,
  run_command, start_command, write_file,
}

const segments: Str = embed "../demo/segments.csv"
const places: Str = embed "../demo/places.csv"
const blocks: Str = embed "../demo/blocks.csv"
const resurvey = "segment,from,to,width_mm,steps\nnew,elm-1st,main-1st,2000,0\n"

// Runs a test's commands on a machine where the demo's index has been built.
fn with_town(scene: fn()) {
  scenarios.run(
    main,
    autostart: false,
    files: [
      ("segments.csv", segments),
      ("places.csv", places),
      ("blocks.csv", blocks),
      ("resurvey.csv", resurvey),
    ],
    () => {
      expect run_command("build segments.csv --out town").exit_code == 0
      scene()
    },
  )
}

fn prints(lines: Str) -> CommandResult { CommandResult { stdout: "{lines}\n" } }

fn refuses(message: Str) -> CommandResult {
  CommandResult { exit_code: 1, stderr: "stepfree: {message}\n" }
}

test "build says what it read" with scenarios {
  with_town(() => {
    size = read_file_bytes("town")?.size else panic("the index was saved")
    expect run_command("build segments.csv -o again")
      == prints("corners: 12\nsegments: 11 (2 with steps, 1 unmeasured)\nindex: {size} bytes")
  })
}

test "width gives each kind of answer" with scenarios {
  with_town(() => {
    expect run_command("width town elm-1st main-1st") == prints("915 mm, limited by second-100")
    expect run_command("width town elm-1st main-1st --chair 915")
      == prints("915 mm, limited by second-100\nfits a chair of 915 mm: yes")
    expect run_command("width town elm-1st main-1st --chair 916")
      == prints("915 mm, limited by second-100\nfits a chair of 916 mm: no")
    expect run_command("width town creek-end main-1st --chair 1")
      == prints("no known step-free route: creek-bridge is unmeasured\nfits a chair of 1 mm: no")
    expect run_command("width town creek-end hill-top")
      == prints("no step-free route: hill-stairs has steps")
    expect run_command("width town farm-north main-1st")
      == prints("no route: no sidewalks connect them")
    expect run_command("width town hill-top hill-top --chair 900")
      == prints("same corner: nothing limits the width\nfits a chair of 900 mm: yes")
  })
}

test "places gives the best way into each" with scenarios {
  with_town(() => {
    expect run_command("places town places.csv elm-1st --chair 915") == prints("""
      place,entrance,limit,width_mm,segment,fits
      Library,library-side,width,915,second-100,yes
      School,school-gym,width,815,school-path,no
      Hill Church,hill-top,steps,,hill-stairs,no
      """)

    write_file("odd.csv", "place,corner\n\"Barn, North\",farm-north\nMill,creek-end\n=1,elm-1st\n")
    expect run_command("places town odd.csv elm-1st") == prints("""
      place,entrance,limit,width_mm,segment
      "Barn, North",farm-north,unconnected,,
      Mill,creek-end,unmeasured,,creek-bridge
      "'=1","elm-1st","none","",""
      """)

    write_file("typo.csv", "place,corner\nSchool,school-jim\n")
    expect run_command("places town typo.csv elm-1st")
      == refuses("typo.csv:2: no segment ends at corner \"school-jim\"")
  })
}

test "cut-off gives each reason, and leaves out a block that the chair just fits" with scenarios {
  with_town(() => {
    expect run_command("cut-off town places.csv blocks.csv --chair 915") == prints("""
      block,corner,place,limit,width_mm,segment
      1003,main-3rd,School,width,815,school-path
      1004,creek-end,Library,unmeasured,,creek-bridge
      1005,main-2nd,Hill Church,steps,,hill-stairs
      1006,farm-south,School,unconnected,,
      1007,quarry-road,School,unmapped,,
      """)
    wider = run_command("cut-off town places.csv blocks.csv --chair 916")
    expect wider.stdout.lines()[1] == "1002,elm-1st,Library,width,915,second-100"

    write_file("typo.csv", blocks + "1008,main-1st,Libary\n")
    expect run_command("cut-off town places.csv typo.csv --chair 915")
      == refuses("typo.csv:10: there's no polling place named \"Libary\"")
  })
}

test "a refused build leaves the files as they were" with scenarios {
  with_town(() => {
    before = read_file_bytes("town")
    write_file("bad.csv", resurvey + "x,a,b,wide,0\n")
    expect run_command("build bad.csv --out town")
      == refuses("bad.csv:3: width_mm has to be a whole number or blank, not \"wide\"")
    expect run_command("build segments.csv --out ./segments.csv")
      == refuses("--out would overwrite the segments")
    expect read_file_bytes("town") == before and read_file("segments.csv") == segments
  })
}

fn refuses_to_replace(name: Str) -> CommandResult {
  refuses("{name}: this isn't an index, so --out won't replace it")
}

test "build doesn't replace the polling places" with scenarios {
  with_town(() => {
    expect run_command("build segments.csv --out places.csv") == refuses_to_replace("places.csv")
    expect read_file("places.csv") == places
  })
}

test "build replaces a damaged index" with scenarios {
  with_town(() => {
    write_file(
      "segments.csv",
      """
        segment,from,to,width_mm,steps,cost
        walk,door,a,1200,0,
        stoop,a,b,1200,2,500
        """,
    )
    write_file("town.index", "STEPFRE1 and the rest is damaged\n")
    expect run_command("build segments.csv --out town.index")
      == prints("corners: 3\nsegments: 2 (1 with steps, 0 unmeasured)\nindex: 102 bytes")
    expect run_command("width town.index door a") == prints("1200 mm, limited by walk")
  })
}

type MagicSize = Int where 0 <= it <= 8

test "a file is replaced just if it's empty or begins as an index does" (
  kept: MagicSize,
  rest: List<u8>,
) with scenarios {
  with_town(() => {
    mine = concat(["STEPFRE1"[..kept], rest])
    write_file("mine", mine)
    result = run_command("build segments.csv --out mine")
    if mine.is_empty() or mine.starts_with("STEPFRE1") {
      expect result.exit_code == 0 and read_file_bytes("mine") == read_file_bytes("town")
    } else {
      expect result == refuses_to_replace("mine") and read_file_bytes("mine") == mine
    }
  })
}

test "a file that can be written but not read is left as it was" with scenarios {
  with_town(() => {
    name = each("places.csv", "town")
    before = read_file_bytes(name)
    main_host().edit_disk(disk => {
      with Fs, Disk, FileInfo, FileControl = edit disk { file_details.chmod("./{name}", 0o200) }
    })

    expect run_command("build resurvey.csv --out {name}")
      == CommandResult { exit_code: 2, stderr: "stepfree: \"{name}\": access is denied\n" }
    expect read_file_bytes(name) == before
  })
}

test "a question that can't be answered prints no answer" with scenarios {
  with_town(() => {
    expect run_command("width town oak oak") == refuses("no segment ends at corner \"oak\"")
    expect run_command("width segments.csv a b")
      == refuses("segments.csv: this isn't an index that `stepfree build` wrote")
    write_file("cut", (read_file_bytes("town") else panic("the index was saved"))[..100])
    expect run_command("width cut a b") == refuses("cut: the index is damaged, so build it again")
    expect run_command("width lost a b")
      == CommandResult { exit_code: 2, stderr: "stepfree: \"lost\": no such file or folder\n" }
    expect run_command("width town elm-1st main-1st --chair 0").exit_code == 2
  })
}

test "whatever fails during a build, the index is the old one or the new one" with scenarios {
  with_town(() => {
    check_all_or_nothing("build resurvey.csv --out town", reads: ["width town elm-1st main-1st"])
  })
}

table Concurrent | arguments: Str {
  build          | "build segments.csv --out town"
  rebuild        | "build resurvey.csv --out town"
  ask            | "width town elm-1st main-1st"
}

test "two commands at once act as if one ran after the other" (
  first: Concurrent,
  second: Concurrent,
) with scenarios {
  with_town(() => check_concurrent(first.arguments, second.arguments))
}

test "a reader that goes away ends the tool with 141" with scenarios {
  with_town(() => {
    process = start_command("width town elm-1st main-1st")
    process.close_output()
    expect process.wait_for_exit(1m) == 141
  })
}

test "of several problems, the one that comes first is reported" with scenarios {
  with_town(() => {
    write_file("two.csv", "place,corner\nSchool,school-jim\nLibrary,\n")
    expect run_command("places town two.csv oak")
      == refuses("two.csv:2: no segment ends at corner \"school-jim\"")
    expect run_command("places town places.csv oak") == refuses("no segment ends at corner \"oak\"")

    var bytes = read_file_bytes("town") else panic("the index was saved")
    bytes[bytes.size - 15] ^= 1
    write_file("town", bytes)
    expect run_command("places town lost.csv oak")
      == refuses("town: the index is damaged, so build it again")

    write_file("latin.csv", concat(["place\nCaf", [0xe9]]))
    expect run_command("build latin.csv -o other").exit_code == 2
  })
}

const plan_command = "plan segments.csv places.csv blocks.csv --chair 915"

const no_costs = "stepfree: segments.csv has no cost column, so every segment counts as 1\n"

fn prints_without_costs(lines: Str) -> CommandResult {
  CommandResult { ..prints(lines), stderr: no_costs }
}

fn write_files(segment_rows: Str, place_rows: Str, block_rows: Str) {
  write_file("segments.csv", segment_rows)
  write_file("places.csv", place_rows)
  write_file("blocks.csv", block_rows)
}

test "plan takes each cost as 1 if there are none, and counts rows that it can't help"
    with scenarios {
  with_town(() => {
    expect run_command(plan_command) == prints_without_costs("""
      step,place,segment,work,cost,spent,reconnected,still_cut_off
      0,,,,,,,5
      1,School,school-path,widen,1,1,1,4
      2,Library,creek-bridge,survey,1,2,1,3
      3,Hill Church,hill-stairs,ramp,1,3,1,2
      """)
    expect run_command("{plan_command} --budget 0") == prints_without_costs(
      "step,place,segment,work,cost,spent,reconnected,still_cut_off\n0,,,,,,,5"
    )
  })
}

test "plan takes the cheapest way, from the entrance outward, and never a blank cost"
    with scenarios {
  with_town(() => {
    write_files(
      """
        segment,from,to,width_mm,steps,cost
        front,hall,estate,900,0,9000
        lane,hall,mill,,0,400
        alley,mill,estate,600,2,600
        cliff,hall,top,1500,40,
        estate-1,estate,estate-end,915,0,
        """,
      """
        place,corner
        "Town Hall, East",hall
        """,
      """
        block,corner,place
        1,mill,"Town Hall, East"
        2,top,"Town Hall, East"
        3,estate,"Town Hall, East"
        3,estate-end,"Town Hall, East"
        4,estate-end,"Town Hall, East"
        """,
    )
    expect run_command(plan_command) == prints("""
      step,place,segment,work,cost,spent,reconnected,still_cut_off
      0,,,,,,,5
      1,"Town Hall, East",lane,survey,400,400,1,4
      1,"Town Hall, East",alley,ramp+widen,600,1000,3,1
      """)
  })
}

test "plan passes over a job that's above the budget, and takes one that just meets it"
    with scenarios {
  with_town(() => {
    write_files(
      """
        segment,from,to,width_mm,steps,cost
        to-a,door,a,800,0,10
        to-b1,door,b1,,3,30
        to-b2,b1,b2,700,,30
        to-c,door,c,1200,,50
        to-d,door,d,0,0,55
        """,
      """
        place,corner
        School,door
        """,
      """
        block,corner,place
        1,d,School
        2,c,School
        3,b2,School
        4,b2,School
        5,b2,School
        6,a,School
        """,
    )
    expect run_command("{plan_command} --budget 60") == prints("""
      step,place,segment,work,cost,spent,reconnected,still_cut_off
      0,,,,,,,6
      1,School,to-a,widen,10,10,1,5
      2,School,to-c,survey,50,60,1,4
      """)
    expect run_command("{plan_command} --budget 70") == prints("""
      step,place,segment,work,cost,spent,reconnected,still_cut_off
      0,,,,,,,6
      1,School,to-a,widen,10,10,1,5
      2,School,to-b1,ramp+survey,30,40,0,5
      2,School,to-b2,widen+survey,30,70,3,2
      """)
  })
}

test "plan counts other groups' rows, and works out the jobs afresh" with scenarios {
  with_town(() => {
    write_files(
      """
        segment,from,to,width_mm,steps,cost
        bridge,west,east,800,0,10
        east-path,east,farm,800,0,5
        back-road,west,farm,800,0,12
        shed-path,west,shed,800,0,8
        gym-stairs,farm,gym-front,2000,5,90
        gym-side,east,gym-door,,0,40
        """,
      """
        place,corner
        Library,west
        Church,east
        Gym,gym-front
        Gym,gym-door
        """,
      """
        block,corner,place
        1,shed,Library
        2,farm,Library
        3,east,Library
        4,east,Library
        5,west,Church
        6,farm,Gym
        7,west,Library
        """,
    )
    expect run_command(plan_command) == prints("""
      step,place,segment,work,cost,spent,reconnected,still_cut_off
      0,,,,,,,6
      1,Library,bridge,widen,10,10,3,3
      2,Library,east-path,widen,5,15,1,2
      3,Library,shed-path,widen,8,23,1,1
      4,Gym,gym-side,survey,40,63,1,0
      """)
  })
}

test "plan has only step 0 if nobody is cut off" with scenarios {
  with_town(() => {
    write_files(
      """
        segment,from,to,width_mm,steps
        walk,door,a,915,0
        stairs,door,a,2000,4
        """,
      """
        place,corner
        School,door
        """,
      """
        block,corner,place
        1,a,School
        2,door,School
        """,
    )
    expect run_command(plan_command) == prints_without_costs("""
      step,place,segment,work,cost,spent,reconnected,still_cut_off
      0,,,,,,,0
      """)
  })
}

test "plan crosses a river when that's the best job" with scenarios {
  with_town(() => {
    write_files(
      """
        segment,from,to,width_mm,steps,cost
        west-1,west-door,w1,800,0,30
        west-2,w1,bank,800,0,50
        up,bank,deck,1500,20,200
        down,deck,e1,1500,20,210
        east-1,e1,east-door,800,0,40
        lane,w1,w2,,,90
        ford,w2,e1,,,600
        """,
      "place,corner\nWest,west-door\nEast,east-door\n",
      "block,corner,place\n1,bank,East\n2,w1,West\n3,bank,West\n4,e1,East\n5,w2,West\n",
    )
    expect run_command(plan_command) == prints("""
      step,place,segment,work,cost,spent,reconnected,still_cut_off
      0,,,,,,,5
      1,West,west-1,widen,30,30,1,4
      2,East,east-1,widen,40,70,1,3
      3,West,west-2,widen,50,120,1,2
      4,West,lane,survey,90,210,1,1
      5,East,down,ramp,210,420,0,1
      5,East,up,ramp,200,620,1,0
      """)
  })
}

test "a mistaken cost stops plan, but not build" with scenarios {
  with_town(() => {
    write_files(
      """
        segment,from,to,width_mm,steps,cost
        walk,door,a,1500,0,$1200
        lane,a,b,800,0,300
        """,
      """
        place,corner
        School,door
        """,
      """
        block,corner,place
        1,b,School
        """,
    )
    expect run_command(plan_command)
      == refuses("segments.csv:2: cost has to be a whole number or blank, not \"$1200\"")
    expect run_command("build segments.csv --out town.index")
      == prints("corners: 3\nsegments: 2 (0 with steps, 0 unmeasured)\nindex: 101 bytes")
  })
}

test "plan guards a cell that a spreadsheet would run" with scenarios {
  with_town(() => {
    write_files(
      "segment,from,to,width_mm,steps\n=1,a,b,900,0\n",
      "place,corner\n@Hall,a\n",
      "block,corner,place\n1,b,@Hall\n",
    )
    expect run_command(plan_command).stdout.lines()[2]
      == `"1","'@Hall","'=1","widen","1","1","1","0"`
  })
}

test "plan refuses what the other commands do, file by file" with scenarios {
  with_town(() => {
    expect run_command("{plan_command} --budget {each("-1", "1.5", "x")}").exit_code == 2
    expect run_command("plan segments.csv places.csv blocks.csv").exit_code == 2
    expect run_command("plan segments.csv places.csv lost --chair 915")
      == CommandResult { exit_code: 2, stderr: "stepfree: \"lost\": no such file or folder\n" }

    write_file("blocks.csv", blocks + "1008,main-1st,Libary\n")
    expect run_command(plan_command)
      == refuses("blocks.csv:10: there's no polling place named \"Libary\"")
    write_file("places.csv", places + "School,school-jim\n")
    expect run_command(plan_command)
      == refuses("places.csv:6: no segment ends at corner \"school-jim\"")
    write_file("segments.csv", segments + "main-100,a,b,900,0\n")
    expect run_command(plan_command)
      == refuses("segments.csv:13: segment \"main-100\" is already on line 2")
  })
}

test "--work leaves out the other kinds, but step 0 counts every row" with scenarios {
  with_town(() => {
    expect run_command("{plan_command} --work ramp") == prints_without_costs("""
      step,place,segment,work,cost,spent,reconnected,still_cut_off
      0,,,,,,,5
      1,Hill Church,hill-stairs,ramp,1,1,1,4
      """)
  })
}

test "--work takes a dearer way if it has to, and keeps to the budget" with scenarios {
  with_town(() => {
    write_files(
      """
        segment,from,to,width_mm,steps,cost
        front,hall,estate,800,0,100
        terrace,hall,mill,1500,3,300
        mill-steps,mill,estate,915,2,400
        lane,hall,farm,,0,50
        yard,hall,barn,1200,1,20
        barn-path,barn,orchard,700,0,20
        chapel-steps,hall,chapel,2000,6,250
        """,
      """
        place,corner
        Hall,hall
        """,
      """
        block,corner,place
        1,estate,Hall
        2,estate,Hall
        3,estate,Hall
        4,farm,Hall
        5,orchard,Hall
        6,chapel,Hall
        """,
    )
    expect run_command("{plan_command} --work ramp") == prints("""
      step,place,segment,work,cost,spent,reconnected,still_cut_off
      0,,,,,,,6
      1,Hall,terrace,ramp,300,300,0,6
      1,Hall,mill-steps,ramp,400,700,3,3
      2,Hall,chapel-steps,ramp,250,950,1,2
      """)
    expect run_command("{plan_command} --work ramp --budget 699") == prints("""
      step,place,segment,work,cost,spent,reconnected,still_cut_off
      0,,,,,,,6
      1,Hall,chapel-steps,ramp,250,250,1,5
      """)
  })
}

fn write_town_with_a_stile() {
  write_files(
    """
      segment,from,to,width_mm,steps,cost
      stile,door,a,600,2,90
      gate,a,b,914,0,10
      stoop,door,c,1000,1,60
      track,door,d,,,5
      """,
    """
      place,corner
      School,door
      """,
    """
      block,corner,place
      1,d,School
      2,c,School
      3,b,School
      4,b,School
      """,
  )
}

test "--work takes its kinds in any order, even twice, and all three are the default"
    with scenarios {
  with_town(() => {
    write_town_with_a_stile()
    expect run_command("{plan_command} --work widen+ramp") == prints("""
      step,place,segment,work,cost,spent,reconnected,still_cut_off
      0,,,,,,,4
      1,School,stile,ramp+widen,90,90,0,4
      1,School,gate,widen,10,100,2,2
      2,School,stoop,ramp,60,160,1,1
      """)
    expect run_command(plan_command + each(" --work survey+ramp+widen+ramp", "")) == prints("""
      step,place,segment,work,cost,spent,reconnected,still_cut_off
      0,,,,,,,4
      1,School,track,survey,5,5,1,3
      2,School,stile,ramp+widen,90,95,0,3
      2,School,gate,widen,10,105,2,1
      3,School,stoop,ramp,60,165,1,0
      """)
  })
}

// The stile would still stop the chair after either half of its work, so rule 7 keeps it out.
test "--work leaves out a segment that needs another kind too" with scenarios {
  with_town(() => {
    write_town_with_a_stile()
    expect run_command("{plan_command} --work widen+survey") == prints("""
      step,place,segment,work,cost,spent,reconnected,still_cut_off
      0,,,,,,,4
      1,School,track,survey,5,5,1,3
      """)
    expect run_command("{plan_command} --work ramp") == prints("""
      step,place,segment,work,cost,spent,reconnected,still_cut_off
      0,,,,,,,4
      1,School,stoop,ramp,60,60,1,3
      """)
  })
}

test "--work gives only step 0 if it can help nobody" with scenarios {
  with_town(() => {
    write_files(
      """
        segment,from,to,width_mm,steps,cost
        walk,door,a,915,0,
        neck,a,b,800,0,40
        lane,a,c,1200,,30
        """,
      """
        place,corner
        School,door
        """,
      """
        block,corner,place
        1,a,School
        2,b,School
        3,c,School
        """,
    )
    expect run_command("{plan_command} --work ramp") == prints("""
      step,place,segment,work,cost,spent,reconnected,still_cut_off
      0,,,,,,,2
      """)
  })
}

test "a mistaken cost stops plan, even on a row that --work leaves out" with scenarios {
  with_town(() => {
    write_files(
      "segment,from,to,width_mm,steps,cost\nstoop,door,a,1200,2,500\nlane,door,b,800,0,0\n",
      "place,corner\nSchool,door\n",
      "block,corner,place\n1,a,School\n",
    )
    expect run_command("{plan_command} --work ramp")
      == refuses("segments.csv:3: cost has to be at least 1")
  })
}

test "any other value of --work is a wrong option" with scenarios {
  with_town(() => {
    message = "--work has to be one or more of ramp, widen and survey, joined by + (see --help)"
    for kinds in [
      "ramps", "", "+", "+ramp", "ramp+", "ramp++widen", "Ramp", "ramp,widen", "ramp widen",
      " ramp", "ramp+pave",
    ] {
      expect run_command("{plan_command} --work '{kinds}'")
        == CommandResult { exit_code: 2, stderr: "stepfree: {message}\n" }
    }
  })
}

test "plan's help has --work, with an example" with scenarios {
  with_town(() => {
    expect run_command("plan --help").stdout
      .contains("--work KINDS  plan only these kinds of work, as in ramp or widen+ramp")
  })
}

fn write_town_priced_under(heading: Str) {
  write_files(
    "segment,from,to,width_mm,steps,{heading}\nstoop,door,a,1200,2,5000\nneck,door,b,800,0,70\n",
    "place,corner\nSchool,door\n",
    "block,corner,place\n1,a,School\n2,b,School\n",
  )
}

test "plan says that it found no costs, if they're headed cost_usd" with scenarios {
  with_town(() => {
    write_town_priced_under("cost_usd")
    expect run_command("{plan_command} --budget 100") == prints_without_costs("""
      step,place,segment,work,cost,spent,reconnected,still_cut_off
      0,,,,,,,2
      1,School,stoop,ramp,1,1,1,1
      2,School,neck,widen,1,2,1,0
      """)
  })
}

test "whatever the heading and options, a plan either has the prices or says that it hasn't"
    with scenarios {
  with_town(() => {
    write_town_priced_under(each("cost", " COST ", "costs", "unit cost", "price", ""))
    is_priced = run_command(plan_command).stdout.contains(",5000,")
    for options in ["", "--budget 0", "--budget 100", "--work survey", "--chair 800"] {
      result = run_command("{plan_command} {options}")
      expect result.exit_code == 0 and result.stderr == if is_priced { "" } else { no_costs }
    }
  })
}

test "costs that are all blank or all 1, or no rows, aren't a missing column" with scenarios {
  with_town(() => {
    rows = each("", "ab,a,b,1,0,\n", "ab,a,b,1,0,1\n")
    write_files(
      "segment,from,to,width_mm,steps,cost\n{rows}",
      "place,corner\n",
      "block,corner,place\n",
    )
    expect run_command(plan_command)
      == prints("step,place,segment,work,cost,spent,reconnected,still_cut_off\n0,,,,,,,0")
  })
}

test "a reader that takes only part of a plan is still told of no costs" with scenarios {
  with_town(() => {
    process = start_command(plan_command)
    process.close_output()
    expect process.wait_for_exit(1m) == 141 and process.stderr() == no_costs
  })
}

fn write_town_with_each_need() {
  write_files(
    """
      segment,from,to,width_mm,steps,cost
      stile,door,a,600,2,90
      gate,door,b,914,0,10
      stoop,door,c,1000,1,60
      old-stairs,door,d,,4,5
      """,
    "place,corner\nSchool,door\n",
    "block,corner,place\n1,a,School\n2,b,School\n3,c,School\n4,d,School\n",
  )
}

test "two --works add up, and the first is checked too" with scenarios {
  with_town(() => {
    write_town_with_each_need()
    expect run_command("{plan_command} --work ramp --work widen") == prints("""
      step,place,segment,work,cost,spent,reconnected,still_cut_off
      0,,,,,,,4
      1,School,gate,widen,10,10,1,3
      2,School,stoop,ramp,60,70,1,2
      3,School,stile,ramp+widen,90,160,1,1
      """)
    expect run_command("{plan_command} --work ramp") == prints("""
      step,place,segment,work,cost,spent,reconnected,still_cut_off
      0,,,,,,,4
      1,School,stoop,ramp,60,60,1,3
      """)
    expect run_command("{plan_command} --work bogus --work widen")
      == run_command("{plan_command} --work bogus")
  })
}

type Word = ramp | widen | survey | bogus

// Each word after the first either joins the --work before it or starts another.
test "however the words are divided among --works, it's as if one had them all" (
  first: Word,
  rest: List<(Word, Bool)>,
) with scenarios {
  with_town(() => {
    write_town_with_each_need()
    var divided = Text(first.name), joined = Text(first.name)
    for (word, is_another) in rest.first_items(3) {
      divided.add(if is_another { " --work {word.name}" } else { "+{word.name}" })
      joined.add("+{word.name}")
    }

    expect run_command("{plan_command} --work {divided}")
      == run_command("{plan_command} --work {joined}")
  })
}
