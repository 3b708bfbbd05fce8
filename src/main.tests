// These tests run the real main on a simulated machine, with the files in demo/.
import server/scenarios {
  CommandResult, check_all_or_nothing, check_concurrent, read_file, read_file_bytes, run_command,
  start_command, write_file,
}

const segments: Str = embed "../demo/segments.csv"
const places: Str = embed "../demo/places.csv"
const blocks: Str = embed "../demo/blocks.csv"
const resurvey = "segment,from,to,width_mm,steps\nnew,elm-1st,main-1st,2000,0\n"

// Runs a test's commands on a machine where the demo's index has been built.
fn with_town(scene: fn()) {
  scenarios.run(
    main,
    autostart: false,
    files: [
      ("segments.csv", segments),
      ("places.csv", places),
      ("blocks.csv", blocks),
      ("resurvey.csv", resurvey),
    ],
    () => {
      expect run_command("build segments.csv --out town").exit_code == 0
      scene()
    },
  )
}

fn prints(lines: Str) -> CommandResult { CommandResult { stdout: "{lines}\n" } }

fn refuses(message: Str) -> CommandResult {
  CommandResult { exit_code: 1, stderr: "stepfree: {message}\n" }
}

test "build says what it read" with scenarios {
  with_town(() => {
    size = read_file_bytes("town")?.size else panic("the index was saved")
    expect run_command("build segments.csv -o again")
      == prints("corners: 12\nsegments: 11 (2 with steps, 1 unmeasured)\nindex: {size} bytes")
  })
}

test "width gives each kind of answer" with scenarios {
  with_town(() => {
    expect run_command("width town elm-1st main-1st") == prints("915 mm, limited by second-100")
    expect run_command("width town elm-1st main-1st --chair 915")
      == prints("915 mm, limited by second-100\nfits a chair of 915 mm: yes")
    expect run_command("width town elm-1st main-1st --chair 916")
      == prints("915 mm, limited by second-100\nfits a chair of 916 mm: no")
    expect run_command("width town creek-end main-1st --chair 1")
      == prints("no known step-free route: creek-bridge is unmeasured\nfits a chair of 1 mm: no")
    expect run_command("width town creek-end hill-top")
      == prints("no step-free route: hill-stairs has steps")
    expect run_command("width town farm-north main-1st")
      == prints("no route: no sidewalks connect them")
    expect run_command("width town hill-top hill-top --chair 900")
      == prints("same corner: nothing limits the width\nfits a chair of 900 mm: yes")
  })
}

test "places gives the best way into each" with scenarios {
  with_town(() => {
    expect run_command("places town places.csv elm-1st --chair 915") == prints("""
      place,entrance,limit,width_mm,segment,fits
      Library,library-side,width,915,second-100,yes
      School,school-gym,width,815,school-path,no
      Hill Church,hill-top,steps,,hill-stairs,no
      """)

    write_file("odd.csv", "place,corner\n\"Barn, North\",farm-north\nMill,creek-end\n=1,elm-1st\n")
    expect run_command("places town odd.csv elm-1st") == prints("""
      place,entrance,limit,width_mm,segment
      "Barn, North",farm-north,unconnected,,
      Mill,creek-end,unmeasured,,creek-bridge
      "'=1","elm-1st","none","",""
      """)

    write_file("typo.csv", "place,corner\nSchool,school-jim\n")
    expect run_command("places town typo.csv elm-1st")
      == refuses("typo.csv:2: no segment ends at corner \"school-jim\"")
  })
}

test "cut-off gives each reason, and leaves out a block that the chair just fits" with scenarios {
  with_town(() => {
    expect run_command("cut-off town places.csv blocks.csv --chair 915") == prints("""
      block,corner,place,limit,width_mm,segment
      1003,main-3rd,School,width,815,school-path
      1004,creek-end,Library,unmeasured,,creek-bridge
      1005,main-2nd,Hill Church,steps,,hill-stairs
      1006,farm-south,School,unconnected,,
      1007,quarry-road,School,unmapped,,
      """)
    wider = run_command("cut-off town places.csv blocks.csv --chair 916")
    expect wider.stdout.lines()[1] == "1002,elm-1st,Library,width,915,second-100"

    write_file("typo.csv", blocks + "1008,main-1st,Libary\n")
    expect run_command("cut-off town places.csv typo.csv --chair 915")
      == refuses("typo.csv:10: there's no polling place named \"Libary\"")
  })
}

test "a refused build leaves the files as they were" with scenarios {
  with_town(() => {
    before = read_file_bytes("town")
    write_file("bad.csv", resurvey + "x,a,b,wide,0\n")
    expect run_command("build bad.csv --out town")
      == refuses("bad.csv:3: width_mm has to be a whole number or blank, not \"wide\"")
    expect run_command("build segments.csv --out ./segments.csv")
      == refuses("--out would overwrite the segments")
    expect read_file_bytes("town") == before and read_file("segments.csv") == segments
  })
}

test "a question that can't be answered prints no answer" with scenarios {
  with_town(() => {
    expect run_command("width town oak oak") == refuses("no segment ends at corner \"oak\"")
    expect run_command("width segments.csv a b")
      == refuses("segments.csv: this isn't an index that `stepfree build` wrote")
    write_file("cut", (read_file_bytes("town") else panic("the index was saved"))[..100])
    expect run_command("width cut a b") == refuses("cut: the index is damaged, so build it again")
    expect run_command("width lost a b")
      == CommandResult { exit_code: 2, stderr: "stepfree: \"lost\": no such file or folder\n" }
    expect run_command("width town elm-1st main-1st --chair 0").exit_code == 2
  })
}

test "whatever fails during a build, the index is the old one or the new one" with scenarios {
  with_town(() => {
    check_all_or_nothing("build resurvey.csv --out town", reads: ["width town elm-1st main-1st"])
  })
}

table Concurrent | arguments: Str {
  build          | "build segments.csv --out town"
  rebuild        | "build resurvey.csv --out town"
  ask            | "width town elm-1st main-1st"
}

test "two commands at once act as if one ran after the other" (
  first: Concurrent,
  second: Concurrent,
) with scenarios {
  with_town(() => check_concurrent(first.arguments, second.arguments))
}

test "a reader that goes away ends the tool with 141" with scenarios {
  with_town(() => {
    process = start_command("width town elm-1st main-1st")
    process.close_output()
    expect process.wait_for_exit(1m) == 141
  })
}

test "of several problems, the one that comes first is reported" with scenarios {
  with_town(() => {
    write_file("two.csv", "place,corner\nSchool,school-jim\nLibrary,\n")
    expect run_command("places town two.csv oak")
      == refuses("two.csv:2: no segment ends at corner \"school-jim\"")
    expect run_command("places town places.csv oak") == refuses("no segment ends at corner \"oak\"")

    var bytes = read_file_bytes("town") else panic("the index was saved")
    bytes[bytes.size - 15] ^= 1
    write_file("town", bytes)
    expect run_command("places town lost.csv oak")
      == refuses("town: the index is damaged, so build it again")

    write_file("latin.csv", concat(["place\nCaf", [0xe9]]))
    expect run_command("build latin.csv -o other").exit_code == 2
  })
}
