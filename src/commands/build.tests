// `build`, and which files it replaces.
import file_details
import server/scenarios {
  CommandResult, check_all_or_nothing, check_concurrent, main_host, read_file, read_file_bytes,
  run_command, write_file,
}
import ../main { Files, demo, prints, refuses, with_files, with_index_built }

const resurvey = "segment,from,to,width_mm,steps\nnew,elm-1st,main-1st,2000,0\n"

// The machine has the demo's index, and resurvey.csv to build another from.
fn with_resurvey(scene: fn()) {
  with_index_built(() => {
    write_file("resurvey.csv", resurvey)
    scene()
  })
}

test "build says what it read" with scenarios {
  with_index_built(() => {
    size = read_file_bytes("town")?.size else panic("the index was saved")
    expect run_command("build segments.csv -o again")
      == prints("corners: 12\nsegments: 11 (2 with steps, 1 unmeasured)\nindex: {size} bytes")
  })
}

test "a refused build leaves the files as they were" with scenarios {
  with_index_built(() => {
    before = read_file_bytes("town")
    write_file("bad.csv", resurvey + "x,a,b,wide,0\n")
    expect run_command("build bad.csv --out town")
      == refuses("bad.csv:3: width_mm has to be a whole number or blank, not \"wide\"")
    expect run_command("build segments.csv --out ./segments.csv")
      == refuses("--out would overwrite the segments")
    expect read_file_bytes("town") == before and read_file("segments.csv") == demo.segments
  })
}

fn refuses_to_replace(name: Str) -> CommandResult {
  refuses("{name}: this isn't an index, so --out won't replace it")
}

test "build doesn't replace the polling places" with scenarios {
  with_files(demo, () => {
    expect run_command("build segments.csv --out places.csv") == refuses_to_replace("places.csv")
    expect read_file("places.csv") == demo.places
  })
}

test "build replaces a damaged index" with scenarios {
  segments = """
    segment,from,to,width_mm,steps,cost
    walk,door,a,1200,0,
    stoop,a,b,1200,2,500
    """

  with_files(Files { ..demo, segments }, () => {
    write_file("town.index", "STEPFRE1 and the rest is damaged\n")
    expect run_command("build segments.csv --out town.index")
      == prints("corners: 3\nsegments: 2 (1 with steps, 0 unmeasured)\nindex: 102 bytes")
    expect run_command("width town.index door a") == prints("1200 mm, limited by walk")
  })
}

type MagicSize = Int where 0 <= it <= 8

test "a file is replaced just if it's empty or begins as an index does" (
  kept: MagicSize,
  rest: List<u8>,
) with scenarios {
  with_index_built(() => {
    mine = concat(["STEPFRE1"[..kept], rest])
    write_file("mine", mine)
    result = run_command("build segments.csv --out mine")
    if mine.is_empty() or mine.starts_with("STEPFRE1") {
      expect result.exit_code == 0 and read_file_bytes("mine") == read_file_bytes("town")
    } else {
      expect result == refuses_to_replace("mine") and read_file_bytes("mine") == mine
    }
  })
}

test "a file that can be written but not read is left as it was" with scenarios {
  with_resurvey(() => {
    name = each("places.csv", "town")
    before = read_file_bytes(name)
    main_host().edit_disk(disk => {
      with Fs, Disk, FileInfo, FileControl = edit disk { file_details.chmod("./{name}", 0o200) }
    })

    expect run_command("build resurvey.csv --out {name}")
      == CommandResult { exit_code: 2, stderr: "stepfree: \"{name}\": access is denied\n" }
    expect read_file_bytes(name) == before
  })
}

test "whatever fails during a build, the index is the old one or the new one" with scenarios {
  with_resurvey(() => {
    check_all_or_nothing("build resurvey.csv --out town", reads: ["width town elm-1st main-1st"])
  })
}

table Concurrent | arguments: Str {
  build          | "build segments.csv --out town"
  rebuild        | "build resurvey.csv --out town"
  ask            | "width town elm-1st main-1st"
}

test "two commands at once act as if one ran after the other" (
  first: Concurrent,
  second: Concurrent,
) with scenarios {
  with_resurvey(() => check_concurrent(first.arguments, second.arguments))
}
