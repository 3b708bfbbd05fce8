// Runs the real main on a simulated machine. This file has the helpers and what's true of every
// command, and the tests of each command and option are in commands/.
import server/scenarios { CommandResult, read_file_bytes, run_command, start_command, write_file }

pub data Files { segments: Text, places: Text, blocks: Text }

const demo_segments: Str = embed "../demo/segments.csv"
const demo_places: Str = embed "../demo/places.csv"
const demo_blocks: Str = embed "../demo/blocks.csv"
pub const demo = Files { segments: demo_segments, places: demo_places, blocks: demo_blocks }

// Runs a test's commands on a machine that has just segments.csv, places.csv and blocks.csv.
pub fn with_files(files: Files, scene: fn()) {
  scenarios.run(
    main,
    autostart: false,
    files: [
      ("segments.csv", files.segments),
      ("places.csv", files.places),
      ("blocks.csv", files.blocks),
    ],
    scene,
  )
}

// The same with the demo's files, once their index has been built as `town`.
pub fn with_index_built(scene: fn()) {
  with_files(demo, () => {
    expect run_command("build segments.csv --out town").exit_code == 0
    scene()
  })
}

pub const plan_command = "plan segments.csv places.csv blocks.csv --chair 915"

pub const no_costs = "stepfree: segments.csv has no cost column, so every segment counts as 1\n"

pub fn prints(lines: Str) -> CommandResult { CommandResult { stdout: "{lines}\n" } }

pub fn prints_without_costs(lines: Str) -> CommandResult {
  CommandResult { ..prints(lines), stderr: no_costs }
}

pub fn refuses(message: Str) -> CommandResult {
  CommandResult { exit_code: 1, stderr: "stepfree: {message}\n" }
}

test "of several problems, the one that comes first is reported" with scenarios {
  with_index_built(() => {
    write_file("two.csv", "place,corner\nSchool,school-jim\nLibrary,\n")
    expect run_command("places town two.csv oak")
      == refuses("two.csv:2: no segment ends at corner \"school-jim\"")
    expect run_command("places town places.csv oak") == refuses("no segment ends at corner \"oak\"")

    var bytes = read_file_bytes("town") else panic("the index was saved")
    bytes[bytes.size - 15] ^= 1
    write_file("town", bytes)
    expect run_command("places town lost.csv oak")
      == refuses("town: the index is damaged, so build it again")

    write_file("latin.csv", concat(["place\nCaf", [0xe9]]))
    expect run_command("build latin.csv -o other").exit_code == 2
  })
}

test "a reader that goes away ends the tool with 141" with scenarios {
  with_index_built(() => {
    process = start_command("width town elm-1st main-1st")
    process.close_output()
    expect process.wait_for_exit(1m) == 141
  })
}
