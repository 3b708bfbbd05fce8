// The command line, the files and the exit codes. No other module uses a port.
import cli
import io
import system
import ./damage { Damaged }
import ./index { Index }
import ./layout { NotAnIndex }
import ./passage { ChairWidth }
import ./polling { Place }
import ./report
import ./sheet { Mistake }
import ./sheets { NotUtf8 }
import ./source { Source }
import ./survey { Survey }
import ./sweep { Sweep, Unmapped }

// Tells how wide a wheelchair can get between the corners of a county's sidewalks.
type Command =
  // index a CSV of segment,from,to,width_mm,steps
  | build(segments: cli.File, Build)
  // give the widest passage between two corners
  | width(index: cli.File, from: Text, to: Text, MaybeChair)
  // give it from a corner to each place in a CSV of place,corner
  | places(index: cli.File, places: cli.File, from: Text, MaybeChair)
  // list the cut-off blocks in a CSV of block,corner,place
  | cut_off(index: cli.File, places: cli.File, blocks: cli.File, Chair)

data Build {
  out: cli.File,  // where to save the index
}

data MaybeChair {
  chair: ChairWidth?,  // also say whether a chair that needs this width fits
}

data Chair {
  chair: ChairWidth,  // the width that the chair needs
}

Command is cli.Cli
Build is cli.Cli { out as "-o --out INDEX" }
MaybeChair is cli.Cli { chair as "--chair MM" }
Chair is cli.Cli { chair as "--chair MM" }

// A problem with what the files hold, or with what was asked of them.
data Refused { message: Text }

fn main() -> u8 {
  command = cli.read<Command>("stepfree") catch e { return cli.report(e) }
  output = run(command) catch e {
    return match e {
      Refused(refused) => complain(1, refused.message)
      io.Error(error) => complain(2, "{error}")
    }
  }

  // Nothing is printed until the whole answer is known, so a failure can't leave half a report.
  io.write_stdout(output) catch e {
    return if e.reason is :closed { 141 } else { complain(2, "the output is incomplete: {e}") }
  }

  0
}

fn complain(exit_code: u8, message: Str) -> u8 {
  io.report(exit_code, "stepfree: {system.unquoted_line(message)}")
}

fn run(command: Command) -> Text {
  match command {
    :build(segments, options) => build(segments, options.out.path())
    :width(file, from, to, options) =>
      with_sweep(file, (edit sweep) => { report.answer(sweep.between(from, to), options.chair) })
    :places(file, places, from, options) => with_index(file, reach => {
      report.places(reach, load_places(places, reach), locate(reach, from), options.chair)
    })
    :cut_off(file, places, blocks, options) => with_index(file, reach => {
      by_name = load_places(places, reach)
      with_csv(blocks, rows => report.cut_off(reach, by_name, rows, options.chair))
    })
  }
}

fn build(segments: cli.File, out: Path) -> Text {
  if io.is_same_file(segments.path(), out) {
    fail Refused { message: "--out would overwrite the segments" }
  }

  county = with_csv(segments, rows => Survey.read(rows))
  counts = county.counts
  sections = index.build(county)
  io.save_with(out, add => for section in sections { add(section) })
  report.summary(counts, sections.sum(section => section.size))
}

fn with_index(file: cli.File, ask: fn(Index) -> Text fails Damaged | Refused | io.Error) -> Text {
  reach = source.with_file(file.path(), bytes => Index.open(bytes)) catch e {
    match e {
      io.Error(error) => fail error
      else => fail Refused { message: "{file.text()}: {e}" }
    }
  }

  ask(reach) catch Damaged(e) { fail Refused { message: "{file.text()}: {e}" } }
}

inline fn with_sweep(
  file: cli.File,
  ask: fn(edit Sweep) -> Text fails Damaged | Unmapped | io.Error,
) -> Text {
  source.with_file(file.path(), bytes => sweep.with_index(bytes, ask)) catch e {
    match e {
      Damaged(_) | NotAnIndex(_) => fail Refused { message: "{file.text()}: {e}" }
      Unmapped(unmapped) => fail Refused { message: unmapped.message() }
      io.Error(error) => fail error
    }
  }
}

fn load_places(file: cli.File, reach: Index) -> Map<Text, Place> {
  with_csv(file, rows => polling.read_places(rows, reach))
}

fn locate(reach: Index, corner: Str) -> Int {
  reach.position(corner) else fail Refused { message: "no segment ends at corner \"{corner}\"" }
}

inline fn with_csv<T: Owned, E>(
  file: cli.File,
  work: fn(Source) -> T fails E | Mistake | NotUtf8 | io.Error,
) -> T {
  (source.with_file(file.path(), work) catch NotUtf8(_) {
    fail io.error(file.path(), :not_utf8)
  }) catch Mistake(e) {
    fail Refused { message: "{file.text()}:{e.line}: {e.message}" }
  }
}
