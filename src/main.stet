// The command line, the files and the exit codes. Other modules read through a Source, and
// `build` writes through a Destination.
import cli
import cores
import io
import system
import ./builder
import ./cut_off
import ./damage { Damaged }
import ./destination { Destination }
import ./id { Buffer }
import ./index { Index }
import ./layout { NotAnIndex }
import ./passage { ChairWidth }
import ./plan { Budget, Plan }
import ./polling { Listing }
import ./refused { Refused }
import ./repair { Work }
import ./report
import ./sheet { Mistake }
import ./sheets { NotUtf8 }
import ./sidewalks { Sidewalks }
import ./source { Source }
import ./survey { Survey }
import ./sweep { Unmapped }
import ./town { PlaceRegions, Town }

// Tells how wide a wheelchair can get between the corners of a county's sidewalks.
type Command =
  // index a CSV of segment,from,to,width_mm,steps
  | build(segments: cli.File, Build)
  // give the widest passage between two corners
  | width(index: cli.File, from: Text, to: Text, MaybeChair)
  // give it from a corner to each place in a CSV of place,corner
  | places(index: cli.File, places: cli.File, from: Text, MaybeChair)
  // list the cut-off blocks in a CSV of block,corner,place
  | cut_off(index: cli.File, places: cli.File, blocks: cli.File, Chair)
  // plan which segments to fix first, by the survey's optional cost column
  | plan(segments: cli.File, places: cli.File, blocks: cli.File, Planning)

data Build {
  out: cli.File,  // where to save the index
}

data MaybeChair {
  chair: ChairWidth?,  // also say whether a chair that needs this width fits
}

data Chair {
  chair: ChairWidth,  // the width that the chair needs
}

data Planning {
  chair: ChairWidth,  // the width that the chair needs
  budget: Budget?,    // the most to spend
  work: List<Work>,   // plan only these kinds of work, as in ramp or widen+ramp (all by default)
}

Command is cli.Cli
Build is cli.Cli { out as "-o --out INDEX" }
MaybeChair is cli.Cli { chair as "--chair MM" }
Chair is cli.Cli { chair as "--chair MM" }

Planning is cli.Cli {
  chair as "--chair MM", budget as "--budget N", work as "--work KINDS"
}

// What's to be printed, in pieces, and what the user has to know about it.
data Answer { output: List<Buffer>, warning: Text? = none }

fn Answer.of(text: Str, take warning: Text? = none) -> Answer {
  Answer { output: [Buffer.of(text)], warning }
}

// Rule 10: a file is only changed by a save, and only once it's been found to be replaceable.
claim before io.save(path, _, _) { last destination.is_replaceable(path) returned true }
claim never uses files except [files.read, io.save]

fn main() -> u8 {
  // Nothing is printed until the whole answer is known, so a failure can't leave half a report.
  claim before io.write_stdout(_) { run returned _ }

  command = cli.read<Command>("stepfree") catch e { return cli.report(e) }
  answer = run(command) catch e {
    return match e {
      Refused(refused) => complain(1, refused.message)
      io.Error(error) => complain(2, "{error}")
    }
  }

  var exit_code: u8 = 0
  {
    for piece in answer.output { io.write_stdout(piece.bytes()) }
  } catch e {
    if e.reason is not :closed { return complain(2, "the output is incomplete: {e}") }
    exit_code = 141
  }

  // It comes last so that it isn't scrolled away. A reader that left early needs it too.
  if answer.warning is some(warning) { tell(warning) }
  exit_code
}

// Prints a line on standard error.
fn tell(message: Str) { Log.line("stepfree: {system.unquoted_line(message)}") }

fn complain(exit_code: u8, message: Str) -> u8 {
  require exit_code != 0

  tell(message)
  exit_code
}

fn run(command: Command) -> Answer {
  match command {
    :build(segments, options) => build(segments, options.out)
    :width(file, from, to, options) => find_width(file, from, to, options.chair)
    :places(file, places, from, options) => list_places(file, places, from, options.chair)
    :cut_off(file, places, blocks, options) => list_cut_off(file, places, blocks, options.chair)
    :plan(segments, places, blocks, options) => list_plan(segments, places, blocks, options)
  }
}

fn build(segments: cli.File, out: cli.File) -> Answer {
  target = Destination(out, segments)
  county = with_csv(segments, rows => {
    if rows.is_small() { cores.at_most(1) }
    Survey.read(rows)
  })

  counts = county.counts
  index = builder.build(county)
  target.save(index)
  Answer.of(if target.shares_standard_output() { "" } else { report.summary(counts, index.size) })
}

fn find_width(file: cli.File, from: Str, to: Str, chair: ChairWidth?) -> Answer {
  Answer.of(report.answer(with_index(file, bytes => sweep.between(bytes, from, to)), chair))
}

fn list_places(file: cli.File, places: cli.File, from: Str, chair: ChairWidth?) -> Answer {
  listing = read_places(places) catch e {
    _ = open_index(file)  // As in the other commands, a problem with the index is reported first.
    fail e
  }

  with_index(file, bytes => {
    found = sweep.with_index(
      bytes,
      (edit pass) => polling.approaches(edit pass, listing, from),
    ) catch Mistake(e) {
      fail refusal(places, e)
    }

    Answer { output: [report.places(found, chair)] }
  })
}

fn list_cut_off(file: cli.File, places: cli.File, blocks: cli.File, chair: ChairWidth) -> Answer {
  {
    reach = open_index(file)
    located = cut_off.locate_places(reach, read_places(places)) catch Mistake(e) {
      fail refusal(places, e)
    }

    Answer { output: with_csv(blocks, rows => cut_off.list(rows, reach, located, chair)) }
  } catch Damaged(e) {
    fail Refused { message: "{file.text()}: {e}" }
  }
}

fn list_plan(segments: cli.File, places: cli.File, blocks: cli.File, options: Planning) -> Answer {
  allowed = Work.allowed_by(options.work)
  surveyed = with_csv(segments, rows => Sidewalks.read(rows, options.chair, allowed))
  located = PlaceRegions.locate(surveyed, read_places(places)) catch Mistake(e) {
    fail refusal(places, e)
  }

  today = with_csv(blocks, rows => Town.read(rows, surveyed, located))
  table = report.plan_table(Plan.make(surveyed, today, options.budget), located.names)
  if surveyed.has_cost_column { return Answer.of(table) }
  Answer.of(table, warning: "{segments.text()} has no cost column, so every segment counts as 1")
}

fn read_places(file: cli.File) -> Listing { with_csv(file, rows => Listing.read(rows)) }

fn open_index(file: cli.File) -> Index { with_index(file, bytes => Index.open(bytes)) }

fn with_index<T: Owned>(
  file: cli.File,
  ask: fn(Source) -> T fails NotAnIndex | Damaged | Unmapped | Refused | io.Error,
) -> T {
  source.with_file(file.path(), ask) catch e {
    match e {
      NotAnIndex(_) | Damaged(_) => fail Refused { message: "{file.text()}: {e}" }
      Unmapped(unmapped) => fail Refused { message: unmapped.message() }
      Refused(refused) => fail refused
      io.Error(error) => fail error
    }
  }
}

inline fn with_csv<T: Owned, E>(
  file: cli.File,
  work: fn(Source) -> T fails E | Mistake | NotUtf8 | io.Error,
) -> T {
  (source.with_file(file.path(), work) catch NotUtf8(_) {
    fail io.error(file.path(), :not_utf8)
  }) catch Mistake(e) {
    fail refusal(file, e)
  }
}

fn refusal(file: cli.File, mistake: Mistake) -> Refused {
  Refused { message: "{file.text()}:{mistake.line}: {mistake.message}" }
}
