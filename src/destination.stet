// Where `build` puts an index: what it may replace there, and what counts as standard output.
import cli
import io
import ./layout { magic }
import ./refused { Refused }

pub type Destination { out: cli.File }

// Make this before the segments are read, since it refuses to be their own file.
pub fn Destination.new(out: cli.File, segments: cli.File) -> Destination {
  if io.is_same_file(segments.path(), out.path()) {
    fail Refused { message: "--out would overwrite the segments" }
  }

  Destination { out }
}

// What's there is checked only now, in case it appeared while the segments were being read.
pub fn Destination.save(self, index: [u8]) {
  path = @out.path()
  if not is_replaceable(path) {
    fail Refused { message: "{@out.text()}: this isn't an index, so --out won't replace it" }
  }

  // One write leaves the file in large pages of the system's cache, which later runs read faster.
  io.save(path, index)
}

// Whether there's no ordinary file here that has anything but an index in it, even a damaged one.
pub fn is_replaceable(path: Path) -> Bool {
  if names_standard_output(path) { return true }
  found = io.stat(path) else return true
  if found.kind is not :file or found.size == 0 { return true }
  io.open(path).read_exact(0, magic.size) is some(start) and start == magic.bytes
}

// A save to these names just prints. By any other, it would replace standard output's file.
fn names_standard_output(path: Path) -> Bool { path.display() is "/dev/stdout" | "/dev/fd/1" }

// Whether the index went to where standard output goes, so that anything printed would damage it.
// That's also true of a device that they share, whatever `--out` called it.
pub fn Destination.shares_standard_output(self) -> Bool {
  io.is_same_file(@out.path(), "/dev/stdout")
}
