// An input file, which several cores can each read a piece of.
import io
import system

// A piece, and what's made from it, should fit in a core's own cache.
const usual_piece_size = 256 * 1024
const max_attempts = 3

pub type PieceSize = Size where it > 0

pub type Source {
  pub readonly size: Size,
  // How much of it a core takes at a time. Tests make this small, to have many pieces.
  pub readonly piece_size: PieceSize,
  content: Content,
}
  claim if @content is :in_memory(bytes) { bytes.size == @size }

type Content = on_disk(io.File) | in_memory(List<u8>)

pub fn Source.of(take bytes: List<u8>, piece_size: PieceSize = usual_piece_size) -> Source {
  Source { size: bytes.size, piece_size, content: :in_memory(bytes) }
}

// Whether all that's been read of it so far agrees with `contents`. A proof can't know that a file
// stays as it is, so this is the condition of each claim about what's read.
pub spec fn Source.holds(self, contents: [u8]) -> Bool {
  contents.size == @size
    and (if @content is :in_memory(bytes) { bytes == contents })
    and (if @content is :on_disk(file) { io.holds(file.name, contents) })
}

// Whether starting other cores would take longer than the work.
pub fn Source.is_small(self) -> Bool { @size <= @piece_size }

// Passes the file to `work`. If another program changes it meanwhile, the work is done again, so
// that neither an answer nor a complaint comes from a mix of old and new bytes.
pub inline fn with_file<T: Owned, E>(path: Path, work: fn(Source) -> T fails E | io.Error) -> T
    fails E | io.Error {
  // Work that may be done again mustn't read another input, since a pipe can be read only once.
  claim never uses with_file

  for _ in 0..max_attempts {
    file = io.open(path)
    before = file.stat()
    source = if before.kind is :file and before.size > usual_piece_size {
      Source { size: before.size, piece_size: usual_piece_size, content: :on_disk(file) }
    } else {
      Source.of(file.read_all())
    }

    answer = work(source) catch e {
      if source.has_changed(before) { continue }
      fail e
    }

    if not source.has_changed(before) { return answer }
  }

  fail io.error(path, :changed)
}

fn Source.has_changed(self, before: system.Stat) -> Bool {
  :on_disk(file) = @content else return false
  now = file.stat()
  now.size != before.size or now.modified != before.modified
}

pub fn Source.read(self, start: Size, end: Size) -> List<u8> fails io.Error {
  require start <= end <= @size
  claim if succeeds { result.size == end - start }

  var bytes = List.filled(end - start, u8(0))
  @read_into(start, edit bytes)
  bytes
}

pub fn Source.read_into(self, start: Size, edit bytes: [u8]) fails io.Error {
  require start + bytes.size <= @size
  claim never uses files except [files.read]
  claim every contents: List<u8> {
    if succeeds and @holds(contents) { appears_at(contents, bytes, start) }
  }

  match @content {
    :in_memory(all) => bytes.copy_from(all[start..start + bytes.size])
    :on_disk(file) => if file.read_at(start, edit bytes) < bytes.size { fail file.error(:changed) }
  }
}
