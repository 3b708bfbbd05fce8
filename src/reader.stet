// Reads parts of an index, in any order and on any core, and works out its checksum as it goes.
//
// The file ends with a CRC-32C of all that comes before. A CRC is linear, so each part has a share
// in it that depends only on its own bytes and on how many follow. The shares add up to the stored
// checksum when every byte has been read exactly once, and none is damaged.
import crc
import io
import ./damage { Damaged }
import ./source { Source }

pub const checksum_size = 4

pub type Reader {
  pub readonly source: read Source,
  pub readonly share: u32 = 0,
  spare_lists: List<List<u8>> = [],
}

pub fn Reader.new(source: read Source) -> Reader { Reader { source } }

// Where the checksum starts.
pub fn Reader.end(self) -> Int { @source.size - checksum_size }

// Returns `size` bytes and adds their share. The next `peeked` bytes follow them, with no share
// added, and with zeros for any that are past the end of the file.
pub fn Reader.read(edit self, at: Size, size: Size, peeked: u8 = 0) -> List<u8>
    fails Damaged | io.Error {
  claim if succeeds { result.size == size + peeked and at + size <= @end() }
  claim every contents: List<u8> {
    if succeeds and @source.holds(contents) {
      every k in 0..result.size { result[k] == byte_or_zero(contents, at + k) }
    }
  }

  end = at + size
  if end > @end() { fail Damaged {} }
  var bytes = @spare_lists.pop() else []
  bytes.reserve_exact(max(size + peeked - bytes.size, 0))
  bytes.truncate(min(size + peeked, @source.size - at))
  bytes.grow_to(size + peeked, 0)
  @source.read_into(at, edit bytes.first_items(@source.size - at))
  @share ^= followed_by(crc.crc32c(0, bytes[..size]), @end() - end)
  bytes
}

// The next read will use this list, which saves clearing a new one.
pub fn Reader.recycle(edit self, take bytes: List<u8>) { @spare_lists.push(bytes) }

pub fn Reader.add(edit self, share: u32) { @share ^= share }

// Call this once all of the file has been read, before any answer is given.
pub fn Reader.check(self) fails Damaged | io.Error {
  if @end() < 0 or @source.read(@end(), @source.size).load_le32(0) != @share { fail Damaged {} }
}

// Polynomials have x^0 in the top bit, as the CRC does.
const polynomial: u32 = 0x82f6_3b78
const one: u32 = 0x8000_0000

// Entry 256 * k + n is the factor for n * 256^k following bytes.
const factors = all_factors()

fn all_factors() -> [u32; 2048] {
  var table = [one; 2048], step = one >> 8
  for k in 0..8 {
    for n in 1..256 { table[256 * k + n] = times(table[256 * k + n - 1], step) }
    step = times(table[256 * k + 255], step)
  }

  table
}

fn followed_by(checksum: u32, byte_count: Size) -> u32 {
  var share = checksum
  for k in 0..8 {
    digit = (byte_count >> (8 * k)) % 256
    if digit != 0 { share = times(share, factors[256 * k + digit]) }
  }

  share
}

fn times(a: u32, b: u32) -> u32 {
  var product = u32(0), term = b
  for bit in reverse 0..32 {
    product ^= term *% ((a >> bit) & 1)
    term = (term >> 1) ^ (polynomial & (0 -% (term & 1)))
  }

  product
}

test "the shares of any two parts add up to the whole's checksum" (start: List<u8>, more: u16) {
  var bytes = start + List.filled(Int(more) * 3, u8(7))
  bytes.put_le32(crc.crc32c(0, bytes))
  source = Source.of(bytes)
  var reader = Reader(source)
  _ = reader.read(start.size, reader.end() - start.size, peeked: 9)
  expect reader.read(0, start.size) == start
  reader.check()
  expect reader.read(0, reader.end() + 1) fails Damaged {}
}
