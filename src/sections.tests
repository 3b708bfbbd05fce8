// Lets a test read one section of an index by itself.
import ./reader
import ./source { Source }

// A Reader takes a file's last bytes for its checksum, and won't read a section that runs into
// them. These tests never check it, so any bytes will do.
pub fn source_of(section: [u8]) -> Source {
  Source.of(concat([section, [u8('?'); reader.checksum_size]]))
}
