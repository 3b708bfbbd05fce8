// An id that's borrowed from a larger buffer. Spare bytes always follow it, so that it can be
// compared, hashed and copied in whole words, with no branch on its exact size.

// How many bytes a buffer of ids needs after its last one.
pub const slack = 32

pub data Id { padded: [u8], size: Size } where size + slack <= padded.size

pub inline fn Id.bytes(self) -> [u8] { @padded[..@size] }

pub fn Id.text(self) -> Text { @bytes().utf8_lossy() }
