import system { FakeDisk }

with Fs, Disk, FileInfo, FileControl = FakeDisk.new()

// Returns the size that the work ended up seeing, if the file grows during its first attempts.
fn size_seen(changes: Int) -> Size {
  io.save("big", List.filled(usual_piece_size + 1, u8('a')))
  var attempts = 0
  with_file("big", source => {
    attempts += 1
    if attempts <= changes { io.open_to_write("big").add("b") }
    source.size
  })
}

test "a file that changes is read again, unless it keeps changing" {
  expect size_seen(0) == usual_piece_size + 1
  expect size_seen(2) == usual_piece_size + 3
  expect size_seen(max_attempts) fails io.Error { reason: :changed, .. }
}

test "a complaint about a file that changed meanwhile is dropped" {
  io.save("big", List.filled(usual_piece_size + 2, u8('a')))
  var attempts = 0
  last = with_file("big", source => {
    attempts += 1
    if attempts == 1 { io.open_to_write("big").resize(usual_piece_size + 1) }
    source.read(usual_piece_size, source.size)
  })

  expect attempts == 2 and last == "a"
}
