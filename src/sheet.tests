// If `cut` goes wrong, a piece is read by the library instead, so only the speed would show it.
test "tidy rows take the quick way" {
  rows = "s1,c1,c2,915,0\n".repeat(each(1, 40))
  bytes = concat([rows, List.filled(stride, filler)])
  cuts = cut(bytes)
  expect cuts.is_simple and cuts.is_printable and cuts.is_trimmed
  expect cuts.starts.last() == rows.size and has_full_rows(bytes, cuts.starts, cuts.row_count, 5)
}
