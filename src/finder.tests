import ./id { Buffer }
import ./plain
import ./reader { Reader }
import ./sections

test "each name's bucket is found, even if many buckets start alike" {
  prefix = "x".repeat(each(0, 13, 14, 15, 40))
  all = List.filled_by(each(2, 32, 34, 256, 258, 2100), i => "{prefix}{i}").sorted()
  var bytes = List<u8>(), at: Size = 0
  plain.write_names(List.filled_by(all.size / 2, k => all[2 * k + 1]), edit bytes)
  source = sections.source_of(bytes)
  var reader = Reader(source)
  listed = names.Stored.locate(edit reader, edit at).read(edit reader, 0, all.size / 2)

  finder = Finder(listed)
  for number, name in all {
    expect finder.buckets(listed, [Buffer.of(name).whole()])[0]
      == max(number - 1, 0) / 2 / names.bucket_size
  }
}
