import codec
import crc
import ./asking { ask, built, opened }
import ./layout { magic }
import ./model { County, Finding, SmallCorner, SmallWidth }
import ./sheet { Mistake }
import ./source { Source }

const header = "segment,from,to,width_mm,steps\n"
const sample = header + "ab,A,B,900,0\nbc,B,C,1200,0\nac,A,C,800,0\ncd,C,D,,0\nef,E,F,1500,3\n"

fn expect_true_of(county: County, from: Int, to: Int, answer: Passage<Text>?) {
  expect (answer is not none) == (county.has_corner(from) and county.has_corner(to))
  match answer else return {
    :same_corner => expect from == to
    :unconnected => expect not county.connects(from, to, _ => true)
    :limited(clearance, id) => {
      named = county.walks.first_where(walk => walk.id == id) else panic("no such segment")
      match clearance {
        :step_free(width) => {
          expect county.connects(from, to, walk => walk.admits(width))
          expect not county.connects(from, to, walk => walk.admits(width + 1))
          expect named.width == width and named.steps == 0
        }
        :unmeasured => {
          expect not county.connects(from, to, walk => walk.admits(0))
          expect county.connects(from, to, walk => not walk.has_steps())
          expect not named.admits(0) and not named.has_steps()
        }
        :steps => {
          expect not county.connects(from, to, walk => not walk.has_steps())
          expect county.connects(from, to, _ => true) and named.has_steps()
        }
      }
    }
  }
}

fn expect_every_pair_right(county: County) {
  index = opened(county.csv())
  for from in 0..county.corner_count {
    for to in 0..county.corner_count {
      answer = ask(index, "c{from}", "c{to}")
      expect_true_of(county, from, to, answer)
      if answer is some(:limited(:step_free(width), id)) {
        expect county.has_route_along(id, from, to, width)
      }
    }
  }
}

test "small counties agree with the model" (links: List<(SmallCorner, SmallCorner, Finding)>) {
  expect_every_pair_right(County.small(links.first_items(16)))
}

test "among tied segments, the one that's named is on a widest route" (
  links: [(SmallCorner, SmallCorner, SmallWidth); 7],
) {
  expect_every_pair_right(
    County.small(links.map(((a, b, width)) => (a, b, Finding.measured(width))))
  )
}

test "counties that are large enough to need the directory agree with the model" {
  county = County.random(each(1, 2), 700, each(600, 1400), widths: each(3, 2000))
  index = opened(county.csv())
  for i in 0..40 {
    (from, to) = (i * 17, (i * 331 + 5) % 700)
    expect_true_of(county, from, to, ask(index, "c{from}", "c{to}"))
  }
}

test "each kind of answer" {
  index = opened(sample)
  expect ask(index, "A", "C") == Passage.limited(:step_free(900), "ab")
  expect ask(index, "D", "A") == Passage.limited(:unmeasured, "cd")
  expect ask(index, "E", "F") == Passage.limited(:steps, "ef")
  expect ask(index, "A", "F") == Passage<Text>.unconnected
  expect ask(index, "A", "A") == Passage<Text>.same_corner
  expect ask(index, "A", "Z") is none and ask(opened(header), "A", "A") is none
}

test "the order of the survey's rows changes no answer" (
  links: List<(SmallCorner, SmallCorner, Finding)>,
  from: SmallCorner,
  to: SmallCorner,
) {
  county = County.small(links)
  backward = County { ..county, walks: county.walks.reversed() }
  expect ask(opened(county.csv()), "c{from}", "c{to}")
    == ask(opened(backward.csv()), "c{from}", "c{to}")
}

// If this fails, saved indexes may be misread, so change the digit in `magic`.
test "the format hasn't changed" {
  expect codec.hex(built(header + "s,A,B,900,0\n"))
    == [
      "5354455046524531",
      "02000000" + "01000000" + "00" + "0000000000000000" + "06" + "000141" + "000142",
      "02000000" + "01" + "0200000000000000",
      "01000000" + "01000000" + "00" + "0000000000000000" + "03" + "000173",
      "01000000" + "0a" + "870300000000000000",
      "7ff0442f",
    ].join("")
}

test "any flipped bit, lost end or extra byte is noticed" {
  bytes = built(sample)
  expect Index.open(Source.of(sample.bytes)) fails NotAnIndex {}
  expect Index.open(Source.of(bytes + [0])) fails Damaged {}
  for at in magic.size..bytes.size {
    expect Index.open(Source.of(bytes[..at])) fails Damaged {}
    for bit in 0..8 {
      var flipped = copy bytes
      flipped[at] ^= u8(1) << bit
      expect Index.open(Source.of(flipped)) fails Damaged {}
    }
  }
}

test "a forged index, whose checksum is right, is answered or refused but never panics" (
  changes: [(u16, u8); 2],
) {
  var bytes = built(County.random(1, 150, 300, 2000).csv())
  end = bytes.size - reader.checksum_size
  for (at, byte) in changes { bytes[magic.size + at % (end - magic.size)] = byte }
  bytes.store_le32(end, crc.crc32c(0, bytes[..end]))

  places = "place,corner\nHall,c1\nHall,c70\n"
  blocks = "block,corner,place\n" + List.filled_by(150, k => "{k},c{k},Hall\n").join("")
  _ = (asking.cut_off_table(bytes, places, blocks, 1500) catch Damaged(_) { "" }) catch Mistake(_) {
    ""
  }

  _ = (asking.approaches(bytes, places, "c1") catch Damaged(_) { return }) catch Mistake(_) {
    return
  }
}
