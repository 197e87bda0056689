import ./samples { awkward_bytes, in_reads }

fn extract(reads: [[u8]]) -> Text {
  var extractor = Extractor.new(), text = ""
  for bytes in reads { text.add(extractor.add(bytes)) }
  text + extractor.finish()
}

test "one word has one text, however it was saved" {
  bytes: List<u8> = each(
    [0x63, 0x61, 0x66, 0xe9, 0x92],
    [0xff, 0xfe, 0x63, 0x00, 0x61, 0x00, 0x66, 0x00, 0xe9, 0x00, 0x19, 0x20],
    [0x63, 0x61, 0x20, 0x66, 0xc3, 0xa9, 0x27, 0x0a],
  )
  at = each(0..=bytes.size)
  expect extract([bytes[..at], bytes[at..]]) == "café'"
}

test "runs are cut to eight, once white space is dropped and quotes are straight" {
  count = each(7, 8, 9, 300)
  char = each("a", "é", "😀")
  expect extract(["x{"{char}{each("", " \n")}".repeat(count)}y"])
    == "x{char.repeat(min(count, 8))}y"
  expect extract(["‘'’".repeat(count) + "“\"”".repeat(count)]) == `''''''''""""""""`
}

test "byte 85 is white space only as part of a character" {
  expect extract([[0x61, 0x85, 0xc2, 0x85, 0xa0, 0xad, 0x62]]) == "a…b"
}

test "padding with any byte leaves at most eight characters" {
  padding = List.filled(1000, u8(each(0..256)))
  expect extract([each("".bytes, [0xff, 0xfe]), padding]).char_count() <= 8
}

// The plain version takes the whole file through each step in turn.
fn plain_text(contents: [u8]) -> Text {
  points = if contents.starts_with([0xff, 0xfe]) {
    plain_utf16(contents, 1, 256)
  } else if contents.starts_with([0xfe, 0xff]) {
    plain_utf16(contents, 256, 1)
  } else {
    plain_utf8(contents)
  }

  kept = points
    .filter(point => not white_space.has(point) and not [0, 0xad, 0xfeff].has(point))
    .map(point => if point is 0x2018 | 0x2019 {
      0x27
    } else if point is 0x201c | 0x201d {
      0x22
    } else {
      point
    })

  kept.chunks_by(point => point).map(run => "{Char(u32(run[0]))}".repeat(min(run.size, 8))).join("")
}

const white_space: [Int; 25] = [
  0x9, 0xa, 0xb, 0xc, 0xd, 0x20, 0x85, 0xa0, 0x1680, 0x2000, 0x2001, 0x2002, 0x2003, 0x2004, 0x2005,
  0x2006, 0x2007, 0x2008, 0x2009, 0x200a, 0x2028, 0x2029, 0x202f, 0x205f, 0x3000,
]

const windows_points: [Int; 32] = [
  0x20ac, 0x81, 0x201a, 0x192, 0x201e, 0x2026, 0x2020, 0x2021, 0x2c6, 0x2030, 0x160, 0x2039, 0x152,
  0x8d, 0x17d, 0x8f, 0x90, 0x2018, 0x2019, 0x201c, 0x201d, 0x2022, 0x2013, 0x2014, 0x2dc, 0x2122,
  0x161, 0x203a, 0x153, 0x9d, 0x17e, 0x178,
]

fn plain_utf8(contents: [u8]) -> List<Int> {
  var points = List<Int>(), rest = contents
  while not rest.is_empty() {
    if [1, 2, 3, 4].filter_map(size => rest.first_items(size).utf8()).first() is some(one) {
      points.push(Int(one.char_list()[0]))
      rest = rest[one.size..]
    } else {
      points.push(windows_points.get(Int(rest[0]) - 0x80) else Int(rest[0]))
      rest = rest[1..]
    }
  }

  points
}

fn plain_utf16(contents: [u8], first_weight: Int, second_weight: Int) -> List<Int> {
  units = List.filled_by(contents.size / 2, at => {
    first_weight * contents[2 * at] + second_weight * contents[2 * at + 1]
  })

  var points = List<Int>()
  for at, unit in units {
    if unit < 0xd800 or unit > 0xdfff { points.push(unit) }
    if at > 0 and units[at - 1] / 1024 == 54 and unit / 1024 == 55 {
      points.push(65_536 + units[at - 1] % 1024 * 1024 + unit % 1024)
    }
  }

  points
}

test "the text is the plain version's, however the file is read" (seed: Int, sizes: List<u8>) {
  contents = awkward_bytes(seed)
  expect extract(in_reads(contents, sizes)) == plain_text(contents)
}

test "so is the text of any bytes" (bytes: List<u8>, sizes: List<u8>) {
  contents = concat([each("".bytes, [0xff, 0xfe], [0xfe, 0xff]), bytes])
  expect extract(in_reads(contents, sizes)) == plain_text(contents)
}

test "so is that of every byte, and of every unit of UTF-16" {
  contents = each(
    List.filled_by(256, byte => u8(byte)),
    samples.utf16_bytes(List.filled_by(1 << 16, unit => u16(unit)), false),
  )
  expect extract([contents]) == plain_text(contents)
}
