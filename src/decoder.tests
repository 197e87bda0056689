import ./samples { awkward_bytes, in_reads, utf16_bytes }

fn decode_reads(reads: [[u8]]) -> Text {
  var decoder = Decoder.new(), chars = List<Char>()
  for bytes in reads { chars.append(decoder.add(bytes)) }
  chars.append(decoder.finish())
  chars.map(char => "{char}").join("")
}

// The same bytes are given whole, one at a time, and cut in two at each place.
fn expect_chars(bytes: [u8], expected: Str) {
  expect decode_reads(bytes.chunks(1).list()) == expected
  for at in 0..=bytes.size { expect decode_reads([bytes[..at], bytes[at..]]) == expected }
}

test "only the first two bytes choose the encoding" {
  expect_chars([], "")
  expect_chars([0xff], "ÿ")
  expect_chars([0xff, 0xfe], "\u{feff}")
  expect_chars([0xfe, 0xff, 0x00, 0x61, 0x20, 0x19], "\u{feff}a’")
  expect_chars([0xff, 0xfe, 0x61, 0x00, 0xfe, 0xff, 0x62, 0x00], "\u{feff}a\u{fffe}b")
  expect_chars([0x61, 0xff, 0xfe, 0x62, 0x00, 0x63, 0x00], "aÿþb\u{0}c\u{0}")
}

test "a byte that isn't part of a well-formed character is Windows-1252" {
  expect_chars([0x63, 0xe9, 0x92], "cé’")
  expect_chars([0xe9, 0xc3, 0xa9, 0xa9, 0xf0, 0x9f, 0x98, 0x80, 0x85], "éé©😀…")
  expect_chars([0x81, 0x8d, 0x8f, 0x90, 0x9d], "\u{81}\u{8d}\u{8f}\u{90}\u{9d}")

  // These are cut short, too long, a surrogate and past the last code point.
  expect_chars([0xf0, 0x9f, 0x98], "ðŸ˜")
  expect_chars([0xc0, 0xa1, 0xe0, 0x80, 0xa1], "À¡à€¡")
  expect_chars([0xed, 0xa1, 0x80], "í¡€")
  expect_chars([0xf4, 0x91, 0x80, 0x80], "ô‘€€")
}

test "Windows-1252 that happens to be well-formed is read as UTF-8" {
  expect_chars([0xe9, 0x92, 0x92], "\u{9492}")  // é’’
  expect_chars([0xc9, 0x94], "\u{254}")         // É”
}

test "unpaired surrogates and an odd last byte are dropped" {
  (high, low) = (u16(0xd83d), u16(0xde00))
  (is_big_endian, odd) = (each(false, true), each("", "x"))
  examples: [(List<u16>, Str)] = [
    ([high, low], "😀"),
    ([high], ""),
    ([low, high], ""),
    ([high, high, low, low], "😀"),
    ([high, 0x61, low], "a"),
    ([0xd7ff, 0xd800, 0xdc00, 0xdbff, 0xdfff, 0xe000], "\u{d7ff}\u{10000}\u{10ffff}\u{e000}"),
  ]
  for (units, text) in examples {
    expect_chars(concat([utf16_bytes(units, is_big_endian), odd]), "\u{feff}{text}")
  }
}

test "any text reads back from UTF-8 and from UTF-16" (text: Text) {
  expect_chars(text, text)
  expect_chars(utf16_bytes(text.to_utf16(), each(false, true)), "\u{feff}{text}")
}

test "any bytes give the same characters, however they're read" (seed: Int, sizes: List<u8>) {
  bytes = awkward_bytes(seed)
  expect decode_reads(in_reads(bytes, sizes)) == decode_reads([bytes])
}

test "no more than three bytes are held back" (seed: Int, sizes: List<u8>) {
  var decoder = Decoder.new()
  contents = awkward_bytes(seed)
  for bytes in in_reads(contents, sizes) {
    _ = decoder.add(bytes)
    expect decoder.held.size <= 3
  }
}
