test "a digest is written as its size, its piece size and four signatures" {
  digest = Digest { size: 70, level: 5, signatures: [[0, 26, 52, 62, 63], [1, 2], [25], []] }
  expect digest.text() == "70:32:Aa0+/:BC:Z:"
  expect Digest.parse("70:32:Aa0+/:BC:Z:") == digest
}

test "every digest reads back as it was written" (digest: Digest) {
  expect Digest.parse(digest.text()) == digest
}

test "the largest digest is read" {
  longest = alphabet.repeat(3)
  text = "{1 << 56}:{1 << 36}:{longest}:{longest}:{longest}:{longest}"
  expect Digest.parse(text).text() == text
}

test "a damaged digest is refused" {
  expect Digest.parse(each("", "1:16:A:A:A", "1:16:A:A:A:A:A")) fails :bad_fields
  expect Digest.parse("{each("", "-1", "x", "9".repeat(20))}:16::::") fails :bad_size
  expect Digest.parse("1:{each(0, 8, 24, 1 << 37)}::::") fails :bad_piece_size
  expect Digest.parse("1:16:A:A:A:{each("=", "é", " ")}") fails :bad_symbol
  expect Digest.parse("1:16:{"A".repeat(193)}:::") fails :too_many_pieces
}
