part of decoder

// What's still to come in a file, which may be any number of bytes.
spec data Unread { bytes: List<u8> }

// However the file goes on, it begins with these characters, and the next begins at `held`.
spec fn is_settled(encoding: Encoding, contents: [u8], chars: [Char], held: [u8]) -> Bool {
  every rest: Unread {
    read_as(encoding, contents + rest.bytes) == chars + read_as(encoding, held + rest.bytes)
  }
}

proof fn more_can_be_held(
  known: Encoding?,
  contents: [u8],
  chars: [Char],
  held: [u8],
  bytes: [u8],
) {
  claim if known is some(encoding) and is_settled(encoding, contents, chars, held) {
    is_settled(encoding, contents + bytes, chars, held + bytes)
  }

  if known is some(encoding) and is_settled(encoding, contents, chars, held) {
    prove every rest: Unread {
      read_as(encoding, contents + bytes + rest.bytes)
        == chars + read_as(encoding, held + bytes + rest.bytes)
    } by {
      spec more = Unread { bytes: bytes + rest.bytes }
      prove read_as(encoding, contents + more.bytes) == chars + read_as(encoding, held + more.bytes)
    }
  }
}

proof fn one_reads_back(encoding: Encoding, char: Char, rest: [u8]) {
  claim read_as(encoding, bytes_for(encoding, char) + rest) == [char] + read_as(encoding, rest)
}

proof fn all_read_back(encoding: Encoding, chars: [Char]) {
  claim read_as(encoding, chars.flat_map(char => bytes_for(encoding, char))) == chars

  if chars.first() is some(first) {
    all_read_back(encoding, chars[1..])
    one_reads_back(encoding, first, chars[1..].flat_map(char => bytes_for(encoding, char)))
  }
}
