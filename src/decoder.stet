// Turns a file's bytes into characters as they're read, guessing its encoding from the first two.
part proofs/decoder

pub type Encoding = utf8 | utf16_le | utf16_be

// In every encoding, this many bytes are enough to tell which character comes next.
const max_char_size = 4

// What Windows-1252 has for the bytes from 80 to 9F. The others are their own code points.
const windows_chars: [Char; 32] = [
  '€', '\u{81}', '‚', 'ƒ', '„', '…', '†', '‡', 'ˆ', '‰', 'Š', '‹', 'Œ', '\u{8d}', 'Ž', '\u{8f}',
  '\u{90}', '‘', '’', '“', '”', '•', '–', '—', '˜', '™', 'š', '›', 'œ', '\u{9d}', 'ž', 'Ÿ',
]

// The last few bytes are held back, since the next read may change what they mean.
pub type Decoder {
  encoding: Encoding? = none,
  held: List<u8> = [],
  pub readonly contents: ProofOnly<List<u8>> = proof_only([]),
  pub readonly chars: ProofOnly<List<Char>> = proof_only([]),
}
  claim @held.size < max_char_size
  claim if @encoding is none { @held == @contents and @chars.is_empty() }

  // The characters that have been returned are right, however the file goes on.
  claim if @encoding is some(encoding) {
    @contents.size >= 2
      and encoding == marked_encoding(@contents)
      and is_settled(encoding, @contents, @chars, @held)
  }

pub fn Decoder.new() -> Decoder {
  claim result.contents.is_empty() and result.chars.is_empty()

  Decoder {}
}

// Returns the next characters. A byte-order mark is one of them, as U+FEFF.
pub fn Decoder.add(edit self, bytes: [u8]) -> List<Char> {
  claim @contents == old @contents + bytes and @chars == old @chars + result

  proof more_can_be_held(@encoding, @contents, @chars, @held, bytes)
  @contents = proof_only(@contents + bytes)
  @held.extend(bytes)
  if @held.size < max_char_size { return [] }

  encoding = @encoding else encoding_of(@held)
  (chars, used) = decode(encoding, @held, @held.size - max_char_size + 1)
  @encoding = encoding
  @held.remove_range(0, used)
  @chars = proof_only(@chars + chars)
  chars
}

// Returns the characters that are left when the file ends.
pub fn Decoder.finish(self) -> List<Char> {
  claim @chars + result == chars_of(@contents)

  decode(@encoding else encoding_of(@held), @held, @held.size).0
}

fn encoding_of(start: [u8]) -> Encoding {
  claim result == marked_encoding(start)

  match start {
    [0xff, 0xfe, ..] => :utf16_le
    [0xfe, 0xff, ..] => :utf16_be
    else => :utf8
  }
}

// Returns the characters that begin before `end`, and how many bytes that took.
fn decode(encoding: Encoding, bytes: [u8], end: Size) -> (List<Char>, Size) {
  require end <= bytes.size
  claim end <= result.1 <= bytes.size
  claim every rest: Unread {
    if rest.bytes.is_empty() or end + 3 <= bytes.size {
      read_as(encoding, bytes + rest.bytes)
        == result.0 + read_as(encoding, bytes[result.1..] + rest.bytes)
    }
  }

  var chars = List<Char>(), at: Size = 0
  chars.reserve(end)
  while at < end {
    // Each character so far was read with all the bytes that could have changed it.
    invariant every rest: Unread {
      if rest.bytes.is_empty() or end + 3 <= bytes.size {
        read_as(encoding, bytes + rest.bytes) == chars + read_as(encoding, bytes[at..] + rest.bytes)
      }
    }

    (found, size) = char_at(bytes, at, encoding)
    if found is some(char) { chars.push(char) }
    at += size
  }

  (chars, at)
}

// Returns the character that begins here, if one does, and how many bytes to go on by.
inline fn char_at(bytes: [u8], at: Size, encoding: Encoding) -> (Char?, Size) {
  require at < bytes.size
  claim 1 <= result.1 <= bytes.size - at
  claim every rest: Unread {
    if rest.bytes.is_empty() or at + 4 <= bytes.size {
      read_as(encoding, bytes[at..] + rest.bytes)
        == (if result.0 is some(char) { [char] } else { [] })
          + read_as(encoding, bytes[at + result.1..] + rest.bytes)
    }
  }

  match encoding {
    :utf8 => utf8_at(bytes, at)
    :utf16_le | :utf16_be => utf16_at(bytes, at, encoding)
  }
}

inline fn utf8_at(bytes: [u8], at: Size) -> (Char?, Size) {
  require at < bytes.size
  claim if utf8_whole(bytes, at) {
    result.0 is some(char)
      and Int(char) == utf8_point(bytes, at)
      and result.1 == utf8_width(bytes[at])
  } else {
    result.0 == in_windows_1252(bytes[at]) and result.1 == 1
  }

  if bytes.decode_char(at) is some((char, size)) { return (char, size) }
  byte = bytes[at]
  (if byte is 0x80..=0x9f { windows_chars[byte - 0x80] } else { Char(byte) }, 1)
}

// An unpaired surrogate or an odd last byte is no character.
inline fn utf16_at(bytes: [u8], at: Size, encoding: Encoding) -> (Char?, Size) {
  first = unit_at(bytes, at, encoding) else return (none, 1)
  if first is 0xd800..=0xdbff
      and unit_at(bytes, at + 2, encoding) is some(second)
      and second is 0xdc00..=0xdfff {
    return (Char(0x1_0000 + (u32(first - 0xd800) << 10) + u32(second - 0xdc00)), 4)
  }

  (Char.of(first), 2)
}

inline fn unit_at(bytes: [u8], at: Int, encoding: Encoding) -> u16? {
  if encoding is :utf16_le { bytes.le16(at) } else { bytes.be16(at) }
}

// What a file's characters are, in terms of its bytes alone.
pub spec fn chars_of(contents: [u8]) -> [Char] { read_as(marked_encoding(contents), contents) }

spec fn marked_encoding(contents: [u8]) -> Encoding {
  if contents.size < 2 { return :utf8 }
  if contents[0] == 0xff and contents[1] == 0xfe { return :utf16_le }
  if contents[0] == 0xfe and contents[1] == 0xff { :utf16_be } else { :utf8 }
}

spec fn read_as(encoding: Encoding, bytes: [u8]) -> [Char] {
  decreases bytes.size

  if bytes.is_empty() { return [] }
  if encoding is :utf8 {
    if not utf8_whole(bytes, 0) {
      return [in_windows_1252(bytes[0])] + read_as(encoding, bytes[1..])
    }

    return [Char(u32(utf8_point(bytes, 0)))] + read_as(encoding, bytes[utf8_width(bytes[0])..])
  }

  if bytes.size == 1 { return [] }
  first = first_unit(encoding, bytes)
  if first < 0xd800 or first > 0xdfff { return [Char(u32(first))] + read_as(encoding, bytes[2..]) }
  if first < 0xdc00 and bytes.size >= 4 and 0xdc00 <= first_unit(encoding, bytes[2..]) <= 0xdfff {
    point = 0x1_0000 + (first - 0xd800) * 1024 + first_unit(encoding, bytes[2..]) - 0xdc00
    return [Char(u32(point))] + read_as(encoding, bytes[4..])
  }

  read_as(encoding, bytes[2..])
}

spec fn in_windows_1252(byte: u8) -> Char {
  if 0x80 <= byte < 0xa0 { windows_chars[byte - 0x80] } else { Char(byte) }
}

spec fn first_unit(encoding: Encoding, bytes: [u8]) -> Int {
  require bytes.size >= 2

  if encoding is :utf16_le { bytes[0] + 256 * bytes[1] } else { 256 * bytes[0] + bytes[1] }
}

// The file that an editor writes for these characters. In UTF-16 it begins with a byte-order mark.
pub spec fn saved_as(encoding: Encoding, chars: [Char]) -> [u8] {
  (mark_for(encoding) + chars).flat_map(char => bytes_for(encoding, char))
}

pub spec fn mark_for(encoding: Encoding) -> [Char] {
  if encoding is :utf8 { [] } else { ['\u{feff}'] }
}

spec fn bytes_for(encoding: Encoding, char: Char) -> [u8] {
  point = Int(char)
  if encoding is :utf8 { return utf8_of(point) }
  if point < 0x1_0000 { return unit_bytes(encoding, u16(point)) }
  unit_bytes(encoding, u16(0xd800 + (point - 0x1_0000) / 1024))
    + unit_bytes(encoding, u16(0xdc00 + point % 1024))
}

spec fn unit_bytes(encoding: Encoding, unit: u16) -> [u8] {
  (high, low) = (u8(unit / 256), u8(unit % 256))
  if encoding is :utf16_le { [low, high] } else { [high, low] }
}

// No character is lost or misread, whichever encoding it was saved in.
pub proof fn saved_chars_read_back(encoding: Encoding, chars: [Char]) {
  claim chars_of(saved_as(encoding, chars)) == mark_for(encoding) + chars

  all_read_back(encoding, mark_for(encoding) + chars)
  prove marked_encoding(saved_as(encoding, chars)) == encoding
}
