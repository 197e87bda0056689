// Turns a file's bytes into characters as they're read, guessing its encoding from the first two.

type Encoding = utf8 | utf16_le | utf16_be

// In every encoding, this many bytes are enough to tell which character comes next.
const max_char_size = 4

// What Windows-1252 has for the bytes from 80 to 9F. The others are their own code points.
const windows_chars: [Char; 32] = [
  '€', '\u{81}', '‚', 'ƒ', '„', '…', '†', '‡', 'ˆ', '‰', 'Š', '‹', 'Œ', '\u{8d}', 'Ž', '\u{8f}',
  '\u{90}', '‘', '’', '“', '”', '•', '–', '—', '˜', '™', 'š', '›', 'œ', '\u{9d}', 'ž', 'Ÿ',
]

// The last few bytes are held back, since the next read may change what they mean.
pub type Decoder { encoding: Encoding? = none, held: List<u8> = [] }

pub fn Decoder.new() -> Decoder { Decoder {} }

// Returns the next characters. A byte-order mark is one of them, as U+FEFF.
pub fn Decoder.add(edit self, bytes: [u8]) -> List<Char> {
  @held.extend(bytes)
  if @held.size < max_char_size { return [] }

  encoding = @encoding else encoding_of(@held)
  (chars, used) = decode(encoding, @held, @held.size - max_char_size + 1)
  @encoding = encoding
  @held.remove_range(0, used)
  chars
}

// Returns the characters that are left when the file ends.
pub fn Decoder.finish(self) -> List<Char> {
  decode(@encoding else encoding_of(@held), @held, @held.size).0
}

fn encoding_of(start: [u8]) -> Encoding {
  match start {
    [0xff, 0xfe, ..] => :utf16_le
    [0xfe, 0xff, ..] => :utf16_be
    else => :utf8
  }
}

// Returns the characters that begin before `end`, and how many bytes that took.
fn decode(encoding: Encoding, bytes: [u8], end: Size) -> (List<Char>, Size) {
  require end <= bytes.size

  var chars = List<Char>(), at: Size = 0
  chars.reserve(end)
  while at < end {
    (found, size) = match encoding {
      :utf8 => utf8_at(bytes, at)
      :utf16_le | :utf16_be => utf16_at(bytes, at, encoding)
    }

    if found is some(char) { chars.push(char) }
    at += size
  }

  (chars, at)
}

inline fn utf8_at(bytes: [u8], at: Size) -> (Char?, Size) {
  if bytes.decode_char(at) is some((char, size)) { return (char, size) }
  byte = bytes[at]
  (if byte is 0x80..=0x9f { windows_chars[byte - 0x80] } else { Char(byte) }, 1)
}

// An unpaired surrogate or an odd last byte is no character.
inline fn utf16_at(bytes: [u8], at: Size, encoding: Encoding) -> (Char?, Size) {
  first = unit_at(bytes, at, encoding) else return (none, 1)
  if first is 0xd800..=0xdbff
      and unit_at(bytes, at + 2, encoding) is some(second)
      and second is 0xdc00..=0xdfff {
    return (Char(0x1_0000 + (u32(first - 0xd800) << 10) + u32(second - 0xdc00)), 4)
  }

  (Char.of(first), 2)
}

inline fn unit_at(bytes: [u8], at: Int, encoding: Encoding) -> u16? {
  if encoding is :utf16_le { bytes.le16(at) } else { bytes.be16(at) }
}

// What a file's characters are, in terms of its bytes alone.
pub spec fn chars_of(contents: [u8]) -> [Char] {
  if contents.size >= 2 and contents[0] == 0xff and contents[1] == 0xfe {
    read_as(:utf16_le, contents)
  } else if contents.size >= 2 and contents[0] == 0xfe and contents[1] == 0xff {
    read_as(:utf16_be, contents)
  } else {
    read_as(:utf8, contents)
  }
}

spec fn read_as(encoding: Encoding, bytes: [u8]) -> [Char] {
  decreases bytes.size

  if bytes.is_empty() { return [] }
  if encoding is :utf8 {
    if not utf8_whole(bytes, 0) {
      return [in_windows_1252(bytes[0])] + read_as(encoding, bytes[1..])
    }

    return [Char(u32(utf8_point(bytes, 0)))] + read_as(encoding, bytes[utf8_width(bytes[0])..])
  }

  if bytes.size == 1 { return [] }
  first = first_unit(encoding, bytes)
  if first < 0xd800 or first > 0xdfff { return [Char(u32(first))] + read_as(encoding, bytes[2..]) }
  if first < 0xdc00 and bytes.size >= 4 and 0xdc00 <= first_unit(encoding, bytes[2..]) <= 0xdfff {
    point = 0x1_0000 + (first - 0xd800) * 1024 + first_unit(encoding, bytes[2..]) - 0xdc00
    return [Char(u32(point))] + read_as(encoding, bytes[4..])
  }

  read_as(encoding, bytes[2..])
}

spec fn in_windows_1252(byte: u8) -> Char {
  if 0x80 <= byte < 0xa0 { windows_chars[byte - 0x80] } else { Char(byte) }
}

spec fn first_unit(encoding: Encoding, bytes: [u8]) -> Int {
  require bytes.size >= 2

  if encoding is :utf16_le { bytes[0] + 256 * bytes[1] } else { 256 * bytes[0] + bytes[1] }
}
