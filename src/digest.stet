// A file's digest, and how it's written: BYTES:PIECE_SIZE:SIGNATURE:SIGNATURE:SIGNATURE:SIGNATURE
//
// A signature has one character for each piece of the file. The first is for pieces of about
// PIECE_SIZE bytes, and each of the others is for pieces twice as large as the one before.
must not panic

part proofs/digest

pub const signature_count = 4
pub const max_pieces = 192
pub const symbol_bits = 6
pub const symbol_count = 1 << symbol_bits
pub const min_level = 4
pub const max_level = 36

// The pieces at level n have 2^n bytes on average.
pub type Level = Int where min_level <= it <= max_level

// The hash of one piece.
pub type Symbol = u8 where it < symbol_count
pub type Signature = List<Symbol> where it.size <= max_pieces

// signatures[n] is for the pieces at level + n.
pub data Digest { size: Size, level: Level, signatures: [Signature; signature_count] }

pub table Problem | message: LogLine {
  bad_fields      | "a digest has six fields, with colons between them"
  bad_size        | "the file's size isn't a number of bytes"
  bad_piece_size  | "the piece size isn't a power of two from 16 to 2^36"
  bad_symbol      | "a signature has a character that isn't a letter, a digit, + or /"
  too_many_pieces | "a signature has more than 192 characters"
}

const alphabet = "ABCDEFGHIJKLMNOPQRSTUVWXYZabcdefghijklmnopqrstuvwxyz0123456789+/"
const symbols_by_byte: List<Symbol?> = List.filled_by(256, byte => find_symbol(byte))

fn find_symbol(byte: Int) -> Symbol? {
  Symbol.of(try u8.of(try alphabet.bytes.find_where(letter => Int(letter) == byte)))
}

pub fn Digest.text(self) -> Text {
  claim result == written(self)

  var text = "{@size}:{1 << @level}"
  for step, signature in @signatures {
    invariant text == written_up_to(self, step)

    text.push(':')
    for at, symbol in signature {
      invariant text == written_up_to(self, step) + [':'] + letters(signature[..at])

      text.push_char(Char(alphabet[Int(symbol)]))
    }
  }

  text
}

pub spec fn written(digest: Digest) -> [u8] { written_up_to(digest, signature_count) }

spec fn written_up_to(digest: Digest, count: Int) -> [u8] {
  require 0 <= count <= signature_count

  if count == 0 {
    return signed_decimal(digest.size) + [':'] + signed_decimal(1 << digest.level)
  }

  written_up_to(digest, count - 1) + [':'] + letters(digest.signatures[count - 1])
}

spec fn letters(signature: [Symbol]) -> [u8] { signature.map(symbol => alphabet[Int(symbol)]) }

pub fn Digest.parse(text: Str) -> Digest {
  // Every digest reads back as it was written.
  claim every digest: Digest {
    if text == written(digest) { succeeds and result == digest }
  }

  prove every digest: Digest {
    if text == written(digest) { text.parts(':') == fields_of(digest) }
  } by {
    has_six_fields(digest)
  }

  [size, piece_size, first, second, third, fourth] =
    text.split(':').list() else fail Problem.bad_fields
  Digest {
    size: parse_size(size) else fail Problem.bad_size,
    level: parse_level(piece_size) else fail Problem.bad_piece_size,
    signatures: [
      parse_signature(first),
      parse_signature(second),
      parse_signature(third),
      parse_signature(fourth),
    ],
  }
}

fn parse_size(digits: Str) -> Size? {
  claim every size: Size {
    if digits == signed_decimal(size) { result == size }
  }

  Size.of(try digits.parse_digits(10))
}

fn parse_level(digits: Str) -> Level? {
  claim every level: Level {
    if digits == signed_decimal(1 << level) { result == level }
  }

  piece_size = u64(try parse_size(digits))
  if piece_size.is_power_of_two() { Level.of(piece_size.trailing_zeros()) } else { none }
}

pub fn parse_signature(text: Str) -> Signature {
  claim every signature: Signature {
    if text == letters(signature) { succeeds and result == signature }
  }

  symbols = text.bytes.map(byte => symbols_by_byte[Int(byte)] else fail Problem.bad_symbol)
  Signature.of(symbols) else fail Problem.too_many_pieces
}
