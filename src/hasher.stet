// Divides a file into pieces with a rolling hash, for every piece size in a single pass.
//
// A piece at level n ends wherever n chosen bits of the rolling hash are all zero. So a cut at one
// level is also a cut at every level below it, and one short list of cuts describes them all. When
// the list fills up, the lowest level is given up, along with the cuts that belong only to it.
part proofs/hasher

import splitmix
import ./digest {
  Digest, Level, Signature, Symbol, max_level, max_pieces, min_level, signature_count, symbol_bits,
}

// The rolling hash moves up two bits for each byte, so its lowest bits depend on very few bytes.
// Cuts are chosen by the bits from here up, which depend on the last 15 to 32. With fewer, a common
// word can decide most of a text's cuts.
const first_cut_bit = 28

// A long run of one byte settles the rolling hash at -1/3 of that byte's number. The numbers are
// chosen so that this is never a cut, or padding would crowd every other piece out of the digest.
const byte_numbers: List<u64> = List.filled_by(256, byte => {
  settled = splitmix.mix(u64(byte + 1) *% splitmix.increment) | (1 << first_cut_bit)
  0 -% (settled *% 3)
})

// A table of a few values may have no cuts at all, and then a signature describes little but its
// heading. That shows in pieces that average over this many times their size, as they do in about
// one ordinary file in 8,000.
const max_oversize = 4

// `total` adds up a hash of the 16 bytes that end at each position before this one. Subtracting two
// totals gives a hash of the piece between them, so no level needs a hash of its own.
data Position { offset: Size = 0, total: u32 = 0 }

// Pieces end here at this level, and at all those below it.
data Cut { position: Position, level: Int }

pub type Hasher {
  rolling: u64 = 0,
  position: Position = Position {},
  level: Level = min_level,
  cuts: List<Cut> = [],
  last_byte: u8? = none,
  unpadded_size: Size = 0,
  pub readonly contents: ProofOnly<List<u8>> = proof_only([]),
}
  // The state depends on the bytes that have been added, and not on how they were divided.
  claim @position.offset == @contents.size
  claim @rolling == hash_of(@contents) and @position.total == total_of(@contents)
  claim @cuts == cuts_in(@contents, @level)
  claim is_level_of(@level, @contents)
  claim @last_byte == @contents.last() and @unpadded_size == unpadded_size_of(@contents)

pub fn Hasher.new() -> Hasher {
  claim result.contents.is_empty()

  Hasher {}
}

pub fn Hasher.add(edit self, bytes: [u8]) {
  claim @contents == old @contents + bytes

  var rest = bytes
  while not rest.is_empty() {
    // No byte is lost or taken twice.
    invariant @contents + rest == old @contents + bytes

    (count, rolling, total) =
      roll_to_cut(rest, @rolling, @position.total, cut_mask(@level), @contents)
    proof cuts_after_a_roll(@contents, rest, count, @level)
    @unpadded_size += count_changes(@last_byte, rest[..count], @contents)
    @last_byte = rest[count - 1]
    @contents = proof_only(@contents + rest[..count])
    rest = rest[count..]
    @rolling = rolling
    @position = Position { offset: @position.offset + count, total }
    level = cut_level(rolling)
    if level >= @level { @cuts.push(Cut { position: @position, level }) }

    // This leaves room for the piece after the last cut.
    while @cuts.size >= max_pieces {
      // Giving up a level leaves just the next level's cuts.
      invariant @cuts == cuts_in(@contents, @level)

      next_level = @level + 1
      proof cuts_nest(@contents, @level, next_level)
      @cuts.retain(kept => kept.level >= next_level)
      @level = next_level
    }
  }
}

// Rolls on to the next cut or the end, and returns how many bytes that took, and the new state.
simd fn roll_to_cut(
  bytes: [u8],
  hash: u64,
  sum: u32,
  mask: u64,
  before: ProofOnly<List<u8>>,
) -> (Size, u64, u32) {
  proved require hash == hash_of(before) and sum == total_of(before)
  claim min(1, bytes.size) <= result.0 <= bytes.size
  claim result.1 == hash_of(before + bytes[..result.0])
  claim result.2 == total_of(before + bytes[..result.0])
  claim every n in 1..result.0 { hash_of(before + bytes[..n]) & mask != 0 }

  var rolling = hash, total = sum, at: Size = 0
  while at + 2 <= bytes.size {
    invariant rolling == hash_of(before + bytes[..at]) and total == total_of(before + bytes[..at])

    proof one_more_byte(before, bytes, at)
    proof one_more_byte(before, bytes, at + 1)

    // The hash after two bytes doesn't wait for the hash after one, which halves the longest chain.
    first = byte_numbers[Int(bytes[at])]
    halfway = roll(rolling, first)
    rolling = (rolling <<% 4) +% roll(first, byte_numbers[Int(bytes[at + 1])])
    prove halfway == hash_of(before + bytes[..at + 1])
    prove rolling == hash_of(before + bytes[..at + 2])
    total = total +% window_hash(halfway)
    if halfway & mask == 0 { return (at + 1, halfway, total) }
    total = total +% window_hash(rolling)
    at += 2
    if rolling & mask == 0 { return (at, rolling, total) }
  }

  if at < bytes.size {
    rolling = roll(rolling, byte_numbers[Int(bytes[at])])
    total = total +% window_hash(rolling)
  }

  (bytes.size, rolling, total)
}

inline fn roll(rolling: u64, byte_number: u64) -> u64 { (rolling <<% 2) +% byte_number }

// The low half of the rolling hash depends on the last 16 bytes. Without the product, a total would
// hardly depend on their order.
inline fn window_hash(rolling: u64) -> u32 {
  window = u32.wrap(rolling)
  window *% window.rotate_left(16)
}

// Counts the bytes that differ from the one before them.
simd fn count_changes(last_byte: u8?, bytes: [u8], before: ProofOnly<List<u8>>) -> Size {
  proved require last_byte == before.last() and not bytes.is_empty()
  claim unpadded_size_of(before) + result == unpadded_size_of(before + bytes)

  var changes = if last_byte == bytes[0] { 0 } else { 1 }
  for at in 1..bytes.size {
    changes += if bytes[at - 1] == bytes[at] { 0 } else { 1 }
  }

  changes
}

// Returns the digest of the bytes that have been added so far. Its signatures are empty if they'd
// stand for too little of the file, so that it's never judged by them.
pub fn Hasher.digest(self) -> Digest {
  claim is_digest_of(result, @contents)

  finest = @signature(@level)
  expected_size = finest.size * (1 << @level)
  signatures: [Signature; signature_count] = if @unpadded_size > max_oversize * expected_size {
    [[], [], [], []]
  } else {
    [finest, @signature(@level + 1), @signature(@level + 2), @signature(@level + 3)]
  }

  Digest { size: @position.offset, level: @level, signatures }
}

fn cut_mask(level: Level) -> u64 { ((u64(1) << level) - 1) << first_cut_bit }

// Nothing is cut at the highest level, so even a file that's crafted to be all cuts fits there.
fn cut_level(rolling: u64) -> Int {
  min((rolling >> first_cut_bit).trailing_zeros(), max_level - 1)
}

fn Hasher.signature(self, level: Int) -> Signature {
  proved require level >= @level
  claim result == signature_of(@contents, level)

  proof cuts_nest(@contents, @level, level)
  var symbols = List<Symbol>(), start = Position {}
  for at, cut in @cuts {
    invariant symbols == symbols_up_to(@cuts[..at].filter(each => each.level >= level))
    invariant start == end_of(@cuts[..at].filter(each => each.level >= level))

    if cut.level < level { continue }
    symbols.push(symbol_of_piece(start, cut.position))
    start = cut.position
  }

  if start.offset < @position.offset { symbols.push(symbol_of_piece(start, @position)) }
  symbols
}

fn symbol_of_piece(start: Position, end: Position) -> Symbol {
  u8(splitmix.mix(u64(end.total -% start.total)) >> (64 - symbol_bits))
}

// What a file's digest is, in terms of its bytes alone.
pub spec fn is_digest_of(digest: Digest, contents: [u8]) -> Bool {
  digest.size == contents.size
    and is_level_of(digest.level, contents)
    and every step in 0..signature_count {
      digest.signatures[step]
        == if has_too_few_pieces(contents, digest.level) {
          []
        } else {
          signature_of(contents, digest.level + step)
        }
    }
}

pub proof fn a_file_has_one_digest(contents: [u8], a: Digest, b: Digest) {
  require is_digest_of(a, contents), is_digest_of(b, contents)
  claim a == b

  if a.level < b.level { cuts_nest(contents, a.level, b.level - 1) }
  if b.level < a.level { cuts_nest(contents, b.level, a.level - 1) }
}

// The lowest level whose pieces fit in a signature.
spec fn is_level_of(level: Level, contents: [u8]) -> Bool {
  cuts_in(contents, level).size < max_pieces
    and (level == min_level or cuts_in(contents, level - 1).size >= max_pieces)
}

spec fn has_too_few_pieces(contents: [u8], level: Level) -> Bool {
  unpadded_size_of(contents) > 4 * signature_of(contents, level).size * (1 << level)
}

// A run of one byte counts once, however long it is.
spec fn unpadded_size_of(contents: [u8]) -> Int {
  last = contents.last() else return 0
  earlier = contents[..contents.size - 1]
  unpadded_size_of(earlier) + if earlier.last() == last { 0 } else { 1 }
}

spec fn signature_of(contents: [u8], level: Int) -> [Symbol] {
  cuts = cuts_in(contents, level)
  end = position_after(contents)
  last_piece = if end_of(cuts).offset < end.offset {
    [symbol_of_piece(end_of(cuts), end)]
  } else {
    []
  }

  symbols_up_to(cuts) + last_piece
}

spec fn symbols_up_to(cuts: [Cut]) -> [Symbol] {
  last = cuts.last() else return []
  earlier = cuts[..cuts.size - 1]
  symbols_up_to(earlier) + [symbol_of_piece(end_of(earlier), last.position)]
}

spec fn end_of(cuts: [Cut]) -> Position {
  if cuts.last() is some(cut) { cut.position } else { Position {} }
}

spec fn cuts_in(contents: [u8], level: Int) -> [Cut] {
  if contents.is_empty() { return [] }
  cut = Cut { position: position_after(contents), level: cut_level(hash_of(contents)) }
  cuts_in(contents[..contents.size - 1], level) + if cut.level >= level { [cut] } else { [] }
}

spec fn position_after(contents: [u8]) -> Position {
  Position { offset: min(contents.size, 1 << 56), total: total_of(contents) }
}

spec fn total_of(contents: [u8]) -> u32 {
  if contents.is_empty() { return 0 }
  total_of(contents[..contents.size - 1]) +% window_hash(hash_of(contents))
}

spec fn hash_of(contents: [u8]) -> u64 {
  last = contents.last() else return 0
  roll(hash_of(contents[..contents.size - 1]), byte_numbers[Int(last)])
}
