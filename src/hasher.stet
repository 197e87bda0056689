// Divides a file into pieces with a rolling hash, for every piece size in a single pass.
//
// A piece at level n ends wherever n chosen bits of the rolling hash are all zero. So a cut at one
// level is also a cut at every level below it, and one short list of cuts describes them all. When
// the list fills up, the lowest level is given up, along with the cuts that belong only to it.
import splitmix
import ./digest { Digest, Level, Signature, Symbol, max_level, max_pieces, min_level, symbol_bits }

// The rolling hash moves up two bits for each byte, so its lowest bits depend on very few bytes.
// Cuts are chosen by the bits from here up, which depend on the last 15 to 32. With fewer, a common
// word can decide most of a text's cuts.
const first_cut_bit = 28

// A long run of one byte settles the rolling hash at -1/3 of that byte's number. The numbers are
// chosen so that this is never a cut, or padding would crowd every other piece out of the digest.
const byte_numbers: List<u64> = List.filled_by(256, byte => {
  settled = splitmix.mix(u64(byte + 1) *% splitmix.increment) | (1 << first_cut_bit)
  0 -% (settled *% 3)
})

// `total` adds up a hash of the 16 bytes that end at each position before this one. Subtracting two
// totals gives a hash of the piece between them, so no level needs a hash of its own.
data Position { offset: Size = 0, total: u32 = 0 }

// Pieces end here at this level, and at all those below it.
data Cut { position: Position, level: Int }

pub type Hasher {
  rolling: u64 = 0,
  position: Position = Position {},
  level: Level = min_level,
  cuts: List<Cut> = [],
}

pub fn Hasher.new() -> Hasher { Hasher {} }

pub fn Hasher.add(edit self, bytes: [u8]) {
  var rest = bytes
  while not rest.is_empty() {
    (count, rolling, total) = roll_to_cut(rest, @rolling, @position.total, cut_mask(@level))
    rest = rest[count..]
    @rolling = rolling
    @position = Position { offset: @position.offset + count, total }
    level = cut_level(rolling)
    if level >= @level { @cut(Cut { position: @position, level }) }
  }
}

// Rolls on to the next cut or the end, and returns how many bytes that took, and the new state.
simd fn roll_to_cut(bytes: [u8], hash: u64, sum: u32, mask: u64) -> (Size, u64, u32) {
  var rolling = hash, total = sum, at: Size = 0
  while at + 2 <= bytes.size {
    // The hash after two bytes doesn't wait for the hash after one, which halves the longest chain.
    first = byte_numbers[Int(bytes[at])]
    halfway = roll(rolling, first)
    rolling = (rolling <<% 4) +% roll(first, byte_numbers[Int(bytes[at + 1])])
    total = total +% window_hash(halfway)
    if halfway & mask == 0 { return (at + 1, halfway, total) }
    total = total +% window_hash(rolling)
    at += 2
    if rolling & mask == 0 { return (at, rolling, total) }
  }

  if at < bytes.size {
    rolling = roll(rolling, byte_numbers[Int(bytes[at])])
    total = total +% window_hash(rolling)
  }

  (bytes.size, rolling, total)
}

inline fn roll(rolling: u64, byte_number: u64) -> u64 { (rolling <<% 2) +% byte_number }

// The low half of the rolling hash depends on the last 16 bytes. Without the product, a total would
// hardly depend on their order.
inline fn window_hash(rolling: u64) -> u32 {
  window = u32.wrap(rolling)
  window *% window.rotate_left(16)
}

// Returns the digest of the bytes that have been added so far.
pub fn Hasher.digest(self) -> Digest {
  Digest {
    size: @position.offset,
    level: @level,
    signatures: [
      @signature(@level),
      @signature(@level + 1),
      @signature(@level + 2),
      @signature(@level + 3),
    ],
  }
}

fn cut_mask(level: Level) -> u64 { ((u64(1) << level) - 1) << first_cut_bit }

// Nothing is cut at the highest level, so even a file that's crafted to be all cuts fits there.
fn cut_level(rolling: u64) -> Int {
  min((rolling >> first_cut_bit).trailing_zeros(), max_level - 1)
}

fn Hasher.cut(edit self, cut: Cut) {
  @cuts.push(cut)

  // This leaves room for the piece after the last cut.
  while @cuts.size >= max_pieces {
    next_level = @level + 1
    @cuts.retain(kept => kept.level >= next_level)
    @level = next_level
  }
}

fn Hasher.signature(self, level: Int) -> Signature {
  var symbols = List<Symbol>(), start = Position {}
  for cut in @cuts {
    if cut.level < level { continue }
    symbols.push(symbol_of_piece(start, cut.position))
    start = cut.position
  }

  if start.offset < @position.offset { symbols.push(symbol_of_piece(start, @position)) }
  symbols
}

fn symbol_of_piece(start: Position, end: Position) -> Symbol {
  u8(splitmix.mix(u64(end.total -% start.total)) >> (64 - symbol_bits))
}
