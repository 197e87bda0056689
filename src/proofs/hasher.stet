part of hasher

proof fn one_more_byte(before: [u8], bytes: [u8], at: Int) {
  require 0 <= at < bytes.size

  spec (shorter, longer) = (before + bytes[..at], before + bytes[..at + 1])
  claim hash_of(longer) == roll(hash_of(shorter), byte_numbers[Int(bytes[at])])
  claim total_of(longer) == total_of(shorter) +% window_hash(hash_of(longer))
}

// A cut at one level is also a cut at every level below it.
proof fn cuts_nest(contents: [u8], lower: Int, higher: Int) {
  require lower <= higher
  claim cuts_in(contents, lower).filter(cut => cut.level >= higher) == cuts_in(contents, higher)
}

proof fn mask_finds_every_cut(hash: u64, level: Level) {
  claim if hash & cut_mask(level) != 0 { cut_level(hash) < level }
}

// Only the last byte of a roll can end a piece.
proof fn cuts_after_a_roll(before: [u8], bytes: [u8], count: Int, level: Level) {
  require 1 <= count <= bytes.size
  require every n in 1..count { hash_of(before + bytes[..n]) & cut_mask(level) != 0 }

  spec after = before + bytes[..count]
  spec cut = Cut { position: position_after(after), level: cut_level(hash_of(after)) }
  claim cuts_in(after, level)
    == cuts_in(before, level) + if cut.level >= level { [cut] } else { [] }
  claim cuts_in(after, level - 1).size >= cuts_in(before, level - 1).size

  if count > 1 {
    cuts_after_a_roll(before, bytes, count - 1, level)
    mask_finds_every_cut(hash_of(before + bytes[..count - 1]), level)
  }
}
