import ./samples { digest_of, prose, repeated }

// The plain version has no running state. It works out the hash at each byte from the bytes before
// it, and reads the whole file again for each piece size.
fn plain_hash_at(contents: [u8], last: Int) -> u64 {
  var hash: u64 = 0
  for age in 0..min(32, last + 1) {
    hash = hash +% (byte_numbers[Int(contents[last - age])] <<% (2 * age))
  }

  hash
}

fn plain_is_cut(hash: u64, level: Int) -> Bool {
  level <= 35 and (hash >> 28) % (u64(1) << level) == 0
}

fn plain_signature(hashes: [u64], level: Int) -> Signature {
  var symbols = List<Symbol>(), piece: u32 = 0
  for at, hash in hashes {
    piece = piece +% u32.wrap(hash) *% u32.wrap(hash).rotate_left(16)
    if plain_is_cut(hash, level) or at == hashes.size - 1 {
      symbols.push(u8(splitmix.mix(u64(piece)) >> 58))
      piece = 0
    }
  }

  symbols
}

fn plain_digest(contents: [u8]) -> Digest {
  hashes = List.filled_by(contents.size, at => plain_hash_at(contents, at))
  var level = 4
  while hashes.count(hash => plain_is_cut(hash, level)) > 191 { level += 1 }
  var digest = Digest { size: contents.size, level, signatures: [[], [], [], []] }
  var unpadded = copy contents
  unpadded.dedup()
  if unpadded.size > plain_signature(hashes, level).size << (level + 2) { return digest }
  for step in 0..4 {
    digest.signatures[step] = plain_signature(hashes, level + step)
  }

  digest
}

type FileSize = Int where 0 <= it <= 15_000

test "one pass gives the plain version's digest" (seed: Int, size: FileSize, ending: List<u8>) {
  contents = prose(seed, size) + ending
  expect digest_of(contents) == plain_digest(contents)
}

test "a file has one digest, however it's read" (seed: Int, size: FileSize, reads: List<u16>) {
  contents = prose(seed, size)
  var hasher = Hasher.new(), at = 0
  for length in reads {
    end = min(at + length, size)
    hasher.add(contents[at..end])
    at = end
  }

  for byte in contents[at..] { hasher.add([byte]) }
  expect hasher.digest() == digest_of(contents)
}

test "the piece size doubles just when the signature would get too long" {
  contents = prose(1, 6000)
  var hasher = Hasher.new(), at = 0
  while hasher.level == 4 {
    hasher.add([contents[at]])
    at += 1
  }

  before = digest_of(contents[..at - 1])
  expect before.level == 4 and before.signatures[0].size == 192
  expect before == plain_digest(contents[..at - 1])
  expect hasher.digest() == plain_digest(contents[..at])
}

test "a file loses its signatures just when its pieces average over four times their size" {
  var heading = prose(1, 300)
  heading.dedup()

  // The padding counts as one byte, and the dashes have no cuts.
  padding = each(1, 5000)
  contents = heading + List.filled(padding, u8(0)) + repeated("- ", 2000)
  pieces = digest_of(contents[..400 + padding]).signatures[0].size
  limit = 4 * 16 * pieces + padding - 1
  size = each(limit, limit + 1)
  expect digest_of(contents[..size]).text().ends_with(":16::::") == (size > limit)
  expect digest_of(contents[..size]) == plain_digest(contents[..size])
}

// People keep listings, so a change that alters this digest would spoil theirs.
test "the digest of a known file doesn't change" {
  numbers = List.filled_by(150, n => "{n + 1}\n").join("")
  expect digest_of(numbers).text() == "492:16:68EtCSBcGDDTtLBp808WcHCW5:68CvTMLB87W5:TDB87W5:TDB8E"
}

test "an empty file has no pieces" { expect digest_of([]).text() == "0:16::::" }

// Until the run's 15th byte, the bits that choose the lowest cuts still depend on what came
// before.
test "a run of one byte is never cut once the hash has settled" {
  var hasher = Hasher.new()
  hasher.add(List.filled(500, u8(each(0..256))))
  expect hasher.level == 4 and hasher.cuts.all(cut => cut.position.offset < 15)
}

// Returns 32 bytes after which the rolling hash is zero. Each byte clears two more of its bits.
fn bytes_that_hash_to_zero() -> List<u8> {
  var bytes = List<u8>()
  for age in 0..32 {
    byte = List.filled_by(256, n => u8(n)).first_where(candidate => {
      plain_hash_at(concat([[candidate], bytes]), age).trailing_zeros() >= 2 * (age + 1)
    }) else panic("some byte has each pair of low bits")

    bytes.insert(0, byte)
  }

  bytes
}

test "a file that's crafted to be cut at every level still has a digest" {
  crafted = bytes_that_hash_to_zero()
  contents = List.filled_by(32 * 300, at => crafted[at % 32])
  expect digest_of(contents).level == 36
  expect digest_of(contents) == plain_digest(contents)
}
