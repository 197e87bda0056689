// Made-up files for the other modules' tests.
import random
import ./digest { Digest, Signature, Symbol }
import ./hasher { Hasher }
import ./listing { Entry }

// Returns this many bytes of made-up words, which are the same for the same seed.
pub fn prose(seed: Int, size: Size) -> List<u8> {
  var rng = random.new(seed)
  List.filled_by(size, _ => if rng.below(6) == 0 { ' ' } else { 'a' + u8(rng.below(26)) })
}

// Replaces a few words with others, at this many places.
pub fn edited(seed: Int, original: [u8], edits: Int) -> List<u8> {
  var rng = random.stream(seed, 1), contents = copy original
  for _ in 0..edits {
    at = rng.below(contents.size - 20)
    words = prose(rng.below(1 << 40), rng.below(20))
    contents = concat([contents[..at], words, contents[at + rng.below(20)..]])
  }

  contents
}

// What `seq` prints, which is one number on each line.
pub fn seq(first: Int, last: Int) -> Text {
  List.filled_by(last - first + 1, at => "{first + at}\n").join("")
}

pub fn repeated(pattern: [u8], size: Size) -> List<u8> {
  List.filled_by(size, at => pattern[at % pattern.size])
}

// Returns this many bytes of a table whose cells are drawn from just these values.
pub fn cells(seed: Int, values: [Text], size: Size) -> List<u8> {
  var rng = random.new(seed), text = ""
  while text.size < size { text.add("{values[rng.below(values.size)]},") }
  copy text.bytes[..size]
}

// Returns a file in UTF-16, with its byte-order mark.
pub fn utf16_bytes(units: [u16], is_big_endian: Bool) -> List<u8> {
  var bytes = List<u8>()
  for unit in [u16(0xfeff)] + units {
    if is_big_endian { bytes.put_be16(unit) } else { bytes.put_le16(unit) }
  }

  bytes
}

// Returns a short file in any encoding. It's full of runs, white space, quotes and broken
// characters.
pub fn awkward_bytes(seed: Int) -> List<u8> {
  var rng = random.new(seed), text = ""
  chars = "ab'\"‘’“”é😀 \n\u{0}\u{85}\u{a0}\u{ad}\u{2028}\u{200b}\u{feff}".char_list()
  for _ in 0..rng.below(40) {
    text.add(
      "{chars[rng.below(chars.size)]}".repeat(if rng.chance(0.3) { rng.below(12) } else { 1 })
    )
  }

  var bytes = if rng.chance(0.5) {
    copy text.bytes
  } else {
    utf16_bytes(text.to_utf16(), rng.chance(0.5))
  }

  for _ in 0..rng.below(4) {
    bytes.insert(rng.below(bytes.size + 1), u8(rng.below(256)))
    if rng.chance(0.5) { _ = bytes.remove(rng.below(bytes.size)) }
  }

  bytes
}

// Divides the bytes into reads of up to eight, and one more for the rest.
pub fn in_reads(bytes: [u8], sizes: [u8]) -> List<[u8]> {
  var reads = List<[u8]>(), rest = bytes
  for size in sizes {
    next = rest.first_items(size % 9)
    reads.push(next)
    rest = rest[next.size..]
  }

  reads.push(rest)
  reads
}

pub fn digest_of(contents: [u8]) -> Digest {
  var hasher = Hasher.new()
  hasher.add(contents)
  hasher.digest()
}

pub type HeapSize = Int where 0 <= it <= 60

// Returns digests that are mostly edited, cut or spliced from earlier ones, at several piece sizes.
// Many pairs are close to a threshold, and some files are padded, too short or repetitive.
pub fn tangled_heap(seed: Int, size: HeapSize) -> List<Entry> {
  var rng = random.new(seed), texts = List<List<Symbol>>()
  for _ in 0..size {
    var text = List.filled_by(rng.between(8, 40), _ => Symbol(u8(rng.below(64))))
    if rng.choice(texts) is some(a) and rng.choice(texts) is some(b) {
      match rng.below(8) {
        0 => {}
        1 => text = a[..a.size / 2] + b[b.size / 2..]
        2 | 3 => text = copy a[rng.below(a.size / 3 + 1)..a.size - rng.below(a.size / 3 + 1)]
        4 => text = copy (a + b).first_items(60)
        else => text = a.map(symbol => if rng.chance(0.15) { u8(rng.below(64)) } else { symbol })
      }
    }

    texts.push(text)
  }

  List.filled_by(size, file => {
    level = if rng.chance(0.6) { 6 } else { rng.between(4, 9) }

    // Each level has its own symbols, so a comparison at the wrong level finds nothing.
    var signatures: [Signature; 4] = [[], [], [], []]
    for step in 0..4 {
      signatures[step] = texts[file].map(symbol => Symbol(symbol ^ u8(level + step)))
    }

    padding = if rng.chance(0.3) { rng.below(2000) } else { 0 }
    digest = Digest { size: 16 * texts[file].size + padding, level, signatures }
    Entry { name: "file{file}", digest }
  })
}

// Returns the real digests of files that are mostly edited, cut, extended or spliced from earlier
// ones. They have up to 192 pieces, and about half as many at each larger piece size.
pub fn real_heap(seed: Int, size: HeapSize) -> List<Entry> {
  var rng = random.new(seed), files = List<List<u8>>()
  for _ in 0..size {
    var contents = prose(rng.below(1 << 40), rng.between(1000, 2000) << rng.below(6))
    if rng.choice(files) is some(a) and rng.choice(files) is some(b) {
      match rng.below(8) {
        0 => {}
        1 => contents = a[..a.size / 2] + b[b.size / 2..]
        2 | 3 => contents = copy a[rng.below(a.size / 2 + 1)..a.size - rng.below(a.size / 2 + 1)]
        4 => contents = a + contents.first_items(rng.below(a.size + 1))
        else => if a.size > 500 { contents = edited(rng.below(1 << 40), a, rng.below(25)) }
      }
    }

    files.push(contents)
  }

  List.filled_by(size, file => Entry { name: "file{file}", digest: digest_of(files[file]) })
}

// Returns a tangled heap with a copy for each of its files, most of them of the first two. The
// copies are padded to much the same size, so those of different files rank among each other.
pub fn copied_heap(seed: Int, size: HeapSize) -> List<Entry> {
  var rng = random.new(seed)
  originals = tangled_heap(seed, size)
  originals + List.filled_by(size, n => {
    digest = originals[rng.below(if rng.chance(0.6) { min(2, size) } else { size })].digest
    Entry { name: "file{size + n}", digest: Digest { ..digest, size: 1000 + rng.below(3) } }
  })
}

pub type HeapKind = tangled | real | copied

pub fn heap_of(kind: HeapKind, seed: Int, size: HeapSize) -> List<Entry> {
  match kind {
    :tangled => tangled_heap(seed, size)
    :real => real_heap(seed, size)
    :copied => copied_heap(seed, size)
  }
}

// Returns a signature with no repeated runs, as a digest writes it.
pub fn written_signature(size: Size) -> Text {
  var rng = random.new(1)
  signature = List.filled_by(size, _ => Symbol(u8(rng.below(64))))
  text = Digest { size: 0, level: 4, signatures: [[], [], [], signature] }.text()
  text.last_bytes(size)
}

// Whether the digests have five symbols in a row in common, at the finest piece size that both
// have.
pub fn have_run_in_common(a: Digest, b: Digest) -> Bool {
  level = max(a.level, b.level)
  ours = a.signatures.get(level - a.level) else return false
  theirs = b.signatures.get(level - b.level) else return false
  (our_bytes, their_bytes) = (ours.map(symbol => u8(symbol)), theirs.map(symbol => u8(symbol)))
  for at in 0..ours.size - 4 {
    if their_bytes.contains(our_bytes[at..at + 5]) { return true }
  }

  false
}
