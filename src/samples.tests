// Made-up files for the other modules' tests.
import random
import ./digest { Digest }
import ./hasher { Hasher }

// Returns this many bytes of made-up words, which are the same for the same seed.
pub fn prose(seed: Int, size: Size) -> List<u8> {
  var rng = random.new(seed)
  List.filled_by(size, _ => if rng.below(6) == 0 { ' ' } else { 'a' + u8(rng.below(26)) })
}

// Replaces a few words with others, at this many places.
pub fn edited(seed: Int, original: [u8], edits: Int) -> List<u8> {
  var rng = random.stream(seed, 1), contents = copy original
  for _ in 0..edits {
    at = rng.below(contents.size - 20)
    words = prose(rng.below(1 << 40), rng.below(20))
    contents = concat([contents[..at], words, contents[at + rng.below(20)..]])
  }

  contents
}

pub fn repeated(pattern: [u8], size: Size) -> List<u8> {
  List.filled_by(size, at => pattern[at % pattern.size])
}

pub fn digest_of(contents: [u8]) -> Digest {
  var hasher = Hasher.new()
  hasher.add(contents)
  hasher.digest()
}
