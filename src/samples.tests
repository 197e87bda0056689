// Made-up files for the other modules' tests.
import random
import ./digest { Digest }
import ./hasher { Hasher }

// Returns this many bytes of made-up words, which are the same for the same seed.
pub fn prose(seed: Int, size: Size) -> List<u8> {
  var rng = random.new(seed)
  List.filled_by(size, _ => if rng.below(6) == 0 { ' ' } else { 'a' + u8(rng.below(26)) })
}

pub fn digest_of(contents: [u8]) -> Digest {
  var hasher = Hasher.new()
  hasher.add(contents)
  hasher.digest()
}
