// What can be told about files from their digests.
import ./digest { Digest, Signature, Symbol, signature_count }
import ./distance
import ./runs { count_repeats, repeats_in, run_count, run_length }

// With fewer pieces than this, a large heap would have matches by chance.
const min_pieces = 12

// A shorter file only has that many if they're a few bytes each.
const min_size = 192

// A file of this size has 48 pieces on average, so if it has too few, its length isn't the reason.
const ample_size = 768

pub type Percent = Int where 0 <= it <= 100

// Why a file can't be judged.
pub table Doubt  | heading: Str {
  too_short      | "Too short to judge"
  too_repetitive | "Too repetitive to judge"
}

pub type Verdict = incomparable | unjudged | similar(Percent)

pub fn doubt_about(digest: Digest) -> Doubt? {
  claim (result is none) == can_be_judged(digest)
  claim (result == :too_short)
    == (digest.size < 192 or (digest.size < 768 and digest.signatures[0].size < 12))

  finest = digest.signatures[0]
  if digest.size < min_size { return :too_short }
  if finest.size < min_pieces and digest.size < ample_size { return :too_short }
  if is_telling(finest) { none } else { :too_repetitive }
}

// Repeats may make up a third of a signature. Much more, and two unrelated files would be similar
// just for having the same filler.
fn is_telling(signature: Signature) -> Bool {
  claim result == has_variety(signature)

  signature.size >= min_pieces and 3 * count_repeats(signature) <= signature.size - run_length + 1
}

pub spec fn can_be_judged(digest: Digest) -> Bool {
  digest.size >= 192 and has_variety(digest.signatures[0])
}

// It has 12 pieces or more, and at most a third of its runs are repeats.
spec fn has_variety(signature: [Symbol]) -> Bool {
  opaque

  signature.size >= 12 and 3 * repeats_in(signature) <= run_count(signature)
}

pub fn compare(a: Digest, b: Digest) -> Verdict {
  claim (result is :incomparable) == not have_piece_size_in_common(a, b)
  claim if result is :similar(_) { doubt_about(a) is none and doubt_about(b) is none }
  claim if result is :unjudged { doubt_about(a) is not none or doubt_about(b) is not none }
  claim if result is :similar(percent) { percent == similarity_by_edits(a, b) }
  claim if a == b and doubt_about(a) is none { result == :similar(100) }

  percent = similarity(a, b) else return :incomparable
  if doubt_about(a) is none and doubt_about(b) is none { :similar(percent) } else { :unjudged }
}

pub spec fn have_piece_size_in_common(a: Digest, b: Digest) -> Bool {
  any i in 0..signature_count {
    any j in 0..signature_count { a.level + i == b.level + j }
  }
}

pub proof fn order_is_ignored(a: Digest, b: Digest) {
  claim compare(a, b) == compare(b, a)
  claim similarity(a, b) == similarity(b, a)

  distance.is_a_distance(compared_with(a, b), compared_with(b, a))
}

// The share of the longer signature that needs no edit, at the smallest piece size that both
// digests have. It's none if they have no piece size in common.
pub fn similarity(a: Digest, b: Digest) -> Percent? {
  claim (result is not none) == have_piece_size_in_common(a, b)
  claim if result is some(percent) { percent == similarity_by_edits(a, b) }

  // Files that differ in any piece never get 100%, and a short one isn't much like a long one.
  spec ours = compared_with(a, b)
  spec theirs = compared_with(b, a)
  claim if result is some(percent) { (percent == 100) == (ours == theirs) }
  claim if result is some(percent) {
    percent * max(ours.size, theirs.size) <= 100 * min(ours.size, theirs.size)
  }

  level = max(a.level, b.level)
  if level - min(a.level, b.level) >= signature_count { return none }
  percent_alike(a.signatures[level - a.level], b.signatures[level - b.level])
}

fn percent_alike(a: Signature, b: Signature) -> Percent {
  claim result == share_unedited(a, b)
  claim (result == 100) == (a == b)
  claim result * max(a.size, b.size) <= 100 * min(a.size, b.size)

  proof distance.is_a_distance(a, b)
  edits = distance.between(a, b)
  if edits == 0 { return 100 }
  longer = max(a.size, b.size)
  100 * (longer - edits) / longer
}

pub spec fn similarity_by_edits(a: Digest, b: Digest) -> Int {
  share_unedited(compared_with(a, b), compared_with(b, a))
}

// This digest's signature at the smallest piece size that the other has too.
pub spec fn compared_with(digest: Digest, other: Digest) -> [Symbol] {
  step = max(other.level - digest.level, 0)
  if step < signature_count { digest.signatures[step] } else { [] }
}

spec fn share_unedited(a: [Symbol], b: [Symbol]) -> Int {
  longer = max(a.size, b.size)
  if longer == 0 { 100 } else { 100 * (longer - distance.edit_distance(a, b)) / longer }
}

// The share of `part` that's found in one stretch of `whole`, at the finest piece size of `whole`.
// It's none if `part` doesn't have that piece size, or has too little there to tell by.
pub fn share_found(part: Digest, whole: Digest) -> Percent? {
  claim result == share_by_edits(part, whole)

  pieces = try part.signatures.get(whole.level - part.level)
  if pieces.size < min_pieces + 2 { return none }

  // A fragment begins and ends partway through a piece, so those two can't be expected to match.
  inner: Signature = copy pieces[1..pieces.size - 1]
  if not is_telling(inner) { return none }
  100 * (inner.size - distance.within(inner, whole.signatures[0])) / inner.size
}

pub spec fn share_by_edits(part: Digest, whole: Digest) -> Int? {
  if whole.level < part.level or not have_piece_size_in_common(part, whole) { return none }
  pieces = compared_with(part, whole)
  if pieces.size < 14 { return none }
  inner = pieces[1..pieces.size - 1]
  if not has_variety(inner) { return none }
  100 * (inner.size - distance.distance_within(inner, whole.signatures[0])) / inner.size
}
