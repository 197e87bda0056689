// The files to be grouped, with those that can't be judged set apart.
part proofs/catalog

import parallel
import ./copies { Copies }
import ./digest { Digest }
import ./index { Index, Span, are_postings_of, covers, has_one_run }
import ./judge { can_be_judged, compared_with, doubt_about, have_piece_size_in_common }
import ./listing { Entry, are_of_one_kind }
import ./runs { has_run, run_at, run_count, share_a_run }

pub data PieceCounts { fewest: Int, most: Int }

// Families and fragments are positions in `judged`, so a file that's set apart can't be in one.
// Both lists are ranked from the largest file down, by piece size and then by number of pieces.
pub type Catalog {
  pub readonly judged: List<Entry>,
  pub readonly apart: List<Entry>,
  pub readonly copies: Copies,
  pub readonly index: Index,
}
  claim every entry in @judged { can_be_judged(entry.digest) }
  claim every entry in @apart { not can_be_judged(entry.digest) }
  claim is_ranked(@judged) and is_ranked(@apart)
  claim @copies.fit(@judged)
  claim are_postings_of(@index.postings, @judged, @copies.original)

  // So no family or fragment comes from a digest of text and a digest of bytes together.
  claim are_of_one_kind(@judged)

// An entry that's given twice counts once, so that a file isn't its own relative.
pub fn Catalog.new(take entries: List<Entry>) -> Catalog {
  proved require are_of_one_kind(entries)
  claim is_catalog_of(result, old entries)

  rank(edit entries)
  judged = parallel.filter(entries, entry => doubt_about(entry.digest) is none)
  apart = parallel.filter(entries, entry => doubt_about(entry.digest) is not none)
  copies = Copies.among(judged)
  index = Index.new(judged, copies.original)
  Catalog { judged, apart, copies, index }
}

// No entry is lost, and none is made up.
pub spec fn is_catalog_of(catalog: Catalog, entries: [Entry]) -> Bool {
  (every entry in entries { catalog.judged.has(entry) or catalog.apart.has(entry) })
    and (every entry in catalog.judged { entries.has(entry) })
    and every entry in catalog.apart { entries.has(entry) }
}

// Shuffling or repeating the entries changes nothing.
pub proof fn order_is_ignored(entries: [Entry], a: Catalog, shuffled: [Entry], b: Catalog) {
  require every entry in entries { shuffled.has(entry) }
  require every entry in shuffled { entries.has(entry) }
  require is_catalog_of(a, entries), is_catalog_of(b, shuffled)
  claim a.judged == b.judged and a.apart == b.apart

  same_members_sorted(a.judged, b.judged, (x, y) => outranks(x, y))
  same_members_sorted(a.apart, b.apart, (x, y) => outranks(x, y))
}

fn rank(edit entries: List<Entry>) {
  claim is_ranked(entries)
  claim every entry in old entries { entries.has(entry) }
  claim every entry in entries { (old entries).has(entry) }

  // The parallel sort's order isn't proved, so the plain sort stands behind it.
  parallel.sort_owned(edit entries, (a, b) => outranks(a, b))
  if any at in 1..entries.size { outranks(entries[at], entries[at - 1]) } {
    proof can_be_sorted(entries)
    entries.sort_with((a, b) => outranks(a, b))
  }

  prove every entry in entries { (old entries).has(entry) }
  proof ranked_when_deduped(entries)
  entries.dedup()
}

spec fn is_ranked(entries: [Entry]) -> Bool { entries.strictly_sorted((a, b) => outranks(a, b)) }

// Different entries never tie, so the order in which they came makes no difference to the report.
fn outranks(a: Entry, b: Entry) -> Bool {
  if a.digest.level != b.digest.level { return a.digest.level > b.digest.level }
  if piece_count(a) != piece_count(b) { return piece_count(a) > piece_count(b) }
  if a.digest.size != b.digest.size { return a.digest.size > b.digest.size }
  if a.name != b.name { return a.name < b.name }
  if a.kind != b.kind { return a.kind is :bytes }
  a.digest.signatures < b.digest.signatures
}

fn piece_count(entry: Entry) -> Size { entry.digest.signatures[0].size }

pub inline fn Catalog.is_original(self, file: Int) -> Bool {
  @copies.original.get(file) is some(first) and first == file
}

// Returns the postings of the originals that outrank this one and share a run with it. A pair is
// compared at the finest piece size of the one with the higher rank, which is why only the finest
// signatures are indexed. `wanted` takes this file's number of pieces at that size, and limits the
// other's.
pub fn Catalog.candidates(self, file: Size, wanted: fn(Size) -> PieceCounts) -> List<Span> {
  require file < @judged.size
  claim every span in result { has_one_run(@index.postings, span) }
  claim every at, posting in @index.postings {
    if covers(result, at) { posting.file < file }
  }

  claim every other in 0..file {
    @lists(result, other) == @is_candidate(file, other, wanted(@pieces_compared(file, other)))
  }

  digest = @judged[file].digest
  higher = @judged[..file]
  var spans = List<Span>()
  for step, signature in digest.signatures {
    invariant every other in 0..file {
      @lists(spans, other)
        == (@judged[other].digest.level < digest.level + step
          and @is_candidate(file, other, wanted(@pieces_compared(file, other))))
    }

    level = digest.level + step
    counts = wanted(signature.size)
    files = Span {
      start: count_at_least(higher, level, counts.most + 1),
      end: count_at_least(higher, level, counts.fewest),
    }

    found = @index.lookup(signature, files)
    prove every other in 0..file {
      @lists(found, other)
        == (@judged[other].digest.level == level
          and @is_candidate(file, other, wanted(@pieces_compared(file, other))))
    } by {
      found_at_one_level(self, file, other, step, counts, files, found)
    }

    spans.append(found)
  }

  spans
}

// One of the spans has a posting for this file.
pub spec fn Catalog.lists(self, spans: [Span], file: Int) -> Bool {
  any at, posting in @index.postings { covers(spans, at) and posting.file == file }
}

pub spec fn Catalog.is_candidate(self, file: Int, other: Int, counts: PieceCounts) -> Bool {
  0 <= other < file < @judged.size
    and @is_original(other)
    and have_run_in_common(@judged[file].digest, @judged[other].digest)
    and counts.fewest <= @pieces_compared(other, file) <= counts.most
}

// How many pieces this file has, at the piece size at which it's compared with the other.
pub spec fn Catalog.pieces_compared(self, file: Int, other: Int) -> Size {
  require 0 <= file < @judged.size, 0 <= other < @judged.size
  claim result <= 192

  compared_with(@judged[file].digest, @judged[other].digest).size
}

pub spec fn have_run_in_common(a: Digest, b: Digest) -> Bool {
  have_piece_size_in_common(a, b) and share_a_run(compared_with(a, b), compared_with(b, a))
}

// Counts the files that have a higher level, or this level and at least this many pieces.
fn count_at_least(ranked: [Entry], level: Int, pieces: Int) -> Size {
  proved require is_ranked(ranked)
  claim result <= ranked.size
  claim every at, entry in ranked { (at < result) == has_at_least(entry, level, pieces) }

  ranked.partition_point(entry => has_at_least(entry, level, pieces))
}

inline fn has_at_least(entry: Entry, level: Int, pieces: Int) -> Bool {
  (Int(entry.digest.level), piece_count(entry)) >= (level, pieces)
}
