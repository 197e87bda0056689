// The files to be grouped, with those that can't be judged set apart.
import parallel
import ./index { Index, Span }
import ./judge { doubt_about }
import ./listing { Entry }

pub data PieceCounts { fewest: Int, most: Int }

// Families and fragments are positions in `judged`, so a file that's set apart can't be in one.
// Both lists are ranked from the largest file down, by piece size and then by number of pieces.
pub type Catalog {
  pub readonly judged: List<Entry>,
  pub readonly apart: List<Entry>,
  pub readonly index: Index,
}
  claim every entry in @judged { doubt_about(entry.digest) is none }
  claim every entry in @apart { doubt_about(entry.digest) is not none }

// An entry that's given twice counts once, so that a file isn't its own relative.
pub fn Catalog.new(take entries: List<Entry>) -> Catalog {
  claim every entry in old entries { result.judged.has(entry) or result.apart.has(entry) }

  parallel.sort_owned(edit entries, (a, b) => outranks(a, b))
  entries.dedup()
  judged = parallel.filter(entries, entry => doubt_about(entry.digest) is none)
  apart = parallel.filter(entries, entry => doubt_about(entry.digest) is not none)
  index = Index.new(judged)
  Catalog { judged, apart, index }
}

// Different entries never tie, so the order in which they came makes no difference to the report.
fn outranks(a: Entry, b: Entry) -> Bool {
  if a.digest.level != b.digest.level { return a.digest.level > b.digest.level }
  if piece_count(a) != piece_count(b) { return piece_count(a) > piece_count(b) }
  if a.digest.size != b.digest.size { return a.digest.size > b.digest.size }
  if a.name != b.name { return a.name < b.name }
  a.digest.text() < b.digest.text()
}

fn piece_count(entry: Entry) -> Size { entry.digest.signatures[0].size }

// Returns the postings of the files that outrank this one and share a run with it. A pair is
// compared at the finest piece size of the one with the higher rank, which is why only the finest
// signatures are indexed. `wanted` takes this file's number of pieces at that size, and limits the
// other's.
pub fn Catalog.candidates(self, file: Size, wanted: fn(Size) -> PieceCounts) -> List<Span> {
  digest = @judged[file].digest
  higher = @judged[..file]
  var spans = List<Span>()
  for step, signature in digest.signatures {
    level = digest.level + step
    counts = wanted(signature.size)
    files = Span {
      start: count_at_least(higher, level, counts.most + 1),
      end: count_at_least(higher, level, counts.fewest),
    }

    spans.append(@index.lookup(signature, files))
  }

  spans
}

// Counts the files that have a higher level, or this level and at least this many pieces.
fn count_at_least(ranked: [Entry], level: Int, pieces: Int) -> Size {
  ranked.partition_point(entry => (Int(entry.digest.level), piece_count(entry)) >= (level, pieces))
}
