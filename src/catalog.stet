// The files to be grouped, with those that can't be judged set apart.
import parallel
import ./digest { signature_count }
import ./index { Index, Span }
import ./judge { doubt_about }
import ./listing { Entry }

// Families and fragments are positions in `judged`, so a file that's set apart can't be in one.
// Both lists are ranked from the largest file down, by piece size and then by bytes.
pub type Catalog {
  pub readonly judged: List<Entry>,
  pub readonly apart: List<Entry>,
  pub readonly index: Index,
}
  claim every entry in @judged { doubt_about(entry.digest) is none }
  claim every entry in @apart { doubt_about(entry.digest) is not none }

// An entry that's given twice counts once, so that a file isn't its own relative.
pub fn Catalog.new(take entries: List<Entry>) -> Catalog {
  claim every entry in old entries { result.judged.has(entry) or result.apart.has(entry) }

  parallel.sort_owned(edit entries, (a, b) => outranks(a, b))
  entries.dedup()
  judged = parallel.filter(entries, entry => doubt_about(entry.digest) is none)
  apart = parallel.filter(entries, entry => doubt_about(entry.digest) is not none)
  index = Index.new(judged)
  Catalog { judged, apart, index }
}

// Different entries never tie, so the order in which they came makes no difference to the report.
fn outranks(a: Entry, b: Entry) -> Bool {
  if a.digest.level != b.digest.level { return a.digest.level > b.digest.level }
  if a.digest.size != b.digest.size { return a.digest.size > b.digest.size }
  if a.name != b.name { return a.name < b.name }
  a.digest.text() < b.digest.text()
}

// Returns the postings of the files that outrank this one, have at least `min_size` bytes, and
// share a run with it. A pair is compared at the finest piece size of the one with the higher rank,
// which is why only the finest signatures are indexed.
pub fn Catalog.candidates(self, file: Size, min_size: Int = 0) -> List<Span> {
  digest = @judged[file].digest
  higher = @judged[..file]
  var spans = List<Span>()
  for step in 0..signature_count {
    level = digest.level + step
    start = higher.partition_point(other => other.digest.level > level)
    count = higher[start..].partition_point(
      other => other.digest.level == level and other.digest.size >= min_size
    )
    spans.append(@index.lookup(digest.signatures[step], Span { start, end: start + count }))
  }

  spans
}
