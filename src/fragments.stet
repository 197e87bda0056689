// A file is likely a fragment of another that outranks it if it has at most three quarters of that
// one's bytes, they share a run, and at least three quarters of it is found in one stretch there.
import parallel
import ./catalog { Catalog }
import ./index { FileId }
import ./judge { Percent }

const min_share_found = 75

pub data Fragment { part: FileId, whole: FileId, share_found: Percent }

// Returns the fragments in order of rank, each with the highest-ranking file that holds it.
pub fn find(catalog: Catalog) -> List<Fragment> {
  parallel
    .filled_by(catalog.judged.size, file => as_fragment(catalog, u32(file)))
    .filter_map(found => found)
}

fn as_fragment(catalog: Catalog, part: FileId) -> Fragment? {
  digest = catalog.judged[part].digest
  var best: Fragment? = none, tried = Set<FileId>()
  for span in catalog.candidates(part, min_size: (4 * digest.size).ceil_div(3)) {
    for posting in catalog.index.postings[span.start..span.end] {
      whole = posting.file

      // Postings are in order of rank, so none of the rest could do better.
      if best is some(found) and whole >= found.whole { break }
      if not tried.add(whole) { continue }
      share_found = judge.share_found(digest, catalog.judged[whole].digest) else continue
      if share_found >= min_share_found { best = Fragment { part, whole, share_found } }
    }
  }

  best
}
