// A file is likely a fragment of a larger one if they share a run, it has at most three quarters as
// many pieces, and at least three quarters of it is found in one stretch there.
import parallel
import ./catalog { Catalog, PieceCounts }
import ./digest { max_pieces }
import ./index { FileId }
import ./judge { Percent }

const min_share_found = 75

// Only this many of the files that hold a fragment compete to be named, from the top rank down.
// Otherwise each fragment would be compared with every member of a large family.
const max_rivals = 16

pub data Fragment { part: FileId, whole: FileId, share_found: Percent }

// Returns the fragments in order of rank, each with the file in which most of it is found.
pub fn find(catalog: Catalog) -> List<Fragment> {
  parallel
    .filled_by(catalog.judged.size, file => as_fragment(catalog, u32(file)))
    .filter_map(found => found)
}

fn as_fragment(catalog: Catalog, part: FileId) -> Fragment? {
  digest = catalog.judged[part].digest
  var rivals = List<Fragment>(), tried = Set<FileId>()
  for span in catalog.candidates(part, pieces => counts_of_a_whole(pieces)) {
    for posting in catalog.index.postings[span.start..span.end] {
      whole = posting.file

      // Postings and rivals are both in order of rank, so none of the rest would make the list.
      if rivals.get(max_rivals - 1) is some(last) and whole >= last.whole { break }
      if not tried.add(whole) or catalog.judged[whole].digest.size <= digest.size { continue }
      share_found = judge.share_found(digest, catalog.judged[whole].digest) else continue
      if share_found < min_share_found { continue }
      at = rivals.partition_point(rival => rival.whole < whole)
      rivals.insert(at, Fragment { part, whole, share_found })
      rivals.truncate(max_rivals)
    }
  }

  rivals.min_by(rival => (-rival.share_found, rival.whole))
}

fn counts_of_a_whole(pieces: Size) -> PieceCounts {
  PieceCounts { fewest: (4 * pieces).ceil_div(3), most: max_pieces }
}
