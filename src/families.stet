// Two files are relatives if they share a run and are similar enough. A family is all the files
// that a chain of relatives connects.
//
// A family of n files has some n^2 related pairs, and n links are enough. So a first round links
// each file to just one relative, which finds most of each family. The second round then only has
// to try pairs that the first left in different families.
import graph { UnionFind }
import parallel
import ./catalog { Catalog, PieceCounts }
import ./digest { max_pieces }
import ./index { FileId, Posting }
import ./judge { Percent }

// Returns the families of two files or more. They're in order of rank, and so are the files in
// each.
pub fn find(catalog: Catalog, min_similarity: Percent) -> List<List<FileId>> {
  count = catalog.judged.size
  var linked = UnionFind.new()
  first_links = parallel.filled_by(count, file => first_relative(catalog, file, min_similarity))
  for file, link in first_links {
    if link is some(relative) { _ = linked.union(file, relative) }
  }

  known = KnownFamilies.new(catalog.index.postings, linked.labels(count))
  other_links = parallel.filled_by(count, file => {
    if first_links[file] is none { return List<FileId>() }
    relatives_elsewhere(catalog, known, file, min_similarity)
  })

  for file, relatives in other_links {
    for relative in relatives { _ = linked.union(file, relative) }
  }

  var members = List.filled(count, List<FileId>())
  for file, label in linked.labels(count) { members[label].push(u32(file)) }
  members.retain(family => family.size >= 2)
  members
}

// It tries the files that are nearest in rank first, since they're the likeliest.
fn first_relative(catalog: Catalog, file: Size, min_similarity: Percent) -> FileId? {
  var tried = Set<FileId>()
  for span in catalog.candidates(file, pieces => counts_within_reach(pieces, min_similarity)) {
    for posting in reverse catalog.index.postings[span.start..span.end] {
      if tried.add(posting.file) and is_similar(catalog, file, posting.file, min_similarity) {
        return posting.file
      }
    }
  }

  none
}

// Each file's family after the first round. For each posting, `stretch` counts those in a row that
// end with it and are for one family, so that a search can pass over them in one step.
type KnownFamilies { labels: List<Size>, stretch: List<u32> }

fn KnownFamilies.new(postings: [Posting], take labels: List<Size>) -> KnownFamilies {
  var stretch = List.filled(postings.size, u32(1))
  for at in 1..postings.size {
    (before, here) = (postings[at - 1], postings[at])
    if before.run == here.run and labels[before.file] == labels[here.file] {
      stretch[at] = stretch[at - 1] + 1
    }
  }

  KnownFamilies { labels, stretch }
}

// Returns a relative of higher rank from each other known family that has one.
fn relatives_elsewhere(
  catalog: Catalog,
  known: KnownFamilies,
  file: Size,
  min_similarity: Percent,
) -> List<FileId> {
  var relatives = List<FileId>(), tried = Set<FileId>(), joined = Set.of([known.labels[file]])
  for span in catalog.candidates(file, pieces => counts_within_reach(pieces, min_similarity)) {
    var at: Int = span.end - 1
    while at >= span.start {
      other = catalog.index.postings[at].file
      if joined.has(known.labels[other]) {
        at -= known.stretch[at]
        continue
      }

      if tried.add(other) and is_similar(catalog, file, other, min_similarity) {
        relatives.push(other)
        joined.add(known.labels[other])
      }

      at -= 1
    }
  }

  relatives
}

// Each piece that one signature has over the other takes an edit, so their sizes limit how similar
// they can be.
fn counts_within_reach(pieces: Size, min_similarity: Percent) -> PieceCounts {
  PieceCounts {
    fewest: (pieces * min_similarity).ceil_div(100),
    most: if min_similarity == 0 { max_pieces } else { 100 * pieces / min_similarity },
  }
}

fn is_similar(catalog: Catalog, a: Size, b: Size, min_similarity: Percent) -> Bool {
  judge.similarity(catalog.judged[a].digest, catalog.judged[b].digest) is some(percent)
    and percent >= min_similarity
}
