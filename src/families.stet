// Two files are relatives if they share a run and are similar enough. A family is all the files
// that a chain of relatives connects.
//
// A family of n files has some n^2 related pairs, and n links are enough. So a first round links
// each file to just one relative, which finds most of each family. The second round then only has
// to try pairs that the first left in different families. A copy is just linked to its original.
part proofs/families

import graph { UnionFind }
import parallel
import ./catalog { Catalog, PieceCounts, have_run_in_common }
import ./copies { have_same_pieces }
import ./digest { Digest, max_pieces }
import ./distance
import ./index { FileId, Posting, Span, covers, has_one_run }
import ./judge { Percent, similarity_by_edits }
import ./listing { Entry }

pub spec fn are_relatives(a: Entry, b: Entry, min_similarity: Percent) -> Bool {
  opaque

  have_run_in_common(a.digest, b.digest)
    and similarity_by_edits(a.digest, b.digest) >= min_similarity
}

// Relatives have the same label. Every pair is tried here.
pub spec fn keeps_relatives_together(
  labels: [Size],
  files: [Entry],
  min_similarity: Percent,
) -> Bool {
  labels.size == files.size and every a in 0..files.size {
    every b in 0..a {
      if are_relatives(files[a], files[b], min_similarity) { labels[a] == labels[b] }
    }
  }
}

// Each file's label is the first file in its family. Relatives are together, and other files only
// are if there's no way to part them without parting some relatives.
pub spec fn are_family_labels(labels: [Size], files: [Entry], min_similarity: Percent) -> Bool {
  keeps_relatives_together(labels, files, min_similarity)
    and (every file, label in labels { label <= file and labels[label] == label })
    and every other: List<Size> {
      if keeps_relatives_together(other, files, min_similarity) {
        every file, label in labels { other[file] == other[label] }
      }
    }
}

pub proof fn there_is_one_answer(
  a: List<Size>,
  b: List<Size>,
  files: [Entry],
  min_similarity: Percent,
) {
  require are_family_labels(a, files, min_similarity), are_family_labels(b, files, min_similarity)
  claim a == b

  // Each answer keeps the other's families whole.
  prove every file in 0..files.size { a[file] == a[b[file]] and b[file] == b[a[file]] }

  // So neither gives a file a lower label.
  prove every file in 0..files.size { a[file] <= b[file] and b[file] <= a[file] }
}

// Whichever of two files comes first, they're relatives or they aren't.
pub proof fn relatives_are_mutual(a: Entry, b: Entry, min_similarity: Percent) {
  claim are_relatives(a, b, min_similarity) == are_relatives(b, a, min_similarity)

  distance.is_a_distance(
    judge.compared_with(a.digest, b.digest),
    judge.compared_with(b.digest, a.digest),
  )
}

// Returns the families of two files or more. They're in order of rank, and so are the files in
// each.
pub fn find(catalog: Catalog, min_similarity: Percent) -> List<List<FileId>> {
  claim any labels: List<Size> {
    are_family_labels(labels, catalog.judged, min_similarity) and result == families_by(labels)
  }

  labels = family_labels(catalog, min_similarity)
  var members = List.filled(labels.size, List<FileId>())
  for file, label in labels {
    invariant every each, family in members { family == files_with(labels, each, file) }

    members[label].push(u32(file))
  }

  prove members == range_list(0, labels.size).map(label => files_with(labels, label, labels.size))
  members.retain(family => family.size >= 2)
  members
}

pub spec fn families_by(labels: [Size]) -> [List<FileId>] {
  range_list(0, labels.size)
    .map(label => files_with(labels, label, labels.size))
    .filter(family => family.size >= 2)
}

// The files before `end` that have this label.
spec fn files_with(labels: [Size], label: Int, end: Int) -> List<FileId> {
  if end <= 0 { return [] }
  files_with(labels, label, end - 1)
    + if labels.get(end - 1) == label and end <= 1 << 32 { [u32(end - 1)] } else { [] }
}

fn family_labels(catalog: Catalog, min_similarity: Percent) -> List<Size> {
  claim are_family_labels(result, catalog.judged, min_similarity)

  count = catalog.judged.size
  var linked = UnionFind.new()
  first_links = parallel.filled_by(count, file => first_relative(catalog, file, min_similarity))
  for file, link in first_links {
    if link is some(relative) {
      join(edit linked, file, relative, proof_only(catalog.judged), min_similarity)
    }
  }

  known = KnownFamilies.new(catalog.index.postings, linked.labels(count))
  other_links = parallel.filled_by(count, file => {
    if first_links[file] is none or not catalog.is_original(file) { return List<FileId>() }
    relatives_elsewhere(catalog, known, file, min_similarity)
  })

  prove every file in 0..count {
    reaches_all_relatives(catalog, known.labels, file, other_links[file], min_similarity)
  }

  for file, relatives in other_links {
    invariant has_only_true_links(linked, catalog.judged, min_similarity)
    invariant keeps_links(linked, known.labels, other_links, file)

    for at, relative in relatives {
      invariant every i in 0..at { are_linked(linked, file, relatives[i]) }

      join(edit linked, file, relative, proof_only(catalog.judged), min_similarity)
    }
  }

  labels = linked.labels(count)
  proof copies_follow_originals(catalog, labels, min_similarity)
  labels
}

// Links two relatives. The last two parameters are only for the proof that they are.
fn join(
  edit linked: UnionFind,
  file: Size,
  relative: Size,
  files: ProofOnly<List<Entry>>,
  min_similarity: Percent,
) {
  proved require relative < file < files.size
    and are_relatives(files[file], files[relative], min_similarity)
  proved require has_only_true_links(linked, files, min_similarity)
  claim has_only_true_links(linked, files, min_similarity)
  claim are_linked(linked, file, relative)
  claim every a: Int {
    every b: Int {
      if are_linked(old linked, a, b) { are_linked(linked, a, b) }
    }
  }

  _ = linked.union(file, relative)
}

// It tries the files that are nearest in rank first, since they're the likeliest.
fn first_relative(catalog: Catalog, file: Size, min_similarity: Percent) -> FileId? {
  require file < catalog.judged.size
  spec files = catalog.judged
  claim if result is some(other) {
    other < file and are_relatives(files[file], files[other], min_similarity)
  }

  claim if result is none {
    every other in 0..file {
      if catalog.is_original(other) { not are_relatives(files[file], files[other], min_similarity) }
    }
  }

  claim if not catalog.is_original(file) { result == catalog.copies.original[file] }

  if not catalog.is_original(file) {
    proof copies_are_relatives(files[file], files[catalog.copies.original[file]], min_similarity)
    return catalog.copies.original[file]
  }

  postings = catalog.index.postings
  spans = possible_relatives(catalog, file, min_similarity)
  var tried = Set<FileId>()
  for done, span in spans {
    invariant are_strangers(files, file, tried, min_similarity)
    invariant every i in 0..done { are_tried(postings, spans[i].start, spans[i].end, tried) }

    for at in reverse span.start..span.end {
      invariant are_strangers(files, file, tried, min_similarity)
      invariant every i in 0..done { are_tried(postings, spans[i].start, spans[i].end, tried) }
      invariant are_tried(postings, at, span.end, tried)

      other = postings[at].file
      if tried.add(other) and is_similar(catalog, file, other, min_similarity) { return other }
    }
  }

  none
}

// Each file's family after the first round. For each posting, `skip_back` counts those in a row
// that end with it and are for one family, so that a search can pass over them in one step.
type KnownFamilies { labels: List<Size>, skip_back: List<u32> }

fn KnownFamilies.new(postings: [Posting], take labels: List<Size>) -> KnownFamilies {
  claim result.labels == old labels and result.fits(postings)

  var skip_back = List.filled(postings.size, u32(1))
  for at in 1..postings.size {
    (before, here) = (postings[at - 1], postings[at])
    if before.run == here.run and labels[before.file] == labels[here.file] {
      skip_back[at] = skip_back[at - 1] + 1
    }
  }

  KnownFamilies { labels, skip_back }
}

// Returns a relative of higher rank from each other known family that has one.
fn relatives_elsewhere(
  catalog: Catalog,
  known: KnownFamilies,
  file: Size,
  min_similarity: Percent,
) -> List<FileId> {
  require file < catalog.judged.size
  proved require known.labels.size == catalog.judged.size and known.fits(catalog.index.postings)
  claim reaches_all_relatives(catalog, known.labels, file, result, min_similarity)

  postings = catalog.index.postings
  spans = possible_relatives(catalog, file, min_similarity)
  var relatives = List<FileId>(), tried = Set<FileId>(), joined = Set.of([known.labels[file]])
  spec search = Search { files: catalog.judged, labels: known.labels, file, min_similarity }
  for done, span in spans {
    invariant search.has_found(relatives, joined, tried)
    invariant every i in 0..done {
      search.has_passed(postings, spans[i].start, spans[i].end, joined)
    }

    var at: Int = span.end - 1
    while at >= span.start {
      invariant at < span.end and search.has_found(relatives, joined, tried)
      invariant every i in 0..done {
        search.has_passed(postings, spans[i].start, spans[i].end, joined)
      }

      invariant search.has_passed(postings, max(at + 1, span.start), span.end, joined)

      other = postings[at].file
      if joined.has(known.labels[other]) {
        at -= known.skip_back[at]
        continue
      }

      if tried.add(other) and is_similar(catalog, file, other, min_similarity) {
        relatives.push(other)
        joined.add(known.labels[other])
        prove relatives[relatives.size - 1] == other
      }

      at -= 1
    }
  }

  relatives
}

// Returns postings that share a run with the file, including one for each related original of
// higher rank.
fn possible_relatives(catalog: Catalog, file: Size, min_similarity: Percent) -> List<Span> {
  require file < catalog.judged.size
  spec files = catalog.judged
  spec postings = catalog.index.postings
  claim every span in result {
    span.end <= postings.size and every at in span.start..span.end {
      postings[at].file < file
        and have_run_in_common(files[file].digest, files[postings[at].file].digest)
    }
  }

  claim every other in 0..file {
    if catalog.is_original(other) and are_relatives(files[file], files[other], min_similarity) {
      catalog.lists(result, other)
    }
  }

  prove every other in 0..file {
    if catalog.is_original(other) and are_relatives(files[file], files[other], min_similarity) {
      catalog.is_candidate(
        file,
        other,
        counts_within_reach(catalog.pieces_compared(file, other), min_similarity),
      )
    }
  } by {
    relatives_are_within_reach(files[file], files[other], min_similarity)
  }

  catalog.candidates(file, pieces => counts_within_reach(pieces, min_similarity))
}

// Each piece that one signature has over the other takes an edit, so their sizes limit how similar
// they can be.
fn counts_within_reach(pieces: Size, min_similarity: Percent) -> PieceCounts {
  PieceCounts {
    fewest: (pieces * min_similarity).ceil_div(100),
    most: if min_similarity == 0 { max_pieces } else { 100 * pieces / min_similarity },
  }
}

fn is_similar(catalog: Catalog, a: Size, b: Size, min_similarity: Percent) -> Bool {
  proved require a < catalog.judged.size and b < catalog.judged.size
  proved require have_run_in_common(catalog.judged[a].digest, catalog.judged[b].digest)
  claim result == are_relatives(catalog.judged[a], catalog.judged[b], min_similarity)

  judge.similarity(catalog.judged[a].digest, catalog.judged[b].digest) is some(percent)
    and percent >= min_similarity
}
