part of fragments

spec fn is_length_of(length: Length, digest: Digest) -> Bool {
  length.level == digest.level
    and length.net_pieces == digest.signatures[0].size - repeats_in(digest.signatures[0])
}

spec fn Lengths.fit(self, files: [Entry], postings: [Posting]) -> Bool {
  @of_file.size == files.size
    and @skip_ahead.size == postings.size
    and (every file, entry in files { is_length_of(@of_file[file], entry.digest) })
    and every at in 0..postings.size {
      can_skip_ahead(@of_file, postings, at, at + @skip_ahead[at])
    }
}

spec fn can_skip_ahead(lengths: [Length], postings: [Posting], start: Int, end: Int) -> Bool {
  0 <= start < end <= postings.size and every at in start + 1..end {
    lengths.get(postings[at].file) is some(length)
      and lengths.get(postings[start].file) is some(first)
      and length.is_at_most(first)
  }
}

spec fn is_shortlist(rivals: [Fragment]) -> Bool {
  rivals.size <= 16 and every j in 0..rivals.size {
    every i in 0..j { rivals[i].whole < rivals[j].whole }
  }
}

// The file is on the list, or the list is full of files that outrank it.
spec fn is_decided(rivals: [Fragment], whole: Int) -> Bool {
  (rivals.size == 16 and whole >= rivals[15].whole) or any rival in rivals { rival.whole == whole }
}

spec fn are_holders(files: [Entry], part: Int, rivals: [Fragment]) -> Bool {
  is_shortlist(rivals) and every rival in rivals { found_in(files, part, rival.whole) == rival }
}

// Trying this file would change nothing.
spec fn is_settled(files: [Entry], part: Int, rivals: [Fragment], whole: Int) -> Bool {
  found_in(files, part, whole) is none or is_decided(rivals, whole)
}

spec fn are_copies_settled(catalog: Catalog, part: Int, rivals: [Fragment], original: Int) -> Bool {
  every whole, first in catalog.copies.original {
    if first == original { is_settled(catalog.judged, part, rivals, whole) }
  }
}

spec fn are_settled(catalog: Catalog, part: Int, rivals: [Fragment], start: Int, end: Int) -> Bool {
  every at in max(start, 0)..min(end, catalog.index.postings.size) {
    are_copies_settled(catalog, part, rivals, catalog.index.postings[at].file)
  }
}

spec fn fits_tried(catalog: Catalog, part: Int, rivals: [Fragment], tried: Set<FileId>) -> Bool {
  (every rival in rivals {
    catalog.copies.original.get(rival.whole) is some(first) and tried.has(first)
  }) and every whole in tried { are_copies_settled(catalog, part, rivals, whole) }
}

proof fn copies_hold_alike(catalog: Catalog, part: FileId) {
  require part < catalog.judged.size

  spec files = catalog.judged
  claim every whole, first in catalog.copies.original {
    found_in(files, part, whole)?.share_found == found_in(files, part, first)?.share_found
  }
}

proof fn copies_have_the_same_holders(files: [Entry], part: FileId, original: FileId, end: Int) {
  require part < files.size, original < files.size, 0 <= end <= files.size
  require have_same_pieces(files[part].digest, files[original].digest)
  claim first_holders(files, part, end)
    == first_holders(files, original, end).map(found => Fragment { ..found, part })

  if end > 0 { copies_have_the_same_holders(files, part, original, end - 1) }
}

proof fn are_the_first_holders(files: [Entry], part: Int, rivals: [Fragment], end: Int) {
  require end >= 0, are_holders(files, part, rivals), every rival in rivals { rival.whole < end }
  require every whole in 0..end { is_settled(files, part, rivals, whole) }
  claim rivals == first_holders(files, part, end)

  if rivals.last() is some(last) and last.whole == end - 1 {
    are_the_first_holders(files, part, rivals[..rivals.size - 1], end - 1)
  } else if end > 0 {
    are_the_first_holders(files, part, rivals, end - 1)
  }
}
