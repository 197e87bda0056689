part of fragments

spec fn Lengths.fit(self, files: [Entry], postings: [Posting]) -> Bool {
  @of_file.size == files.size
    and @stretch.size == postings.size
    and (every file, entry in files {
      @of_file[file] == entry.digest.signatures[0].size - repeats_in(entry.digest.signatures[0])
    })
    and every at in 0..postings.size {
      is_stretch(files, @of_file, postings, at, at + @stretch[at])
    }
}

spec fn is_stretch(
  files: [Entry],
  lengths: [Int],
  postings: [Posting],
  start: Int,
  end: Int,
) -> Bool {
  0 <= start < end <= postings.size and every at in start + 1..end {
    is_no_longer(files, lengths, postings[at].file, postings[start].file)
  }
}

spec fn is_no_longer(files: [Entry], lengths: [Int], a: FileId, b: FileId) -> Bool {
  max(a, b) < min(files.size, lengths.size)
    and lengths[a] <= lengths[b]
    and files[a].digest.level == files[b].digest.level
}

spec fn is_shortlist(rivals: [Fragment]) -> Bool {
  rivals.size <= 16 and every j in 0..rivals.size {
    every i in 0..j { rivals[i].whole < rivals[j].whole }
  }
}

// The file is on the list, or the list is full of files that outrank it.
spec fn is_decided(rivals: [Fragment], whole: Int) -> Bool {
  (rivals.size == 16 and whole >= rivals[15].whole) or any rival in rivals { rival.whole == whole }
}

spec fn are_holders(files: [Entry], part: Int, rivals: [Fragment]) -> Bool {
  is_shortlist(rivals) and every rival in rivals { found_in(files, part, rival.whole) == rival }
}

// Trying this file would change nothing.
spec fn is_settled(files: [Entry], part: Int, rivals: [Fragment], whole: Int) -> Bool {
  found_in(files, part, whole) is none or is_decided(rivals, whole)
}

spec fn are_settled(
  files: [Entry],
  part: Int,
  rivals: [Fragment],
  postings: [Posting],
  start: Int,
  end: Int,
) -> Bool {
  every at in max(start, 0)..min(end, postings.size) {
    is_settled(files, part, rivals, postings[at].file)
  }
}

spec fn fits_tried(files: [Entry], part: Int, rivals: [Fragment], tried: Set<FileId>) -> Bool {
  (every rival in rivals { tried.has(rival.whole) })
    and every whole in tried { is_settled(files, part, rivals, whole) }
}

proof fn are_the_first_holders(files: [Entry], part: Int, rivals: [Fragment], end: Int) {
  require end >= 0, are_holders(files, part, rivals), every rival in rivals { rival.whole < end }
  require every whole in 0..end { is_settled(files, part, rivals, whole) }
  claim rivals == first_holders(files, part, end)

  if rivals.last() is some(last) and last.whole == end - 1 {
    are_the_first_holders(files, part, rivals[..rivals.size - 1], end - 1)
  } else if end > 0 {
    are_the_first_holders(files, part, rivals, end - 1)
  }
}
