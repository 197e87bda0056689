part of families

// Files have been linked only where some chain of relatives connects them.
spec fn has_only_true_links(linked: UnionFind, files: [Entry], min_similarity: Percent) -> Bool {
  (every file in 0..files.size {
    0 <= linked.smallest_in_set(file) <= file
      and linked.smallest_in_set(linked.smallest_in_set(file)) == linked.smallest_in_set(file)
  })
    and every other: List<Size> {
      if keeps_relatives_together(other, files, min_similarity) {
        every file in 0..files.size { other[file] == other[linked.smallest_in_set(file)] }
      }
    }
}

spec fn are_linked(linked: UnionFind, a: Int, b: Int) -> Bool {
  linked.smallest_in_set(a) == linked.smallest_in_set(b)
}

// The first round's families are whole, and the second round's links are made for files before
// `end`.
spec fn keeps_links(linked: UnionFind, labels: [Size], links: [List<FileId>], end: Int) -> Bool {
  (every file, label in labels { are_linked(linked, file, label) })
    and every file in 0..min(end, links.size) {
      every link in links[file] { are_linked(linked, file, link) }
    }
}

spec fn are_strangers(
  files: [Entry],
  file: Size,
  others: Set<FileId>,
  min_similarity: Percent,
) -> Bool {
  every other in others {
    other < file < files.size and not are_relatives(files[file], files[other], min_similarity)
  }
}

spec fn are_tried(postings: [Posting], start: Int, end: Int, tried: Set<FileId>) -> Bool {
  every at in max(start, 0)..min(end, postings.size) { tried.has(postings[at].file) }
}

spec fn KnownFamilies.fits(self, postings: [Posting]) -> Bool {
  @skip_back.size == postings.size
    and every at in 0..postings.size { can_skip_back(postings, @labels, at, @skip_back[at]) }
}

spec fn can_skip_back(postings: [Posting], labels: [Size], last: Int, size: Int) -> Bool {
  0 <= last < postings.size and 1 <= size <= last + 1 and every at in last + 1 - size..last {
    labels.get(postings[at].file) == labels.get(postings[last].file)
  }
}

// One file's search in the second round.
spec data Search { files: List<Entry>, labels: List<Size>, file: Size, min_similarity: Percent }

spec fn Search.is_relative(self, other: Size) -> Bool {
  other < @file < @files.size and are_relatives(@files[@file], @files[other], @min_similarity)
}

// The other file needs no link of its own.
spec fn Search.is_settled(self, other: Size, joined: Set<Size>) -> Bool {
  other < @labels.size and (joined.has(@labels[other]) or not @is_relative(other))
}

spec fn Search.has_found(self, links: [FileId], joined: Set<Size>, tried: Set<FileId>) -> Bool {
  (every link in links { @is_relative(link) })
    and (every label in joined { is_reached(@labels, @file, links, label) })
    and every other in tried { @is_settled(other, joined) }
}

spec fn Search.has_passed(
  self,
  postings: [Posting],
  start: Int,
  end: Int,
  joined: Set<Size>,
) -> Bool {
  every at in max(start, 0)..min(end, postings.size) { @is_settled(postings[at].file, joined) }
}

spec fn is_reached(labels: [Size], file: Int, links: [FileId], label: Size) -> Bool {
  labels.get(file) == label or any link in links { labels.get(link) == label }
}

// The links are to relatives. An original's lead to the known family of each related original of
// higher rank.
spec fn reaches_all_relatives(
  catalog: Catalog,
  labels: [Size],
  file: Int,
  links: [FileId],
  min_similarity: Percent,
) -> Bool {
  files = catalog.judged[..]
  0 <= file < files.size == labels.size
    and (every link in links {
      link < file and are_relatives(files[file], files[link], min_similarity)
    })
    and every other in 0..file {
      if catalog.is_original(file)
          and catalog.is_original(other)
          and are_relatives(files[file], files[other], min_similarity) {
        is_reached(labels, file, links, labels[other])
      }
    }
}

proof fn relatives_are_within_reach(a: Entry, b: Entry, min_similarity: Percent) {
  require are_relatives(a, b, min_similarity)

  spec ours = judge.compared_with(a.digest, b.digest)
  spec theirs = judge.compared_with(b.digest, a.digest)
  spec counts = counts_within_reach(ours.size, min_similarity)
  claim counts.fewest <= theirs.size <= counts.most

  distance.is_a_distance(ours, theirs)
  prove min_similarity * max(ours.size, theirs.size) <= 100 * min(ours.size, theirs.size)
}

proof fn copies_are_relatives(a: Entry, b: Entry, min_similarity: Percent) {
  require have_same_pieces(a.digest, b.digest), judge.can_be_judged(a.digest)
  claim are_relatives(a, b, min_similarity)

  distance.is_a_distance(a.digest.signatures[0], b.digest.signatures[0])
}

// It's enough to keep related originals together, and each copy with its original.
proof fn copies_follow_originals(catalog: Catalog, labels: [Size], min_similarity: Percent) {
  spec files = catalog.judged
  spec original = catalog.copies.original

  require labels.size == files.size
  require every file, first in original { labels[file] == labels[first] }
  require every a in 0..files.size {
    every b in 0..a {
      if catalog.is_original(a)
          and catalog.is_original(b)
          and are_relatives(files[a], files[b], min_similarity) {
        labels[a] == labels[b]
      }
    }
  }

  claim keeps_relatives_together(labels, files, min_similarity)

  prove every a in 0..files.size {
    every b in 0..a {
      if are_relatives(files[a], files[b], min_similarity) { labels[a] == labels[b] }
    }
  } by {
    relatives_are_mutual(files[original[a]], files[original[b]], min_similarity)
  }
}
