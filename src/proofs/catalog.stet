part of catalog

proof fn ranks_are_an_order(a: Entry, b: Entry, c: Entry) {
  claim not (outranks(a, b) and outranks(b, a))
  claim a == b or outranks(a, b) or outranks(b, a)
  claim if outranks(a, b) and outranks(b, c) { outranks(a, c) }
  claim if outranks(a, c) { outranks(a, b) or outranks(b, c) }
}

proof fn can_be_sorted(entries: [Entry]) {
  claim is_strict_weak_order(entries, (a, b) => outranks(a, b))
}

proof fn ranked_when_deduped(entries: [Entry]) {
  require every at in 1..entries.size { not outranks(entries[at], entries[at - 1]) }
  claim is_ranked(entries.deduped())

  if entries.size > 0 {
    earlier = entries[..entries.size - 1]
    ranked_when_deduped(earlier)
    next = entries[entries.size - 1]
    kept = earlier.deduped()
    if kept.last() is some(last) and last != next {
      prove outranks(last, next)
      prove every entry in kept { outranks(entry, next) } by {
        ranks_are_an_order(entry, last, next)
      }

      prove every entry in kept { not outranks(next, entry) } by {
        ranks_are_an_order(entry, next, next)
      }
    }
  }
}

// The lookup of one of a file's signatures finds its candidates at that level.
proof fn found_at_one_level(
  catalog: Catalog,
  file: Int,
  other: Int,
  step: Int,
  counts: PieceCounts,
  files: Span,
  found: [Span],
) {
  require 0 <= other < file < catalog.judged.size, 0 <= step < 4

  spec ours = catalog.judged[file].digest
  spec theirs = catalog.judged[other].digest

  require (files.start <= other < files.end)
    == (theirs.level == ours.level + step
      and counts.fewest <= theirs.signatures[0].size <= counts.most)
  require every at, posting in catalog.index.postings {
    covers(found, at)
      == (files.start <= posting.file < files.end and has_run(ours.signatures[step], posting.run))
  }

  claim catalog.lists(found, other)
    == (theirs.level == ours.level + step and catalog.is_candidate(file, other, counts))
}
