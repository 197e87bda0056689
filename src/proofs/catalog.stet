part of catalog

proof fn ranks_are_an_order(a: Entry, b: Entry, c: Entry) {
  claim not (outranks(a, b) and outranks(b, a))
  claim a == b or outranks(a, b) or outranks(b, a)
  claim if outranks(a, b) and outranks(b, c) { outranks(a, c) }
  claim if outranks(a, c) { outranks(a, b) or outranks(b, c) }
}

proof fn can_be_sorted(entries: [Entry]) {
  claim is_strict_weak_order(entries, (a, b) => outranks(a, b))

  prove every a in entries {
    every b in entries { not (outranks(a, b) and outranks(b, a)) }
  } by {
    ranks_are_an_order(a, b, b)
  }

  prove every a in entries {
    every b in entries {
      every c in entries { not outranks(a, c) or outranks(a, b) or outranks(b, c) }
    }
  } by {
    ranks_are_an_order(a, b, c)
  }
}

proof fn ranked_without_repeats(entries: [Entry]) {
  require every at in 1..entries.size { not outranks(entries[at], entries[at - 1]) }
  claim is_ranked(entries.deduped())

  if entries.size > 0 {
    earlier = entries[..entries.size - 1]
    ranked_without_repeats(earlier)
    next = entries[entries.size - 1]
    kept = earlier.deduped()
    if kept.last() is some(last) and last != next {
      prove last == entries[entries.size - 2]
      prove outranks(last, next) by { ranks_are_an_order(last, next, next) }
      prove every entry in kept { outranks(entry, next) } by {
        ranks_are_an_order(entry, last, next)
      }

      prove every entry in kept { not outranks(next, entry) } by {
        ranks_are_an_order(entry, next, next)
      }
    }
  }
}
