// The text that the commands print.
import ./catalog { Catalog }
import ./families
import ./fragments { Fragment }
import ./index { FileId }
import ./judge { Doubt, Percent }
import ./listing { Entry, are_of_one_kind }

// Passes on a line for each pair. No name has a tab in it, so tabs divide the fields.
pub fn each_comparison<E>(entries: [Entry], print: fn([u8]) fails E) {
  proved require are_of_one_kind(entries)

  for at, a in entries {
    for b in entries[at + 1..] {
      verdict = match judge.compare(a.digest, b.digest) {
        :similar(percent) => "{percent}%"
        :incomparable => "incomparable"
        :unjudged => "too short or repetitive"
      }

      print("{verdict}\t{a.name}\t{b.name}\n")
    }
  }
}

// Each file has exactly one row: in a family, in no family, or set apart. The fragments are
// listed besides, and have no effect on the families.
pub fn groups(take entries: List<Entry>, min_similarity: Percent) -> Text {
  proved require are_of_one_kind(entries)
  claim every entry in old entries { names(result, entry) }

  // So the claims on the catalog, the families and the fragments are about what's printed.
  spec all = Catalog.new(old entries)
  claim result
    == describe(all.judged, all.apart, families.find(all, min_similarity), fragments.find(all))

  catalog = Catalog.new(entries)
  describe(
    catalog.judged,
    catalog.apart,
    families.find(catalog, min_similarity),
    fragments.find(catalog),
  )
}

// Shuffling or repeating the digests changes nothing in the report.
pub proof fn order_is_ignored(
  entries: List<Entry>,
  shuffled: List<Entry>,
  min_similarity: Percent,
) {
  require are_of_one_kind(entries)
  require every entry in entries { shuffled.has(entry) }
  require every entry in shuffled { entries.has(entry) }
  claim if groups(entries, min_similarity) returns ours
      and groups(shuffled, min_similarity) returns theirs {
    ours == theirs
  }

  if groups(entries, min_similarity) returns ours
      and groups(shuffled, min_similarity) returns theirs {
    (a, b) = (Catalog.new(entries), Catalog.new(shuffled))
    catalog.order_is_ignored(entries, a, shuffled, b)
    prove ours == theirs
  }
}

// Some line of the text ends with the file's name.
spec fn names(text: [u8], entry: Entry) -> Bool {
  any at in 0..text.size { appears_at(text, "  {entry.name}\n".bytes, at) }
}

fn describe(judged: [Entry], apart: [Entry], related: [List<FileId>], parts: [Fragment]) -> Text {
  proved require every entry in apart { not judge.can_be_judged(entry.digest) }
  claim every entry in judged { names(result, entry) }
  claim every entry in apart { names(result, entry) }

  var report = preface(judged.first() else apart.first())
  var has_family = List.filled(judged.size, false)
  for at, family in related {
    invariant every file, entry in judged {
      if has_family[file] { names(report, entry) }
    }

    add_section(edit report, "Family {at + 1}", family_rows(judged, family))
    for file in family { has_family[file] = true }
  }

  var loners = List<Text>()
  for file, entry in judged {
    invariant every each in 0..file {
      has_family[each] or any text in loners { names(text, judged[each]) }
    }

    if not has_family[file] { loners.push(row(entry)) }
  }

  add_section(edit report, "In no family", loners)
  add_section(edit report, "Likely fragments", parts.map(found => fragment_rows(judged, found)))
  for doubt in Doubt.all {
    doubted = apart.filter(entry => judge.doubt_about(entry.digest) == doubt)
    add_section(edit report, doubt.heading, doubted.map(entry => row(entry)))
  }

  report
}

// The entries are all of one kind, so any of them will do.
fn preface(entry: Entry?) -> Text {
  if entry?.kind == :text { "Compared as text. Sizes count only the text.\n" } else { "" }
}

// The largest file comes first, and each of the others is shown with its similarity to that one.
fn family_rows(judged: [Entry], family: [FileId]) -> List<Text> {
  claim result.size == family.size
  claim every file in family {
    file < judged.size and any text in result { names(text, judged[file]) }
  }

  by_size = family.sorted_by(file => -judged[file].digest.size)
  largest = judged[by_size[0]]
  var rows: List<Text> = [row(largest, "largest")]
  for at, file in by_size[1..] {
    invariant rows.size == at + 1
    invariant every i in 0..=at {
      by_size[i] < judged.size and names(rows[i], judged[by_size[i]])
    }

    entry = judged[file]
    similarity = judge.similarity(largest.digest, entry.digest)
    rows.push(row(entry, if similarity is some(percent) { "{percent}%" } else { "incomparable" }))
  }

  rows
}

fn fragment_rows(judged: [Entry], fragment: Fragment) -> Text {
  row(judged[fragment.part], "{fragment.share_found}% of") + row(judged[fragment.whole], "is in")
}

fn row(entry: Entry, label: Str = "") -> Text {
  claim names(result, entry)

  text = "{label.pad_start(12)} {"{entry.digest.size}".pad_start(10)}  {entry.name}\n"
  prove appears_at(text.bytes, "  {entry.name}\n".bytes, text.size - entry.name.size - 3)
  text
}

// A section with no rows is left out.
fn add_section(edit report: Text, heading: Str, rows: [Text]) {
  claim every entry: Entry {
    if names(old report, entry) or any text in rows { names(text, entry) } { names(report, entry) }
  }

  if rows.is_empty() { return }
  if not report.is_empty() { append(edit report, "\n") }
  append(edit report, "{heading}\n")
  for text in rows { append(edit report, text) }
}

fn append(edit report: Text, text: Str) {
  claim every entry: Entry {
    if names(old report, entry) or names(text, entry) { names(report, entry) }
  }

  report.add(text)
}
