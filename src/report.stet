// The text that the commands print.
import ./catalog { Catalog }
import ./families
import ./fragments { Fragment }
import ./index { FileId }
import ./judge { Doubt, Percent }
import ./listing { Entry }

// Passes on a line for each pair. No name has a tab in it, so tabs divide the fields.
pub fn each_comparison<E>(entries: [Entry], print: fn([u8]) fails E) {
  for at, a in entries {
    for b in entries[at + 1..] {
      verdict = match judge.compare(a.digest, b.digest) {
        :similar(percent) => "{percent}%"
        :incomparable => "incomparable"
        :unjudged => "too short or repetitive"
      }

      print("{verdict}\t{a.name}\t{b.name}\n")
    }
  }
}

// Each file has exactly one row: in a family, in no family, or set apart. The fragments are
// listed besides, and have no effect on the families.
pub fn groups(take entries: List<Entry>, min_similarity: Percent) -> Text {
  catalog = Catalog.new(entries)
  var report = "", has_family = List.filled(catalog.judged.size, false)
  for at, family in families.find(catalog, min_similarity) {
    add_section(edit report, "Family {at + 1}", family_rows(catalog, family))
    for file in family { has_family[file] = true }
  }

  var loners = List<Text>()
  for file, entry in catalog.judged {
    if not has_family[file] { loners.push(row(entry)) }
  }

  add_section(edit report, "In no family", loners)
  parts = fragments.find(catalog).map(found => fragment_rows(catalog, found))
  add_section(edit report, "Likely fragments", parts)
  for doubt in Doubt.all {
    doubted = catalog.apart.filter(entry => judge.doubt_about(entry.digest) == doubt)
    add_section(edit report, doubt.heading, doubted.map(entry => row(entry)))
  }

  report
}

// The largest file comes first, and each of the others is shown with its similarity to that one.
fn family_rows(catalog: Catalog, family: [FileId]) -> List<Text> {
  by_size = family.sorted_by(file => -catalog.judged[file].digest.size)
  largest = catalog.judged[by_size[0]]
  var rows: List<Text> = [row(largest, "largest")]
  for file in by_size[1..] {
    entry = catalog.judged[file]
    similarity = judge.similarity(largest.digest, entry.digest)
    rows.push(row(entry, if similarity is some(percent) { "{percent}%" } else { "incomparable" }))
  }

  rows
}

fn fragment_rows(catalog: Catalog, fragment: Fragment) -> Text {
  row(catalog.judged[fragment.part], "{fragment.share_found}% of")
    + row(catalog.judged[fragment.whole], "is in")
}

fn row(entry: Entry, label: Str = "") -> Text {
  "{label.pad_start(12)} {"{entry.digest.size}".pad_start(10)}  {entry.name}\n"
}

// A section with no rows is left out.
fn add_section(edit report: Text, heading: Str, rows: [Text]) {
  if rows.is_empty() { return }
  if not report.is_empty() { report.add("\n") }
  report.add("{heading}\n")
  for text in rows { report.add(text) }
}
