import random
import ./samples { HeapKind, HeapSize, heap_of }

test "each file has exactly one row, apart from the list of fragments" (
  kind: HeapKind,
  seed: Int,
  size: HeapSize,
  min_similarity: Percent,
) {
  entries = heap_of(kind, seed, size)
  report = groups(entries, min_similarity)
  sections =
    report.split_text("\n\n").filter(section => not section.starts_with("Likely fragments"))
  lines = sections.flat_map(section => section.lines())
  for entry in entries {
    expect lines.count(line => line.ends_with("  {entry.name}")) == 1
  }
}

test "shuffling or repeating the digests changes nothing" (
  kind: HeapKind,
  seed: Int,
  size: HeapSize,
) {
  entries = heap_of(kind, seed, size)
  var shuffled = entries + entries[..size / 2], rng = random.new(seed)
  rng.shuffle(edit shuffled)
  expect groups(shuffled, 50) == groups(entries, 50)
}

test "each pair has one line, with its own verdict" (kind: HeapKind, seed: Int, size: HeapSize) {
  entries = heap_of(kind, seed, size)
  var printed = List<Text>(), expected = List<Text>()
  each_comparison(entries, line => printed.push(line.utf8_lossy()))
  for i, a in entries {
    for j, b in entries {
      if i >= j { continue }
      verdict = match judge.compare(b.digest, a.digest) {
        :similar(percent) => "{percent}%"
        :incomparable => "incomparable"
        :unjudged => "too short or repetitive"
      }

      expected.push("{verdict}\tfile{i}\tfile{j}\n")
    }
  }

  expect printed == expected
}

fn names_under(report: Str, heading: Str) -> Set<Text> {
  section = report.split_text("\n\n").first_where(text => text.starts_with("{heading}\n")) else ""
  Set.of(
    section.lines().filter_map(line => line.cut_text("  file").1.map(number => "file{number}"))
  )
}

test "each file is under the heading that it belongs to" (
  kind: HeapKind,
  seed: Int,
  size: HeapSize,
) {
  entries = heap_of(kind, seed, size)
  report = groups(entries, 50)
  for doubt in Doubt.all {
    doubted = entries.filter(entry => judge.doubt_about(entry.digest) == doubt)
    expect names_under(report, doubt.heading) == Set.of(doubted.map(entry => entry.name))
  }

  all = Catalog.new(entries)
  for at, family in families.find(all, 50) {
    members = family.map(file => all.judged[file].name)
    expect names_under(report, "Family {at + 1}") == Set.of(members)
  }
}

test "a distant member of a family may be incomparable with its largest" {
  lines: [Str] = [
    "9000:256:abcdefghijkl:::  a",
    "3000:64:ABCDEFGHIJKL::abcdefghijkl:  b",
    "1000:16:0123456789+/::ABCDEFGHIJKL:  c",
  ]
  expect groups(lines.map(line => Entry.parse(line)), 50).lines() == [
    "Family 1",
    "     largest       9000  a",
    "        100%       3000  b",
    "incomparable       1000  c",
  ]
}

test "a passage that two files share doesn't make them a family" {
  lines: [Str] = [
    "900:16:0123456789+/01ABCDEFGHIJKLMNOPQRSTUVWXYZ:::  a",
    "800:16:0123456789+/01abcdefghijklmnopqrstuvwxyz:::  b",
    "300:16:0123456789+/01:::  passage",
  ]
  expect groups(lines.map(line => Entry.parse(line)), 50).lines() == [
    "In no family",
    "                    900  a",
    "                    800  b",
    "                    300  passage",
    "",
    "Likely fragments",
    "     100% of        300  passage",
    "       is in        900  a",
  ]
}

test "the report on digests of text differs only in its first two lines" (
  kind: HeapKind,
  seed: Int,
  size: HeapSize,
) {
  entries = heap_of(kind, seed, size)
  heading = if size == 0 { "" } else { "Compared as text. Sizes count only the text.\n\n" }
  expect groups(entries.map(entry => Entry { ..entry, kind: :text }), 50)
    == heading + groups(entries, 50)
}

test "a report says that it's on text even if no file can be judged" {
  expect groups([Entry.parse("text:0:16::::  blank")], 50).lines() == [
    "Compared as text. Sizes count only the text.",
    "",
    "Too short to judge",
    "                      0  blank",
  ]
}
