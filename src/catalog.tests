import ./samples { HeapKind, HeapSize, heap_of }

fn catalog_of(lines: [Str]) -> Catalog { Catalog.new(lines.map(line => Entry.parse(line))) }

test "files are ranked, repeats are dropped and doubtful files are set apart" {
  catalog = catalog_of([
    "300:16:ABCDEFGHIJKL:::  b",
    "9:16:A:::  short",
    "300:16:ABCDEFGHIJKL:::  a",
    "300:16:ABCDEFGHIJKM:::  b",
    "300:16:ABCDEFGHIJKL:::  b",
    "900:16:AAAAAAAAAAAAAAAA:::  repetitive",
    "400:16:ABCDEFGHIJKL:::  more bytes",
    "250:16:ABCDEFGHIJKLM:::  more pieces",
    "200:32:ABCDEFGHIJKL:::  larger pieces",
  ])
  expect catalog.judged.map(entry => entry.name)
    == ["larger pieces", "more pieces", "more bytes", "a", "b", "b"]
  expect catalog.apart.map(entry => entry.name) == ["repetitive", "short"]
}

fn candidate_names(catalog: Catalog, file: Size, counts: PieceCounts) -> List<Text> {
  catalog.candidates(file, _ => counts).flat_map(span => {
    catalog.index.postings[span.start..span.end].map(posting => catalog.judged[posting.file].name)
  })
}

test "a candidate outranks the file, and shares a run at the same piece size" {
  catalog = catalog_of([
    "9000:256:abcde0123456:::  too coarse",
    "5000:128:abcde01234567:::  coarse",
    "2000:32:ABCDE0123456:::  other piece size",
    "500:16:ABCD01234567:::  run of four",
    "400:16:0123456ABCDE:::  fine",
    "300:16:ABCDEFGHIJKL:::abcde  file",
    "200:16:ABCDEFGHIJKL:::  lower rank",
  ])
  expect candidate_names(catalog, 5, PieceCounts { fewest: 12, most: 13 }) == ["fine", "coarse"]
  expect candidate_names(catalog, 5, PieceCounts { fewest: 13, most: 192 }) == ["coarse"]
  expect candidate_names(catalog, 5, PieceCounts { fewest: 0, most: 12 }) == ["fine"]
}

test "copies give a search no more candidates" (kind: HeapKind, seed: Int, size: HeapSize) {
  entries = heap_of(kind, seed, size)
  copies = entries.map(entry => Entry { ..entry, name: "copy of {entry.name}" })
  expect Catalog.new(entries + copies).index.postings.size
    == Catalog.new(entries).index.postings.size
}
