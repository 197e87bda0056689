import ./samples { HeapKind, HeapSize, heap_of, real_heap, written_signature }

fn family_names(lines: [Str], min_similarity: Percent = 50) -> List<Text> {
  catalog = Catalog.new(lines.map(line => Entry.parse(line)))
  find(catalog, min_similarity)
    .map(family => family.map(file => catalog.judged[file].name).join(" "))
}

test "a chain of relatives is one family, even if its ends are unlike" {
  lines: [Str] = [
    "400:16:ABCDEFGHIJKL:::  a",
    "400:16:abcdefghijkl:::  b",
    "400:16:0123456789+/:::  alone",
    "300:16:ABCDEFghijkl:::  link",
  ]
  expect family_names(lines) == ["a b link"]
  expect family_names(lines, 51).is_empty()
}

test "a file that's too repetitive links nothing, though it's like both" {
  a = "900:16:ABCDEFGHIJKLMNOPQRSTUVWX0101010101:::  a"
  b = "900:16:0101010101abcdefghijklmnopqrstuvwx:::  b"
  filler = "900:16:0101010101010101010101010101010101:::  filler"
  expect family_names([a, b, filler], 25).is_empty()
}

test "files that are too short aren't a family, even if they're identical" {
  expect family_names(["300:16:ABCDEFGHIJK:::  a", "300:16:ABCDEFGHIJK:::  b"]).is_empty()
}

test "the longest signature is linked to one that's just long enough, at each piece size" {
  (percent, fewest) = each((0, 5), (3, 6), (50, 96), (51, 98), (100, 192))
  (pieces, step) = (each(fewest - 1, fewest), each(1..4))
  whole = written_signature(192)
  coarser = ":".repeat(step) + whole[..pieces] + ":".repeat(3 - step)
  (a, b) = ("9000:{16 << step}:{whole}:::  a", "3000:16:ABCDEFGHIJKL{coarser}  b")
  expect family_names([a, b], percent).size == if pieces == fewest { 1 } else { 0 }
}

// The plain version tries every pair, and has no index.
fn plain_families(entries: [Entry], min_similarity: Percent) -> List<List<FileId>> {
  var labels = List.filled_by(entries.size, file => file)
  for i, a in entries {
    for j, b in entries[..i] {
      if not samples.have_run_in_common(a.digest, b.digest) { continue }
      if judge.compare(a.digest, b.digest) is :similar(percent) and percent >= min_similarity {
        (kept, dropped) = (min(labels[i], labels[j]), max(labels[i], labels[j]))
        labels = labels.map(label => if label == dropped { kept } else { label })
      }
    }
  }

  files = List.filled_by(entries.size, file => u32(file))
  files.map(label => files.filter(file => labels[file] == label)).filter(family => family.size >= 2)
}

test "the families are those that trying every pair gives" (
  kind: HeapKind,
  seed: Int,
  size: HeapSize,
  min_similarity: Percent,
) {
  catalog = Catalog.new(heap_of(kind, seed, size))
  expect find(catalog, min_similarity) == plain_families(catalog.judged, min_similarity)
}

test "so are those of full heaps, where the second round has work to do" {
  catalog = Catalog.new(heap_of(each(HeapKind.all), each(0..8), 60))
  min_similarity = Percent(each(40, 60))
  expect find(catalog, min_similarity) == plain_families(catalog.judged, min_similarity)
}

test "real heaps have relatives with long signatures, and at different piece sizes" {
  catalog = Catalog.new(real_heap(each(0..3), 60))
  families = find(catalog, 50).map(family => family.map(file => catalog.judged[file].digest))
  expect families.any(family => family.count(digest => digest.signatures[0].size > 128) >= 2)
  expect families.any(family => family.any(digest => digest.level != family[0].level))
}
