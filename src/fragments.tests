import ./samples { HeapKind, HeapSize, digest_of, edited, heap_of, prose, repeated }

fn described(take entries: List<Entry>) -> List<Text> {
  catalog = Catalog.new(entries)
  find(catalog).map(found => {
    "{catalog.judged[found.part].name} in {catalog.judged[found.whole].name}"
  })
}

fn fragments_among(files: [(Str, [u8])]) -> List<Text> {
  described(files.map(((name, contents)) => Entry { name, digest: digest_of(contents) }))
}

test "a quarter of a file is found, wherever it was cut from" {
  whole = prose(each(0..3), 20_000)
  start = each(0, 7777, 15_000)
  part = whole[start..start + 5000]
  expect fragments_among([("whole", whole), ("part", part), ("other", prose(9, 21_000))])
    == ["part in whole"]
}

test "a fragment may have been edited" {
  whole = prose(1, 20_000)
  expect fragments_among([("whole", whole), ("part", edited(1, whole[3000..11_000], 4))])
    == ["part in whole"]
}

test "padding neither hides a fragment nor makes one" {
  whole = prose(1, 20_000)
  padding = List.filled(each(12_000, 13_999, 14_000, 14_001, 200_000), u8(each(0, 255)))
  expect fragments_among([("whole", whole), ("part", whole[..6000] + padding)]) == ["part in whole"]
  expect fragments_among([("whole", whole), ("padded", whole + padding)]).is_empty()
}

// Some of these fillers make a new piece every few bytes, so the stump has more pieces than the
// draft.
test "whatever filler repeats at the end of a stump, the whole draft isn't its fragment" {
  draft = prose(1, each(5000, 9000))
  filler_size = each(256, 512, 1024)
  for seed in 0..100 {
    stump = draft[..draft.size * 9 / 10] + repeated(prose(seed, 4 + seed % 29), filler_size)
    expect not fragments_among([("draft", draft), ("stump", stump)]).has("draft in stump")
  }
}

type FillerPieces = Int where 1 <= it <= 8
type FillerSize = Int where 0 <= it <= 60

test "nor is it if the filler's pieces repeat anywhere in the copy" (
  period: FillerPieces,
  size: FillerSize,
) {
  (text, at) = (samples.written_signature(68), each(0, 30, 60))
  filler = text[60..60 + period].repeat(size).first_bytes(size)
  draft = Entry.parse("900:16:{text[..60]}:::  draft")
  damaged = Entry.parse("900:16:{text[..at]}{filler}{text[at..60]}:::  damaged")
  expect described([draft, damaged]).is_empty()
}

test "a file that only quotes another isn't a fragment of it" {
  whole = prose(1, 20_000)
  expect fragments_among([("whole", whole), ("review", whole[..4000] + prose(2, 4000))]).is_empty()
}

test "a fragment has at most 3/4 as many pieces, and 3/4 of it has to be found" {
  whole = Entry.parse("400:16:ABCDEFGHIJKLMNOPQRST:::  whole")
  expect described([whole, Entry.parse("300:16:0CDEFGxIxKxMN0:::  part")]) == ["part in whole"]
  expect described([whole, Entry.parse("399:16:0CDEFGHIJKLMNO0:::  part")]) == ["part in whole"]
  expect described([whole, Entry.parse("400:16:0CDEFGHIJKLMNO0:::  part")]) == ["part in whole"]
  expect described([whole, Entry.parse("300:16:0CDEFGHIJKLMNOP0:::  part")]).is_empty()
  expect described([whole, Entry.parse("300:16:0CDEFGxIxKxMx0:::  part")]).is_empty()
}

test "the longest signature holds a fragment of up to 144 pieces" {
  (symbols, pieces) = (samples.written_signature(192), each(14, 144, 145))
  whole = Entry.parse("9000:128:{symbols}:::  whole")
  part = Entry.parse("3000:16:ABCDEFGHIJKL:::{symbols[192 - pieces..]}  part")
  expect described([whole, part]).size == if pieces <= 144 { 1 } else { 0 }
}

test "too few pieces, or repeated ones, aren't evidence" {
  whole = Entry.parse("9000:32:ABCDEFGHIJKLMNOPQRSTUVWXYZ010101010101:::  whole")
  pieces = each("ABCDEFGHIJKLM", "x010101010101x")
  expect described([whole, Entry.parse("300:16:abcdefghijklmnop:{pieces}::  part")]).is_empty()
}

test "the closest of the sixteen highest-ranking files that hold a fragment is named" {
  rivals = each(15, 16)
  var entries =
    List.filled_by(rivals, n => Entry.parse("{500 - n}:16:ABCDEFGHIJKLMxOPQRST:::  draft{n}"))
  entries.push(Entry.parse("400:16:ABCDEFGHIJKLMNOPQRST:::  source"))
  entries.push(Entry.parse("300:16:0CDEFGHIJKLMNO0:::  part"))
  expect described(entries) == [if rivals == 15 { "part in source" } else { "part in draft0" }]
}

test "each copy takes one of the sixteen places, and each copy of a fragment is listed" {
  (ahead, behind) = (each(15, 16), each(0, 20))
  draft = "16:ABCDEFGHIJKLMxOPQRST:::"
  var entries = List.filled_by(ahead, n => Entry.parse("500:{draft}  draft{n}"))
  entries.append(List.filled_by(behind, n => Entry.parse("350:{draft}  unpadded{n}")))
  entries.push(Entry.parse("400:16:ABCDEFGHIJKLMNOPQRST:::  source"))
  entries.append(["a", "b"].map(name => Entry.parse("300:16:0CDEFGHIJKLMNO0:::  {name}")))
  named = if ahead == 15 { "source" } else { "draft0" }
  expect described(entries) == ["a in {named}", "b in {named}"]
}

// A repeat is a run of five that came earlier.
fn plain_repeats(pieces: [u8]) -> Int {
  var repeats = 0
  for at in 1..pieces.size - 4 {
    if pieces[..at + 4].contains(pieces[at..at + 5]) { repeats += 1 }
  }

  repeats
}

// The plain version tries every pair, and has no index.
fn plain_fragments(entries: [Entry]) -> List<Fragment> {
  var found = List<Fragment>()
  for i, part in entries {
    var holders = List<Fragment>()
    for j, whole in entries {
      pieces = part.digest.signatures.get(whole.digest.level - part.digest.level) else continue
      if not samples.have_run_in_common(part.digest, whole.digest) { continue }
      source = whole.digest.signatures[0].map(symbol => u8(symbol))
      if 4 * pieces.size > 3 * (source.size - plain_repeats(source)) { continue }
      if judge.share_found(part.digest, whole.digest) is some(share) and share >= 75 {
        holders.push(Fragment { part: u32(i), whole: u32(j), share_found: share })
      }
    }

    found.extend(holders.first_items(16).sorted_by(holder => -holder.share_found).first_items(1))
  }

  found
}

test "the fragments are those that trying every pair gives" (
  kind: HeapKind,
  seed: Int,
  size: HeapSize,
) {
  catalog = Catalog.new(heap_of(kind, seed, size))
  expect find(catalog) == plain_fragments(catalog.judged)
}

test "so are those of full heaps, which have some" {
  catalog = Catalog.new(heap_of(each(HeapKind.all), each(0..8), 60))
  expect find(catalog) == plain_fragments(catalog.judged) and not find(catalog).is_empty()
}
