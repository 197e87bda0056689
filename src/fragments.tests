import ./listing { Entry }
import ./samples { HeapSize, digest_of, edited, have_run_in_common, prose, tangled_heap }

fn described(take entries: List<Entry>) -> List<Text> {
  catalog = Catalog.new(entries)
  find(catalog).map(found => {
    "{catalog.judged[found.part].name} in {catalog.judged[found.whole].name}"
  })
}

fn fragments_among(files: [(Str, [u8])]) -> List<Text> {
  described(files.map(((name, contents)) => Entry { name, digest: digest_of(contents) }))
}

test "a quarter of a file is found, wherever it was cut from" {
  whole = prose(each(0..3), 20_000)
  start = each(0, 7777, 15_000)
  part = whole[start..start + 5000]
  expect fragments_among([("whole", whole), ("part", part), ("other", prose(9, 21_000))])
    == ["part in whole"]
}

test "a fragment may have been edited" {
  whole = prose(1, 20_000)
  expect fragments_among([("whole", whole), ("part", edited(1, whole[3000..11_000], 4))])
    == ["part in whole"]
}

test "a file that only quotes another isn't a fragment of it" {
  whole = prose(1, 20_000)
  expect fragments_among([("whole", whole), ("review", whole[..4000] + prose(2, 4000))]).is_empty()
}

test "a fragment is at most three quarters as large, and three quarters of it has to be found" {
  whole = Entry.parse("400:16:ABCDEFGHIJKLMNOPQRST:::  whole")
  expect described([whole, Entry.parse("300:16:0CDEFGxIxKxMN0:::  part")]) == ["part in whole"]
  expect described([whole, Entry.parse("301:16:0CDEFGxIxKxMN0:::  part")]).is_empty()
  expect described([whole, Entry.parse("300:16:0CDEFGxIxKxMx0:::  part")]).is_empty()
}

test "too few pieces, or repeated ones, aren't evidence" {
  whole = Entry.parse("9000:32:ABCDEFGHIJKLMNOPQRSTUVWXYZ010101010101:::  whole")
  pieces = each("ABCDEFGHIJKLM", "x010101010101x")
  expect described([whole, Entry.parse("300:16:abcdefghijklmnop:{pieces}::  part")]).is_empty()
}

// The plain version tries every pair, and has no index.
fn plain_fragments(entries: [Entry]) -> List<Fragment> {
  var found = List<Fragment>()
  for i, part in entries {
    for j, whole in entries[..i] {
      if 4 * part.digest.size > 3 * whole.digest.size { continue }
      if not have_run_in_common(part.digest, whole.digest) { continue }
      if judge.share_found(part.digest, whole.digest) is some(share) and share >= 75 {
        found.push(Fragment { part: u32(i), whole: u32(j), share_found: share })
        break
      }
    }
  }

  found
}

test "the fragments are those that trying every pair gives" (seed: Int, size: HeapSize) {
  catalog = Catalog.new(tangled_heap(seed, size))
  expect find(catalog) == plain_fragments(catalog.judged)
}

test "so are those of full heaps, which have some" {
  catalog = Catalog.new(tangled_heap(each(0..8), 60))
  expect find(catalog) == plain_fragments(catalog.judged) and not find(catalog).is_empty()
}
