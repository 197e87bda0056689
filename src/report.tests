import random
import ./samples { HeapKind, HeapSize, heap_of }

test "each file has exactly one row, apart from the list of fragments" (
  kind: HeapKind,
  seed: Int,
  size: HeapSize,
  min_similarity: Percent,
) {
  entries = heap_of(kind, seed, size)
  report = groups(entries, min_similarity)
  sections =
    report.split_text("\n\n").filter(section => not section.starts_with("Likely fragments"))
  lines = sections.flat_map(section => section.lines())
  for entry in entries {
    expect lines.count(line => line.ends_with("  {entry.name}")) == 1
  }
}

test "shuffling or repeating the digests changes nothing" (
  kind: HeapKind,
  seed: Int,
  size: HeapSize,
) {
  entries = heap_of(kind, seed, size)
  var shuffled = entries + entries[..size / 2], rng = random.new(seed)
  rng.shuffle(edit shuffled)
  expect groups(shuffled, 50) == groups(entries, 50)
}

test "each pair has one line, with its own verdict" (kind: HeapKind, seed: Int, size: HeapSize) {
  entries = heap_of(kind, seed, size)
  var printed = List<Text>(), expected = List<Text>()
  each_comparison(entries, line => printed.push(line.utf8_lossy()))
  for i, a in entries {
    for j, b in entries {
      if i >= j { continue }
      verdict = match judge.compare(b.digest, a.digest) {
        :similar(percent) => "{percent}%"
        :incomparable => "incomparable"
        :unjudged => "too short or repetitive"
      }

      expected.push("{verdict}\tfile{i}\tfile{j}\n")
    }
  }

  expect printed == expected
}

fn names_under(report: Str, heading: Str) -> Set<Text> {
  section = report.split_text("\n\n").first_where(text => text.starts_with("{heading}\n")) else ""
  Set.of(
    section.lines().filter_map(line => line.cut_text("  file").1.map(number => "file{number}"))
  )
}

test "each file is under the heading that it belongs to" (
  kind: HeapKind,
  seed: Int,
  size: HeapSize,
) {
  entries = heap_of(kind, seed, size)
  report = groups(entries, 50)
  for doubt in Doubt.all {
    doubted = entries.filter(entry => judge.doubt_about(entry.digest) == doubt)
    expect names_under(report, doubt.heading) == Set.of(doubted.map(entry => entry.name))
  }

  all = Catalog.new(entries)
  for at, family in families.find(all, 50) {
    members = family.map(file => all.judged[file].name)
    expect names_under(report, "Family {at + 1}") == Set.of(members)
  }
}

fn expect_report(listing: [Str], report: [Str]) {
  expect groups(listing.map(line => Entry.parse(line)), 50) == report.join("\n") + "\n"
}

test "a distant member of a family may be incomparable with its largest" {
  listing: [Str] = [
    "9000:256:abcdefghijkl:::  a",
    "3000:64:ABCDEFGHIJKL::abcdefghijkl:  b",
    "1000:16:0123456789+/::ABCDEFGHIJKL:  c",
  ]
  expect_report(listing, [
    "Family 1",
    "     largest       9000  a",
    "        100%       3000  b",
    "incomparable       1000  c",
  ])
}

test "a passage that two files share doesn't make them a family" {
  listing: [Str] = [
    "900:16:0123456789+/01ABCDEFGHIJKLMNOPQRSTUVWXYZ:::  a",
    "800:16:0123456789+/01abcdefghijklmnopqrstuvwxyz:::  b",
    "300:16:0123456789+/01:::  passage",
  ]
  expect_report(listing, [
    "In no family",
    "                    900  a",
    "                    800  b",
    "                    300  passage",
    "",
    "Likely fragments",
    "     100% of        300  passage",
    "       is in        900  a",
  ])
}

test "the report on digests of text differs only in its first two lines" (
  kind: HeapKind,
  seed: Int,
  size: HeapSize,
) {
  entries = heap_of(kind, seed, size)
  heading = if size == 0 { "" } else { "Compared as text. Sizes count only the text.\n\n" }
  expect groups(entries.map(entry => Entry { ..entry, kind: :text }), 50)
    == heading + groups(entries, 50)
}

test "a report says that it's on text even if no file can be judged" {
  expect groups([Entry.parse("text:0:16::::  blank")], 50).lines() == [
    "Compared as text. Sizes count only the text.",
    "",
    "Too short to judge",
    "                      0  blank",
  ]
}

// The line that a saved listing has for the output of `seq 1 3000`.
const draft_line = "13893:128:TDB8oNhOFes1M1dh8TNN5QRD/+i/23UbtSrty+hRnnCmV2SYgaWTAcCROf8VojYdd1LE9HnrPE1fdxcGCdonmQDPI0caM+97EP8kH4T:VPQ4dx6Ylis3UMn6SYbXOf8Ve1J9Hnh1f5GronoV2uKEWT:VEeM3kM1obDfFJA2Ts24WT:VEeM3kMO0A2d  draft"

test "a stump that's padded past its source's size is a fragment" {
  listing: [Str] = [
    draft_line,
    "16384:32:68CvTMLB87WHkEyc5vKdn4Xx5FegV1MVNa+h7YIe7TGAAZN5sB2MV59tRDEwMFKUIXk3mrn68U/CabhpNVkaN6WqbqqxLycOSU0j1PetyAmH8t0w5OThRkhZqZVQRYY4tCFPCcNFE4:TDB87W0V5NhOFes1MVNdhS7TGvN5sSftRDEwMFMF+i/CaRpNVkMJbb/MSnPetyeqThRkhZa9znCcN+4:TDB8oNhOFes1M1dh8TNN5QRD/+i/23UbtSrty+hRnnC+:VPQ4dx6Ylis3UMnR  stump",
  ]
  expect_report(listing, [
    "In no family",
    "                  13893  draft",
    "                  16384  stump",
    "",
    "Likely fragments",
    "     100% of      16384  stump",
    "       is in      13893  draft",
  ])
}

test "a padded stump may head its family, and still be a fragment" {
  listing: [Str] = [
    draft_line,
    "16384:64:TDB87W0V5NhOFes1MVNdhS7TGvN5sSftRDEwMFMF+i/CaRpNVkMJbb/MSnPetyeqThRkhZa9znCcN+WVwCUM7SYrDlF0UCqNFWHEbH8bqfd219h/u0T8PCRr5fOuV4oFm3om4e/WsWGdIRLtgCmEgj4NBod:TDB8oNhOFes1M1dh8TNN5QRD/+i/23UbtSrty+hRnnCmV2SYgaWTAcCROf8VojYdd1LEud:VPQ4dx6Ylis3UMn6SYbXOf8Ve1Jv:VEeM3kM1obDfFJv  most",
    "13893:32:68CvTMLB87WHkEyc5vKdn4Xx5FegV1MVNa+h7YIe7TGAAZN5sB2MV59tRDEwMFKUIXk3mrn68U/CabhpNVkaN6WqbqqxLycOSU0j1PetyAmH8t0w5OThRkhZqZVQRYY4tCFPCcNFEG:TDB87W0V5NhOFes1MVNdhS7TGvN5sSftRDEwMFMF+i/CaRpNVkMJbb/MSnPetyeqThRkhZa9znCcN+G:TDB8oNhOFes1M1dh8TNN5QRD/+i/23UbtSrty+hRnnCh:VPQ4dx6Ylis3UMn0  stump",
  ]
  expect_report(listing, [
    "Family 1",
    "     largest      16384  most",
    "         66%      13893  draft",
    "         50%      13893  stump",
    "",
    "Likely fragments",
    "      98% of      16384  most",
    "       is in      13893  draft",
    "     100% of      13893  stump",
    "       is in      13893  draft",
  ])
}

test "a whole copy with padding is no fragment" {
  listing: [Str] = [
    draft_line,
    "65536:128:TDB8oNhOFes1M1dh8TNN5QRD/+i/23UbtSrty+hRnnCmV2SYgaWTAcCROf8VojYdd1LE9HnrPE1fdxcGCdonmQDPI0caM+97EP8kH4F:VPQ4dx6Ylis3UMn6SYbXOf8Ve1J9Hnh1f5GronoV2uKEWF:VEeM3kM1obDfFJA2Ts24WF:VEeM3kMO0A2L  padded",
  ]
  expect_report(listing, [
    "Family 1",
    "     largest      65536  padded",
    "         99%      13893  draft",
  ])
}

test "a padded fragment is listed once, though two files hold it" {
  listing: [Str] = [
    "13212:64:M2ikE4Wdw24i3oyGugScy0k531/ovzqukNMjJoW2hOBVGF7olTub28HxQU6faLWj2Y/x3SBQ42MmaT1ObynHQbLw4oVVU6waXNf0doSIRWSfDNzutTyWxIt/UUvCkfFD3lHWdxNhK/apMiNK0kWE+tSAraLLX/WZ7gpXscG9xOmxZ1P8vrdpGyg:M2+3rbyG6y81/okwkNMjJggP6m84U6faL+Y/xNMMmad7nHQbLIwaXD0dy2Bze8RxMghkWE+lKaLWWngpXsciFxt/fg:e41/iogHGU6NOMMmGGL2/SlvkB+l0npB5Et/9:e0HynGX/SlvE0npBJ/9  essay",
    "12612:128:FMghkWE+lKaLWWngpXsciFxt/fr7OvtMHPX19D4ljE2+GKDVBlSKQT5lpfHZSEnT0vc+D8Yc7NCirTJXChblV/i4DAJH7Z+YSd91S3w1B:ZkB+l0npB5Et/ZFvlHP4/lfHI5lplT0d+D8P7NCoTJXCQD1G7G943V:ZE0npBJ/Vvj4/lWI5lwbe8P7NCoiXx18GU:ZE0Cm4tgee8yZ9p  review",
    "1048576:32:9g5I3ltHXbdxNha3LXr2QaH21mms3cAFYDVlWrTCAwS0V+p9eVpXAZUOatS3/rLWIXB088LEg/WmB7gTR3/Qscyy9yfTbQqG3Xp84368X1+FZEJh9LA9APo4dpGyhFeMDy+:9j3lHWdxNhK/apMiNK0kWE+tSAraLLX/WZ7gpXscG9xOmxZ1P8vrdpGyB+:FMghkWE+lKaLWWngpXsciFxt/fB+:ZkB+l0npB5Et/k  quote",
  ]
  expect_report(listing, [
    "In no family",
    "                  12612  review",
    "                  13212  essay",
    "                1048576  quote",
    "",
    "Likely fragments",
    "      96% of    1048576  quote",
    "       is in      12612  review",
  ])
}

test "padding doesn't make a fragment of a file that can't be judged" {
  listing: [Str] = [draft_line, "16384:16:6mm:6mm:0m:Z  crumb"]
  expect_report(listing, [
    "In no family",
    "                  13893  draft",
    "",
    "Too repetitive to judge",
    "                  16384  crumb",
  ])
}

test "a fragment may have just as many bytes as its source" {
  listing: [Str] = ["400:16:ABCDEFGHIJKLMNOPQRST:::  whole", "400:16:0CDEFGxIxKxMN0:::  part"]
  expect_report(listing, [
    "In no family",
    "                    400  whole",
    "                    400  part",
    "",
    "Likely fragments",
    "      75% of        400  part",
    "       is in        400  whole",
  ])
}

test "a file with more bytes has to meet every other condition on a fragment" {
  listing: [Str] = [
    "400:16:ABCDEFGHIJKLMNOPQRST:::  whole",
    "900:16:0CDEFGHIJKLMNOP0:::  too-many",
    "900:16:0CDEFGxIxKxMx0:::  too-unlike",
  ]
  expect_report(listing, [
    "Family 1",
    "     largest        900  too-many",
    "         62%        900  too-unlike",
    "         70%        400  whole",
  ])
}

// The stump is the first 16,896 bytes of the draft, and then 1 KB of UNREADABLESECTOR.
test "a whole draft is no fragment of a stump that ends in filler" {
  listing: [Str] = [
    "18893:128:TDB8oNhOFes1M1dh8TNN5QRD/+i/23UbtSrty+hRnnCmV2SYgaWTAcCROf8VojYdd1LE9HnrPE1fdxcGCdonmQDPI0caM+97EP8kH4yCBh+PyQvfXjNNZMY2Ld45fdxRJ5lS1NTMISHvS:VPQ4dx6Ylis3UMn6SYbXOf8Ve1J9Hnh1f5GronoV2uKEWbhZfXjNNZ2KfdxRJ5lSEMx1:VEeM3kM1obDfFJA2Ts24WbpjNf2KHJ5lS4:VEeM3kMO0A2Dax/C  draft",
    "17920:128:TDB8oNhOFes1M1dh8TNN5QRD/+i/23UbtSrty+hRnnCmV2SYgaWTAcCROf8VojYdd1LE9HnrPE1fdxcGCdonmQDPI0caM+97EP8kH4yCBh+PyQvfXjNNZMY2Ld45CooooooooooooooooooooooooooooooooooooooooooooooooooooooooooooooZ:VPQ4dx6Ylis3UMn6SYbXOf8Ve1J9Hnh1f5GronoV2uKEWbhZfXjNNZ2Kx:VEeM3kM1obDfFJA2Ts24WbpjNf2Kx:VEeM3kMO0A2DaxX  stump",
  ]
  expect_report(listing, [
    "Family 1",
    "     largest      18893  draft",
    "         65%      17920  stump",
  ])
}

test "a source's repeats aren't counted among its pieces" {
  listing: [Str] = [
    "736:16:ABCDEFGHIJKLMNOPQRSTUVWXYZabcdefghyzyzyzyzyzyz:ACEGIKMOQSUWYacegyyyyyy:AEIMQUYcgyyy:AIQYgy  source",
    "496:16:ABCDEFGHIJKLMNOPQRSTUVWXYZabcde:ACEGIKMOQSUWYace:AEIMQUYc:AIQY  thirty-one",
    "480:16:ABCDEFGHIJKLMNOPQRSTUVWXYZabcd:ACEGIKMOQSUWYac:AEIMQUYc:AIQY  thirty",
  ]
  expect_report(listing, [
    "Family 1",
    "     largest        736  source",
    "         67%        496  thirty-one",
    "         65%        480  thirty",
    "",
    "Likely fragments",
    "     100% of        480  thirty",
    "       is in        736  source",
  ])
}
