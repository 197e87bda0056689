import ./samples { cells, digest_of, edited, prose, repeated }

fn percent_of(a: [u8], b: [u8]) -> Int {
  :similar(percent) = compare(digest_of(a), digest_of(b)) else panic("they can be compared")
  percent
}

test "similarity is the share of the longer signature that needs no edit" {
  a = Digest.parse("900:16:ABCDEFGHIJKLMNOPQRST:abcdefghijkl::")
  expect compare(a, Digest.parse("900:16:ABCDEFGHIJKLMNO:::")) == :similar(75)
  expect compare(a, Digest.parse("900:16:ABCDEFGHIJKLMNOPQRST0:::")) == :similar(95)
  expect compare(a, Digest.parse("900:32:abcdef000jkl:::")) == :similar(75)
  expect compare(a, Digest.parse("900:128:abcdefghijkl:::")) == :similar(0)
  expect compare(a, Digest.parse("900:256:abcdefghijkl:::")) == :incomparable
}

test "a few edits leave a file similar, and another file isn't" {
  seed = each(0..5)
  draft = prose(seed, each(2000, 6000, 40_000))
  expect percent_of(draft, draft) == 100
  expect percent_of(draft, edited(seed, draft, 4)) >= 75
  expect percent_of(draft, prose(seed + 100, draft.size)) <= 15
}

test "files of very different sizes are incomparable" {
  draft = prose(1, 80_000)
  expect compare(digest_of(draft), digest_of(draft[..2000])) == :incomparable
}

test "short and repetitive files are doubted" {
  expect doubt_about(digest_of(prose(1, each(0, 1, 80)))) == :too_short
  expect doubt_about(digest_of(prose(1, 500))) is none
  expect doubt_about(digest_of(List.filled(20_000, u8(0)))) == :too_repetitive
  expect doubt_about(digest_of(repeated(prose(1, each(3, 40, 700, 5000)), 20_000)))
    == :too_repetitive
}

test "192 bytes and twelve pieces are enough, and a third of the runs may be repeats" {
  expect doubt_about(Digest.parse("767:16:ABCDEFGHIJK:::")) == :too_short
  expect doubt_about(Digest.parse("768:16:ABCDEFGHIJK:::")) == :too_repetitive
  expect doubt_about(Digest.parse("191:16:ABCDEFGHIJKL:::")) == :too_short
  expect doubt_about(Digest.parse("192:16:ABCDEFGHIJKL:::")) is none
  expect doubt_about(Digest.parse("200:16:ABCDEFGHABCDEFGH:::")) is none
  expect doubt_about(Digest.parse("200:16:ABCDEFGHABCDEFGHA:::")) == :too_repetitive
}

test "identical files that are doubted aren't called similar" {
  doubted = digest_of(List.filled(each(0, 20_000), u8(0)))
  expect compare(doubted, doubted) == :unjudged
}

test "the same filler doesn't make unrelated files similar" {
  filler = repeated(prose(each(0..4), 60), each(500, 1000, 1500, 2000, 4000))
  verdict = compare(digest_of(prose(10, 1200) + filler), digest_of(prose(11, 1200) + filler))
  expect not (verdict is :similar(percent) and percent >= 50)
}

test "long tables of true and false aren't judged by their heading alone" {
  heading = prose(1, 3000)
  ours = digest_of(heading + cells(2, ["true", "false"], 100_000))
  theirs = digest_of(heading + cells(3, ["true", "false"], 100_000))
  expect compare(ours, theirs) == :unjudged
  expect doubt_about(ours) == :too_repetitive
}

// The fewer values a table has, the likelier it is that none of its cells ends a piece.
test "a shared heading doesn't make tables alike, however little their cells vary" {
  (seed, value_count, value_size) = (each(0..3), each(1, 2, 3), each(4, 9))
  heading = prose(seed, 1500)
  [ours, theirs] = [100, 200].map(table_seed => {
    values = List.filled_by(value_count, at => {
      prose(table_seed + 10 * seed + at, value_size).utf8_lossy()
    })

    digest_of(heading + cells(table_seed, values, 20 * heading.size))
  }) else panic("there are two tables")

  for other in [theirs, digest_of(heading + prose(50, 1000))] {
    expect not (compare(ours, other) is :similar(percent) and percent >= 50)
    expect not (share_found(ours, other) is some(share) and share >= 75)
  }
}

test "padding doesn't hide a file" {
  draft = prose(1, 3000)
  expect percent_of(draft, draft + List.filled(50_000, u8(0))) >= 98
}
